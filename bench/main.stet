// Times the package on a phone's board, and on far larger ones.
import bankshot { Angle, Board, Cell, Color, Grid, Launcher, Rules, TopRow }
import random
import extra/timing

data Scene { grid: Grid, color_count: Int, widest_angle: Angle, angle_step: Int }

const scenes = [
  Scene {
    grid: Grid { columns: 11, rows: 16 },
    color_count: 4,
    widest_angle: 80_00,
    angle_step: 10,
  },
  Scene {
    grid: Grid { columns: 64, rows: 64 },
    color_count: 4,
    widest_angle: 89_99,
    angle_step: 1,
  },
  // With one color, every landing joins a group that covers the whole cluster.
  Scene {
    grid: Grid { columns: 64, rows: 64 },
    color_count: 1,
    widest_angle: 89_99,
    angle_step: 1,
  },
  Scene {
    grid: Grid { columns: 64, rows: 1000 },
    color_count: 1,
    widest_angle: 89_99,
    angle_step: 1,
  },
]

fn main() {
  for scene in scenes { measure(scene) }
  time_level_throws(Grid { columns: 11, rows: 16 })
  time_level_throws(Grid { columns: 2, rows: 1000 })
}

fn measure(scene: Scene) {
  var angles = List<Angle>()
  for angle in -scene.widest_angle..=scene.widest_angle by scene.angle_step { angles.push(angle) }

  start = Clock.monotonic()
  launcher = Launcher(scene.grid, angles)
  elapsed = Clock.monotonic() - start
  Console.print(
    "{scene.grid.columns} by {scene.grid.rows}, {scene.color_count.with_noun("color", "colors")}"
  )
  Console.print("{angles.size} flights traced in {elapsed}")

  for top_row in TopRow.all { time_calls(scene, launcher, top_row) }
}

fn time_calls(scene: Scene, launcher: Launcher, top_row: TopRow) {
  board = half_full(scene, top_row, 0)
  boards = timing.inputs(List.filled_by(8, seed => half_full(scene, top_row, seed)))
  aims = timing.inputs(List.filled_by(161, step => 1_00 * step - 80_00))
  report = timing.run((edit bench) => {
    bench.time("hint", boards, other => launcher.hint(other, 0))
    bench.time("landing", aims, aim => launcher.landing(board, aim))
    bench.time("preview", aims, aim => launcher.preview(board, aim))
    bench.time("throw", aims, aim => {
      var played = copy board
      launcher.throw(edit played, aim, 0)
    })
  })

  Console.print("With a {top_row.name} top row\n{report.text()}\n")
}

fn time_level_throws(grid: Grid) {
  angles: List<Angle> = [-89_99, 89_99]
  (whole, limited) = (Launcher(grid, angles), Launcher(grid, angles, Rules { effect_limit: 3 }))
  (board, aims) = (Board(grid), timing.inputs(angles))
  report = timing.run((edit bench) => {
    bench.time("landing", aims, aim => whole.landing(board, aim))
    bench.time("throw, with a limit of 3", aims, aim => {
      var played = copy board
      limited.throw(edit played, aim, 0)
    })

    bench.time("throw, with no limit", aims, aim => {
      var played = copy board
      whole.throw(edit played, aim, 0)
    })
  })

  Console.print("Nearly level, on an empty {grid.columns} by {grid.rows}\n{report.text()}\n")
}

fn half_full(scene: Scene, top_row: TopRow, seed: Int) -> Board {
  var rng = random.new(seed), board = Board(scene.grid, top_row)
  for row in 0..scene.grid.rows / 2 {
    for column in 0..board.columns_in(row) {
      board.set(Cell { row, column }, Color(rng.below(scene.color_count)))
    }
  }

  board
}
