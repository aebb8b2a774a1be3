import bankshot { Angle, Board, Cell, Grid, Launcher, Rules, TopRow }
import random
import sim
import tasks
import ./plain
import ./samples

const grid = Grid { columns: 5, rows: 6 }

test "a berry that meets nothing sticks to the branch" {
  expect Launcher(grid, [0]).landing(Board(grid), 0) == Cell { row: 0, column: 2 }
}

test "the cell at the branch depends on the kind of board" {
  small = Grid { columns: 4, rows: 5 }
  (top_row, column) = each((TopRow.short, 2), (TopRow.long, 3))
  var board = Board(small, top_row)
  expect Launcher(small, [17_00]).throw(edit board, 17_00, 'R').landing == Cell { row: 0, column }
}

test "a berry that stops exactly between two cells takes the left one" {
  tiny = Grid { columns: 2, rows: 1 }
  angle = each(-45_00, 0, 45_00)
  expect Launcher(tiny, [angle]).landing(Board(tiny), angle) == Cell { row: 0, column: 0 }
}

test "a bank shot gets behind a berry that blocks the direct way" {
  board = Board.parse(grid, ". . R\n . . R\n. . R\n . . R")
  preview = Launcher(grid, [30_00]).preview(board, 30_00)
  expect preview.landing == Cell { row: 1, column: 3 }
  expect preview.path.size == 3 and (preview.path[1].x - 4.5).abs() < 1e-9
}

test "a berry with less reach slips through a tighter gap" {
  board = Board.parse(grid, ". R . R\n R . . R\n. R . R")
  (reach, row) = each((0.8, 0), (1.0, 2))
  expect Launcher(grid, [1_00], Rules { reach }).landing(board, 0) == Cell { row, column: 2 }
}

test "there's no room under the last row" {
  board = Board.parse(grid, "\n\n\n\n\nR R R R")
  expect Launcher(grid, [0]).preview(board, 0).landing is none
}

test "any aim selects the nearest allowed angle" {
  launcher = Launcher(grid, [10_00, -5_01, 10_00, 0])
  (aim, angle) = each(
    (Int.min_value(), -5_01),
    (-2_51, -5_01),
    (-2_50, 0),
    (5_00, 0),
    (5_01, 10_00),
    (Int.max_value(), 10_00),
  )
  expect launcher.preview(Board(grid), aim).angle == angle
}

test "a launcher with no angles, or with a level one, is a caller's mistake" {
  degrees: List<Int> = each([], [90], [-90])
  sim.allow_panics(1)
  expect tasks.isolated(() => Launcher(grid, degrees.map(whole => Angle(1_00 * whole)))) fails _
}

test "a board with another grid than the launcher's is a caller's mistake" {
  launcher = Launcher(Grid { columns: 3, rows: 3 }, [0])
  board = Board(Grid { columns: 3, rows: 4 })
  sim.allow_panics(1)
  expect tasks.isolated(() => launcher.landing(board, 0)) fails _
}

test "the lowest throws arrive, after thousands of bounces" {
  angle = each(-89_99, 89_99)
  game = plain.Game { grid, rules: Rules {}, top_row: each(TopRow.all), berries: Map() }
  preview = Launcher(grid, [angle]).preview(samples.board_of(game), angle)
  expect preview.landing == game.landing(angle)
  expect preview.path.size == game.path(angle).size and preview.path.size > 7000
}

test "a preview follows the plain version's flight" (seed: u32) {
  var rng = random.new(seed)
  game = samples.game(edit rng, each(TopRow.all))
  board = samples.board_of(game)
  allowed = samples.angles(edit rng, 30)
  launcher = Launcher(game.grid, allowed, game.rules)
  for aim in samples.angles(edit rng, 30) {
    preview = launcher.preview(board, aim)
    expect preview.angle == plain.nearest_angle(allowed, aim)
    expect preview.landing == game.landing(preview.angle)

    path = game.path(preview.angle)
    expect preview.path.size == path.size
    for index, point in path { expect plain.distance(point, preview.path[index]) < 1e-6 }
  }
}

// These run along the grid's own lines, where ties are likeliest.
test "round angles land where the plain version's do" (seed: u32) {
  var rng = random.new(seed)
  game = samples.game(edit rng, each(TopRow.all))
  angle = each(-60_00, -30_00, 0, 30_00, 45_00, 60_00)
  expect Launcher(game.grid, [angle], game.rules).landing(samples.board_of(game), angle)
    == game.landing(angle)
}
