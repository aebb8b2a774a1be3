// Plays level after level, as a game would, and times each kind of call. Its argument is how many
// levels to play. It prints a digest of the answers, so that two builds can be compared.
import bankshot { Angle, Board, Cell, Color, Grid, Launcher }
import random { Rng }

const turns_per_level = 100
const previews_per_turn = 60

type Phase = launchers | boards | hints | previews | throws

type Player {
  rng: Rng,
  digest: u64 = 0,
  turn_count: Int = 0,
  lap_start: MonotonicTime,
  times: [Duration; 5] = [0s; 5],
}

fn main() {
  level_count = Env.args().first()?.to_int() else 2000
  var player = Player { rng: random.new(1), lap_start: Clock.monotonic() }
  for level in 0..level_count { player.play_level(level % 10 == 9) }

  Console.print("{level_count} levels, {player.turn_count} turns, digest {player.digest.hex(16)}")
  Log.line("{Phase.all.map(phase => "{phase.name} {player.times[Int(phase)].ms()} ms").join(", ")}")
}

fn Player.play_level(edit self, is_large: Bool) {
  (grid, widest, step) = if is_large {
    (Grid { columns: 17, rows: 60 }, 85_00, 2)
  } else {
    (Grid { columns: 8 + @rng.below(5), rows: 14 + @rng.below(7) }, 80_00, 10)
  }

  angles = List.filled_by(2 * widest / step + 1, index => Angle(step * index - widest))
  launcher = Launcher(grid, angles)
  @end_lap(:launchers)

  color_count = 4 + @rng.below(3)
  var board = clumpy_board(edit @rng, grid, color_count)
  @end_lap(:boards)

  var color = Color(@rng.below(color_count)), finger = 0
  for _ in 0..turns_per_level {
    @turn_count += 1
    next_color = Color(@rng.below(color_count))
    hinted = @ask_for_hint(launcher, board, color)
    _ = @ask_for_hint(launcher, board, next_color)
    @end_lap(:hints)

    aim = if hinted is some(angle) and @rng.chance(0.5) {
      angle + @rng.below(1_01) - 50
    } else {
      @rng.below(2 * widest + 1) - widest
    }

    @drag(launcher, board, finger, aim)
    @end_lap(:previews)

    had_room = @throw(launcher, edit board, aim, color)
    @end_lap(:throws)
    if not had_room or board.berry_count() == 0 { break }
    (color, finger) = (next_color, aim)
  }
}

fn Player.ask_for_hint(edit self, launcher: Launcher, board: Board, color: Color) -> Int? {
  hint = try launcher.hint(board, color)
  @note(hint.angle, hint.margin)
  @note(hint.landing.row, hint.landing.column)
  @note(hint.matched_count, hint.dropped_count)
  hint.angle
}

fn Player.drag(edit self, launcher: Launcher, board: Board, from: Int, to: Int) {
  for step in 1..=previews_per_turn {
    preview = launcher.preview(board, from + (to - from) * step / previews_per_turn)
    @note(preview.angle, preview.path.size)
    if preview.landing is some(cell) { @note(cell.row, cell.column) }
    if preview.path.last() is some(end) { @note(Int.wrap(end.x.bits()), Int.wrap(end.y.bits())) }
  }
}

// Returns false if there's no room.
fn Player.throw(edit self, launcher: Launcher, edit board: Board, aim: Int, color: Color) -> Bool {
  outcome = launcher.throw(edit board, aim, color) catch _ { return false }
  for effect in outcome.effects {
    match effect {
      :bounced(point) => @note(Int.wrap(point.x.bits()), Int.wrap(point.y.bits()))
      :stuck(berry) | :matched(berry) | :dropped(berry) =>
        @note(berry.cell.row, 256 * berry.cell.column + berry.color)
    }
  }

  true
}

fn Player.note(edit self, first: Int, second: Int) {
  @digest = (@digest.rotate_left(7) ^ u64.wrap(first)) +% 65_599 *% u64.wrap(second)
}

fn Player.end_lap(edit self, phase: Phase) {
  now = Clock.monotonic()
  @times[Int(phase)] += now - @lap_start
  @lap_start = now
}

// About half full, with colors in small clumps, some gaps and a ragged lower edge.
fn clumpy_board(edit rng: Rng, grid: Grid, color_count: Int) -> Board {
  var board = Board(grid)
  depths = List.filled_by(grid.columns, _ => grid.rows / 2 - 1 + rng.below(3))
  for row in 0..=grid.rows / 2 {
    for column in 0..grid.columns_in(row) {
      if row >= depths[column] or rng.chance(0.08) { continue }
      model = if rng.chance(0.5) {
        Cell { row: row - 1, column }
      } else {
        Cell { row, column: column - 1 }
      }

      copied = if rng.chance(0.55) { board.get(model) } else { none }
      board.set(Cell { row, column }, copied else Color(rng.below(color_count)))
    }
  }

  board
}
