// Plays a level by following the hints, and draws each throw's flight. A new row comes in midway.
import bankshot { Angle, Board, Cell, Color, Grid, Launcher, Preview }

const level = """
  R R G G B B Y Y R
   R G Y B B G Y R
  . . Y Y R G G . .
   . . B R Y R . .
  . . . Y R . . . .
  """
const supply = "RYGYRBG"
const throws_before_push = 4

fn main() {
  grid = Grid { columns: 9, rows: 9 }
  launcher = Launcher(grid, List.filled_by(301, step => Angle(50 * step - 75_00)))
  var board = Board.parse(grid, level)

  for turn, color in supply.bytes {
    if turn == throws_before_push {
      push = board.push([['R', 'R', none, 'B', 'B', 'G', 'G']])
      Console.print("A new row comes in: {push.added.size} added, {push.dropped.size} dropped\n")
    }

    aim = choose_aim(launcher, board, color)
    Console.print(picture(board, launcher.preview(board, aim)))

    outcome = launcher.throw(edit board, aim, color)
    Console.print(
      "{outcome.matched_count()} matched, {outcome.dropped_count()} dropped, {board.berry_count()} left\n"
    )
    if board.berry_count() == 0 { break }
  }
}

fn choose_aim(launcher: Launcher, board: Board, color: Color) -> Int {
  hint = launcher.hint(board, color) else {
    Console.print("{Char(color)} has no match, so it goes straight up")
    return 0
  }

  Console.print("Throw {Char(color)} at {degrees(hint.angle)}, give or take {degrees(hint.margin)}")
  hint.angle
}

fn degrees(hundredths: Int) -> Text { "{(F64(hundredths) / 100.0).to_fixed(1)}°" }

// Each line is a row, and four characters are as wide as a berry.
fn picture(board: Board, preview: Preview) -> Text {
  width = 4 * board.grid.columns + 1
  var lines: List<Text> = ["=".repeat(width + 2)]
  for row in 0..board.grid.rows {
    var line = List.filled(width, u8(' '))
    if path_x(preview, board.center(Cell { row, column: 0 }).y) is some(x) {
      stamp(edit line, x, " * ")
    }

    for column in 0..board.columns_in(row) {
      cell = Cell { row, column }
      if board.get(cell) is some(color) {
        stamp(edit line, board.center(cell).x, "({Char(color)})")
      }

      if cell == preview.landing { stamp(edit line, board.center(cell).x, "[*]") }
    }

    lines.push("|{line.utf8_lossy()}|")
  }

  lines.push("^".pad_start(width / 2 + 2))
  lines.join("\n")
}

// Returns where the flight crosses this height, if it gets that far.
fn path_x(preview: Preview, y: F64) -> F64? {
  for leg in 1..preview.path.size {
    (from, to) = (preview.path[leg - 1], preview.path[leg])
    if to.y < y {
      return from.x + (to.x - from.x) * (y - from.y) / (to.y - from.y)
    }
  }

  none
}

// Writes three characters, centered on x.
fn stamp(edit line: [u8], x: F64, symbol: Str) {
  middle = (4.0 * x).round().to_int_clamped(1, line.size - 2)
  line[middle - 1..middle + 2].copy_from(symbol.bytes)
}
