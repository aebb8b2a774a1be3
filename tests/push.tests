import bankshot { Board, Cell, Color, Grid, Launcher, Point, Push, TopRow }
import random
import ./samples
import ./shorthand { describe, drawn, every_step_of, rows_of }

const grid = Grid { columns: 4, rows: 5 }

test "an odd push makes the top row short, and nothing matches" {
  var board = drawn(grid, "R G B Y / R . B")
  expect board.room() == 3

  push = board.push([['R', 'R', 'G']])
  expect describe(push.added) == "R00 R01 G02" and push.dropped.is_empty()
  expect board == drawn(grid, "short / R R G / R G B Y / R . B") and board.room() == 2
  expect board.get(Cell { row: 1, column: 0 }) == 'R'
  expect board.center(Cell { row: 1, column: 0 }).x == 0.5
  expect board.center(Cell { row: 0, column: 0 }) == Point { x: 1.0, y: 0.5 }
  expect not board.has(Cell { row: 0, column: 3 })
}

test "a launcher from before a push serves the board after it" {
  launcher = Launcher(grid, every_step_of(1_00, 70_00))
  var board = drawn(grid, "R G B Y / R . B")
  _ = board.push(rows_of("R R G"))
  expect launcher.preview(board, 0).landing == Cell { row: 2, column: 1 }

  hint = launcher.hint(board, 'R') else panic("four reds touch")
  effects = launcher.throw(edit board, hint.angle, 'R').effects
  matched = effects.filter_map(effect => if effect is :matched(berry) { some(berry) } else { none })
  expect describe(matched) == "R31 R20 R10 R00 R01"
  expect board == drawn(grid, "short / . . G / . G B Y / . . B")
}

test "what the new row doesn't hold drops, lowest first" {
  var board = drawn(grid, "R . . Y / G . B / . . . B")
  push = board.push(rows_of("P"))
  expect describe(push.added) == "P00" and describe(push.dropped) == "B33 B22 Y13"
  expect board == drawn(grid, "short / P . . / R . . . / G . .")
}

test "a row of gaps cuts everything off" {
  var board = drawn(grid, "R G B Y / R . B")
  push = board.push(rows_of(". . ."))
  expect push.added.is_empty() and describe(push.dropped) == "R20 B22 R10 G11 B12 Y13"
  expect board == Board(grid, :short) and board.room() == 5
}

test "nothing drops until all the rows are in, and then new berries may too" {
  var board = drawn(grid, "R . . Y / G . B")
  push = board.push(rows_of(". . . P / Q . Q"))
  expect describe(push.added) == "P03 Q10 Q12" and describe(push.dropped) == "G30 R20 Q10"
  expect board.top_row == :long and board == drawn(grid, ". . . P / . . Q / . . . Y / . . B")
}

test "a push that's refused says why, and changes nothing" {
  before = drawn(Grid { columns: 4, rows: 3 }, "R G B Y / R")
  var board = copy before
  expect board.room() == 1
  expect board.push([[], []]) fails :no_room
  expect board.push(rows_of("R R R .")) fails :row_too_long(0)
  expect board.push(rows_of("R R R R / R R R R")) fails :row_too_long(1)
  expect board.push(rows_of(" / / / / R R R R / R R R R R")) fails :row_too_long(5)
  expect board == before

  _ = board.push(rows_of("G G G"))
  expect board.room() == 0
}

test "a refusal can be shown" {
  (drawing, message) = each(
    ("R / R R R R R / R R R R R", "new row 1 has more cells than fit"),
    ("/ / / / /", "there's no room on the board for that many rows"),
  )
  var board = Board(grid)
  shown = ("{board.push(rows_of(drawing))}") catch error { "{error}" }
  expect shown == message
}

test "a push of no rows only drops what's loose" {
  var board = drawn(grid, "R . . . / . . B")
  push = board.push([])
  expect push.added.is_empty() and describe(push.dropped) == "B12"
  expect board.top_row == :long and board == drawn(grid, "R")
}

test "an empty board has room for all of its rows" {
  var board = Board(grid)
  expect board.room() == 5
  expect board.push(rows_of("/ / / /")) == Push { added: [], dropped: [] }
  expect board == Board(grid, :short)

  _ = board.push(rows_of("R / R / R / R / R"))
  expect board == drawn(grid, "R / R / R / R / R") and board.room() == 0
}

// Some rows are too long, and some pushes have too many.
fn any_rows(edit rng: random.Rng, board: Board) -> List<List<Color?>> {
  count = rng.below(if rng.chance(0.7) { 3 } else { board.room() + 2 })
  density = [0.3, 0.8, 1.0][rng.below(3)]
  List.filled_by(count, _ => {
    size = if rng.chance(0.7) { board.grid.columns - 1 } else { rng.below(board.grid.columns + 2) }
    List.filled_by(size, _ => if rng.chance(density) {
      some(samples.color(edit rng))
    } else {
      none
    })
  })
}

test "pushes and throws go as the plain version's do" (seed: u32) {
  var rng = random.new(seed)
  var game = samples.game(edit rng, each(TopRow.all)), board = samples.board_of(game)
  allowed = samples.angles(edit rng, 10)
  launcher = Launcher(game.grid, allowed, game.rules)
  for angle in allowed {
    rows = any_rows(edit rng, board)
    expect board.room() == game.room()
    if game.refusal(rows) is some(expected) {
      _ = board.push(rows) catch error {
        expect error == expected and board == samples.board_of(game)
        continue
      }

      panic("the push had to be refused")
    }

    expect board.push(rows) == game.push(rows)
    expect board == samples.board_of(game) and Board.parse(game.grid, "{board}") == board

    color = samples.color(edit rng)
    landing = launcher.preview(board, angle).landing
    expect landing == game.landing(angle)
    if game.throw(angle, color) is not none {
      expect launcher.throw(edit board, angle, color).landing == landing
    }
  }
}
