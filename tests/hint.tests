import bankshot { Angle, Board, Cell, Grid, Hint, Launcher, Rules, TopRow }
import random
import ./hint_models { hint_from_throws, plain_hint, widest_margin_of_any_aim }
import ./samples
import ./shorthand { drawn, evenly_spaced, every_step_of }

const grid = Grid { columns: 7, rows: 5 }

fn launcher() -> Launcher { Launcher(grid, every_step_of(1_00, 45_00)) }

test "there's no hint if nothing can be matched" {
  drawing = each(
    "",
    ". . . R",
    ". . G G",
    ". G R R G\n . G G G",
    "R R R R R R R\n R R R R R R\n".repeat(2) + "R R R R R R R",
  )
  expect launcher().hint(Board.parse(grid, drawing), 'R') is none
}

test "a window spans all the cells that match the same berries" {
  board = Board.parse(grid, ". . R R R")
  hint = launcher().hint(board, 'R') else panic("three in a row can be matched")
  expect hint.angle == 0 and hint.matched_count == 4
  expect launcher().landing(board, -hint.margin) == Cell { row: 0, column: 1 }
  expect launcher().landing(board, hint.margin) == Cell { row: 0, column: 5 }
}

test "a hint goes by the board's own rows" {
  small = Grid { columns: 4, rows: 5 }
  thrower = Launcher(small, every_step_of(1_00, 70_00))
  board = Board.parse(small, "short\nR R G\nR G B Y\nR . B")
  expect thrower.hint(board, 'G') is none
  expect thrower.hint(board, 'R') == Hint {
    angle: -23_00,
    margin: 30_50,
    landing: Cell { row: 3, column: 1 },
    matched_count: 5,
    dropped_count: 0,
  }
}

test "a lone angle has no margin" {
  hint = Launcher(grid, [0]).hint(Board.parse(grid, ". R R\n G"), 'R')
  expect hint == Hint {
    angle: 0,
    margin: 0,
    landing: Cell { row: 0, column: 3 },
    matched_count: 3,
    dropped_count: 1,
  }
}

// The hint that matches two reds at the left end of row 1.
const left_pair = Hint {
  angle: -28_00,
  margin: 17_00,
  landing: Cell { row: 2, column: 2 },
  matched_count: 3,
  dropped_count: 0,
}

test "of two hints that mirror each other, the left one wins" {
  expect launcher().hint(drawn(grid, "B G G Y G G B / R R G G R R"), 'R') == left_pair
}

test "at equal margins, the hint that clears more wins" {
  expect launcher().hint(drawn(grid, "B G G Y G G R / R R G G R R"), 'R') == Hint {
    angle: 28_00,
    margin: 17_00,
    landing: Cell { row: 2, column: 4 },
    matched_count: 4,
    dropped_count: 0,
  }
}

test "an easy small match beats a hard large one" {
  var board = drawn(grid, "B G G Y G R R / R R G G G R")
  expect launcher().hint(board, 'R') == left_pair

  larger = launcher().throw(edit board, 37_00, 'R')
  expect larger.landing == Cell { row: 2, column: 5 } and larger.matched_count() == 4
}

test "a hint counts a berry that's already cut off" {
  expect launcher().hint(drawn(grid, "G R R / / . . . . . . Y"), 'R') == Hint {
    angle: -19_00,
    margin: 25_50,
    landing: Cell { row: 1, column: 1 },
    matched_count: 3,
    dropped_count: 1,
  }
}

// Evenly spaced angles make ties common.
test "the hint is the best that the plain version can find" (seed: u32, is_even: Bool) {
  var rng = random.new(seed)
  game = samples.game(edit rng, each(TopRow.all))
  color = samples.color(edit rng)
  allowed = if is_even { every_step_of(7_00, 70_00) } else { samples.angles(edit rng, 21) }
  hint = Launcher(game.grid, allowed, game.rules).hint(samples.board_of(game), color)
  expect hint == plain_hint(game, allowed, color)
}

test "the angles that a hint skips never hide a better one" (seed: u32) {
  var rng = random.new(seed)
  top_row = each(TopRow.all)
  game = if rng.chance(0.5) {
    samples.game(edit rng, top_row)
  } else {
    samples.large_game(edit rng, top_row)
  }

  allowed = samples.dense_angles(edit rng)
  thrower = Launcher(game.grid, allowed, game.rules)
  var board = samples.board_of(game)
  for aim in samples.angles(edit rng, 3) {
    color = samples.color(edit rng)
    expect thrower.hint(board, color) == hint_from_throws(thrower, board, allowed, color)
    _ = thrower.throw(edit board, aim, color) catch _ { return }
  }
}

test "a throw anywhere in the margin does what the hint promised" (seed: u32) {
  var rng = random.new(seed)
  game = samples.game(edit rng, each(TopRow.all))
  color = samples.color(edit rng)
  thrower = Launcher(game.grid, samples.angles(edit rng, 200), game.rules)
  before = samples.board_of(game)
  hint = thrower.hint(before, color) else return

  var expected = copy before
  expect thrower.throw(edit expected, hint.angle, color).landing == hint.landing
  for error in [-hint.margin, rng.below(2 * hint.margin + 1) - hint.margin, hint.margin] {
    var board = copy before
    outcome = thrower.throw(edit board, hint.angle + error, color)
    expect outcome.matched_count() == hint.matched_count
    expect outcome.dropped_count() == hint.dropped_count
    expect board == expected
  }
}

test "the best of hundreds of tiny windows wins" {
  tall = Grid { columns: 8, rows: 400 }
  allowed = evenly_spaced(first: 70_00, step: 1, count: 2000)
  (thrower, board) = (Launcher(tall, allowed), Board.parse(tall, "R R G R R R G G\n . . . . B"))
  expect thrower.hint(board, 'R') == hint_from_throws(thrower, board, allowed, 'R')
}

// Far below the cluster, each bounce is another way to reach a cell, so there are many more spans
// than the search compares at once.
test "the best window is found among hundreds of spans" (seed: u32) {
  var rng = random.new(seed)
  game = samples.tall_game(edit rng, each(TopRow.all))
  allowed = every_step_of(2 + rng.below(9), 85_00)
  (thrower, board) = (Launcher(game.grid, allowed, game.rules), samples.board_of(game))
  for color in samples.colors {
    expect thrower.hint(board, color) == hint_from_throws(thrower, board, allowed, color)
  }
}

test "the older spans are still tried when all the newest are too narrow" {
  (columns, rows, drawing, angle, margin) = each(
    (8, 120, ". R . R . R . R\n . . G . G G R", 9_70, 84),
    (5, 130, "R R R G .\n G G R G", 1_80, 54),
    (5, 180, "R . R G .\n R G G G", -79_40, 55),
  )
  (tall, allowed) = (Grid { columns, rows }, every_step_of(10, 85_00))
  (thrower, board) = (Launcher(tall, allowed), Board.parse(tall, drawing))
  hint = thrower.hint(board, 'R') else panic("a match can be made")
  expect hint.angle == angle and hint.margin == margin
  expect hint == hint_from_throws(thrower, board, allowed, 'R')
}

// The aims on both sides land in one cell, but against different berries.
test "a window ends at the one aim that slips between two berries" {
  narrow = Grid { columns: 9, rows: 3 }
  board = Board.parse(narrow, "B . G\n R . . . . . B\n. R . R . R")
  allowed: List<Angle> = [-3, -1, 0, 7]
  thrower = Launcher(narrow, allowed, Rules { reach: 1.0, match_size: 2 })
  expect thrower.landing(board, -1) == thrower.landing(board, 7)
  expect thrower.landing(board, 0) == Cell { row: 0, column: 4 }
  expect thrower.hint(board, 'R') == hint_from_throws(thrower, board, allowed, 'R')
}

// Two flights can match the same berries while one between them doesn't, or the other way around.
test "a window doesn't jump a gap between berries that float" {
  (columns, reach, step, widest, drawing) = each(
    (
      7,
      0.6956,
      10,
      60_00,
      ". R . . . G\nR R . R . R\n\n. G\n. G . . G\n. . . . . G\n. . . . . . G",
    ),
    (8, 0.6, 2, 89_99, ". . . . G\n\n. . . . . R\n\n. . . . R . R R\n\n\n."),
  )
  sparse = Grid { columns, rows: drawing.lines().size }
  allowed = every_step_of(step, widest)
  thrower = Launcher(sparse, allowed, Rules { reach, match_size: 4 })
  board = Board.parse(sparse, drawing)
  expect thrower.hint(board, 'R') == hint_from_throws(thrower, board, allowed, 'R')
}

test "a window doesn't jump a gap on any board that's mostly gaps" (seed: u32) {
  var rng = random.new(seed)
  sparse = Grid { columns: 4 + rng.below(30), rows: 4 + rng.below(20) }
  allowed = samples.dense_angles(edit rng)
  rules = Rules { reach: 0.6 + 0.4 * rng.float(), match_size: 2 + rng.below(3) }
  thrower = Launcher(sparse, allowed, rules)
  for top_row in TopRow.all.repeat(10) {
    board = samples.sparse_board(edit rng, sparse, top_row)
    expect thrower.hint(board, 0) == hint_from_throws(thrower, board, allowed, 0)
  }
}

test "a hint names the best allowed angle, even if an aim between two has more margin" {
  (step, widest, drawing, angle, margin, column, widest_margin) = each(
    (3_75, 75_00, "B R Y Y B G R / B R B B G R", -15_00, 9_37, 2, 11_24),
    (5_00, 70_00, "B B G B G G R / Y G B G G R", 30_00, 7_50, 6, 9_99),
  )
  board = drawn(Grid { columns: 7, rows: 8 }, drawing)
  (game, allowed) = (samples.game_of(board), every_step_of(step, widest))
  hint = Launcher(board.grid, allowed).hint(board, 'R')
  expect hint
    == Hint { angle, margin, landing: Cell { row: 2, column }, matched_count: 3, dropped_count: 0 }
  expect hint == plain_hint(game, allowed, 'R')
  expect widest_margin_of_any_aim(game, allowed, 'R') == widest_margin
}

test "with evenly spaced angles, no aim has more than half a step more margin" (seed: u32) {
  var rng = random.new(seed)
  game = samples.game(edit rng, each(TopRow.all))
  (color, step) = (samples.color(edit rng), 1 + rng.below(8_00))
  first = rng.below(179_99 - 20 * step) - 89_99
  allowed = evenly_spaced(first, step, count: 21)
  hint = Launcher(game.grid, allowed, game.rules).hint(samples.board_of(game), color)
  widest = widest_margin_of_any_aim(game, allowed, color)
  expect (hint is none) == (widest is none)
  if hint is some(best) and widest is some(margin) { expect 0 <= margin - best.margin <= step / 2 }
}

// The match on the right takes 30 degrees of aims, but its one allowed angle is near their edge.
test "with uneven angles, a hint may name a much narrower match than another" {
  board = drawn(Grid { columns: 7, rows: 8 }, "B R Y Y B G R / B R B B G R")
  game = samples.game_of(board)
  allowed: List<Angle> = [-17_00, -15_00, -13_00, 0, 15_00, 18_75, 75_00]
  hint = Launcher(board.grid, allowed).hint(board, 'R')
  expect hint == plain_hint(game, allowed, 'R')
  expect hint?.angle == -13_00 and hint?.margin == 4_00
  expect widest_margin_of_any_aim(game, allowed, 'R') == 14_99
}
