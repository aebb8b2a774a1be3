import bankshot { Angle, Board, Cell, Color, Grid, Hint, Launcher }
import random
import ./plain { Game }
import ./samples

const grid = Grid { columns: 7, rows: 5 }

fn launcher() -> Launcher {
  Launcher(grid, List.filled_by(91, step => Angle(100 * step - 45_00)))
}

test "there's no hint if nothing can be matched" {
  drawing = each(
    "",
    ". . . R",
    ". . G G",
    ". G R R G\n . G G G",
    "R R R R R R R\n R R R R R R\n".repeat(2) + "R R R R R R R",
  )
  expect launcher().hint(Board.parse(grid, drawing), 'R') is none
}

test "a window spans all the cells that match the same berries" {
  board = Board.parse(grid, ". . R R R")
  hint = launcher().hint(board, 'R') else panic("three in a row can be matched")
  expect hint.angle == 0 and hint.matched_count == 4
  expect launcher().landing(board, -hint.margin) == Cell { row: 0, column: 1 }
  expect launcher().landing(board, hint.margin) == Cell { row: 0, column: 5 }
}

test "a lone angle has no margin" {
  hint = Launcher(grid, [0]).hint(Board.parse(grid, ". R R\n G"), 'R')
  expect hint == Hint {
    angle: 0,
    margin: 0,
    landing: Cell { row: 0, column: 3 },
    matched_count: 3,
    dropped_count: 1,
  }
}

// What one throw clears. The thrown berry is left out of `matched`.
data Trial { matched: Set<Cell> = Set(), dropped_count: Int = 0 }

fn try_throw(game: Game, angle: Int, color: Color) -> Trial {
  var after = copy game, trial = Trial {}
  for effect in after.throw(angle, color) else [] {
    if effect is :matched(berry) and game.berries.has(berry.cell) { trial.matched.add(berry.cell) }
    if effect is :dropped(_) { trial.dropped_count += 1 }
  }

  trial
}

// Throws at every angle, and widens each margin by the smallest step until the match changes.
fn plain_hint(game: Game, allowed: [Angle], color: Color) -> Hint? {
  trials = Map.of(allowed, angle => (Int(angle), try_throw(game, angle, color)))
  var hints = List<Hint>()
  for angle, trial in trials {
    if trial.matched.size == 0 { continue }
    var margin = 0
    while [angle - margin - 1, angle + margin + 1].all(aim => {
      is_in_range = allowed.any(other => other <= aim) and allowed.any(other => other >= aim)
      is_in_range and trials.get(plain.nearest_angle(allowed, aim)) == trial
    }) {
      margin += 1
    }

    hints.push(Hint {
      angle,
      margin,
      landing: game.landing(angle) else panic("a berry that matched has landed"),
      matched_count: trial.matched.size + 1,
      dropped_count: trial.dropped_count,
    })
  }

  hints.max_by(
    hint => (hint.margin, hint.matched_count + hint.dropped_count, -hint.angle.abs(), -hint.angle)
  )
}

// Evenly spaced angles make ties common.
test "the hint is the best that the plain version can find" (seed: u32, is_even: Bool) {
  var rng = random.new(seed)
  game = samples.game(edit rng)
  color = samples.color(edit rng)
  allowed = if is_even {
    List.filled_by(21, step => Angle(7_00 * step - 70_00))
  } else {
    samples.angles(edit rng, 21)
  }

  hint = Launcher(game.grid, allowed, game.rules).hint(samples.board_of(game), color)
  expect hint == plain_hint(game, allowed, color)
}

test "a throw anywhere in the margin does what the hint promised" (seed: u32) {
  var rng = random.new(seed)
  game = samples.game(edit rng)
  color = samples.color(edit rng)
  thrower = Launcher(game.grid, samples.angles(edit rng, 200), game.rules)
  before = samples.board_of(game)
  hint = thrower.hint(before, color) else return

  var expected = copy before
  expect thrower.throw(edit expected, hint.angle, color).landing == hint.landing
  for error in [-hint.margin, rng.below(2 * hint.margin + 1) - hint.margin, hint.margin] {
    var board = copy before
    outcome = thrower.throw(edit board, hint.angle + error, color)
    expect outcome.matched_count() == hint.matched_count
    expect outcome.dropped_count() == hint.dropped_count
    expect board == expected
  }
}
