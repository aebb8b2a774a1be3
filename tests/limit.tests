import bankshot { Board, Cell, EffectLimit, Grid, Launcher, NoRoom, Rules, TopRow }
import random
import sim
import tasks
import ./samples
import ./shorthand { describe, drawn, every_step_of, story }

const grid = Grid { columns: 4, rows: 5 }

fn launcher_with(effect_limit: EffectLimit?, size: Grid = grid) -> Launcher {
  Launcher(size, every_step_of(1_00, 89_00), Rules { effect_limit })
}

test "a throw that fits in the limit lists everything" {
  var board = Board(grid)
  launcher = launcher_with(each(none, some(7), some(100), some(Int.max_value())))
  expect story(launcher.throw(edit board, 75_00, 'R'))
    == "bounced 3.500 4.562, bounced 0.500 3.758, bounced 3.500 2.954, bounced 0.500 2.151, "
      + "bounced 3.500 1.347, bounced 0.500 0.543, stuck R00"
}

test "a throw that doesn't fit loses its last bounces" {
  var board = Board(grid)
  (limit, expected) =
    each((3, "bounced 3.500 4.562, bounced 0.500 3.758, stuck R00"), (1, "stuck R00"))
  expect story(launcher_with(limit).throw(edit board, 75_00, 'R')) == expected
}

test "matches and drops count toward the limit, and the preview stays whole" {
  var board = drawn(grid, "R R G Y / B")
  (limit, bounces) = each((7, "bounced 0.500 4.562, bounced 3.500 3.758, "), (5, ""))
  launcher = launcher_with(limit)
  preview = launcher.preview(board, -75_00)
  expect preview.path.size == 6 and preview.landing == Cell { row: 1, column: 1 }

  outcome = launcher.throw(edit board, -75_00, 'R')
  expect story(outcome) == "{bounces}stuck R11, matched R11, matched R01, matched R00, dropped B10"
  expect outcome.matched_count() == 3 and outcome.dropped_count() == 1
  expect board == drawn(grid, ". . G Y")
}

test "no berry vanishes from the effects, even if the berries alone are over the limit" {
  var board = drawn(grid, "R R G Y / B")
  outcome = launcher_with(each(1..5)).throw(edit board, -75_00, 'R')
  expect story(outcome) == "stuck R11, matched R11, matched R01, matched R00, dropped B10"
  expect outcome.matched_count() == 3 and outcome.dropped_count() == 1
  expect board == drawn(grid, ". . G Y")
}

test "the limit works under a short top row" {
  var board = drawn(grid, "short / G G Y / B")
  expect story(launcher_with(6).throw(edit board, -75_00, 'G'))
    == "bounced 0.500 4.562, stuck G11, matched G11, matched G00, matched G01, dropped B10"
  expect board == drawn(grid, "short / . . Y")
}

test "a push isn't limited, and the throw after it is" {
  launcher = launcher_with(2)
  var board = drawn(grid, "R R G Y / B")
  expect describe(board.push([['G', 'G', 'G']]).added) == "G00 G01 G02"
  expect story(launcher.throw(edit board, -80_00, 'R')) == "bounced 0.500 4.700, stuck R31"
}

test "a limited throw with no room is still refused" {
  full = drawn(Grid { columns: 4, rows: 2 }, "R G B Y / R G B")
  var board = copy full
  expect launcher_with(1, full.grid).throw(edit board, 80_00, 'Y') fails NoRoom {}
  expect board == full
}

test "a nearly level throw lists millions of bounces, unless it's limited" {
  tall = Grid { columns: 2, rows: 1000 }
  var board = Board(tall), other = Board(tall)
  expect story(Launcher(tall, [89_99], Rules { effect_limit: 3 }).throw(edit board, 89_99, 'R'))
    == "bounced 1.500 866.659, bounced 0.500 866.659, stuck R00"

  effects = Launcher(tall, [89_99]).throw(edit other, 89_99, 'R').effects
  expect effects.count(effect => effect is :bounced(_)) == 4_962_728
}

// Tracing all of these flights' bounces would take hours.
test "bounces that are left out aren't traced" {
  tall = Grid { columns: 2, rows: 10_000 }
  launcher = Launcher(tall, [89_99], Rules { effect_limit: each(1, 3) })
  for _ in 0..10_000 {
    var board = Board(tall)
    expect launcher.throw(edit board, 89_99, 'R').effects.size <= 3
  }
}

test "a limit below 1 is a caller's mistake, like a match size below 2" {
  small = each(0, -1, Int.min_value())
  sim.allow_panics(2)
  expect tasks.isolated(() => Rules { effect_limit: EffectLimit(small) }) fails _
  expect tasks.isolated(() => Rules { match_size: bankshot.MatchSize(small) }) fails _
}

test "a limit changes nothing but the bounces that a throw lists" (seed: u32, limit: EffectLimit) {
  var rng = random.new(seed)
  game = samples.game(edit rng, each(TopRow.all))
  allowed = samples.angles(edit rng, 20)
  free = Launcher(game.grid, allowed, game.rules)
  limited = Launcher(game.grid, allowed, Rules { ..game.rules, effect_limit: limit })
  var board = samples.board_of(game), other = copy board
  for aim in allowed {
    color = samples.color(edit rng)
    expect limited.preview(board, aim) == free.preview(board, aim)
    expect limited.landing(board, aim) == free.landing(board, aim)
    expect limited.hint(board, color) == free.hint(board, color)
    if free.landing(board, aim) is none {
      expect limited.throw(edit board, aim, color) fails NoRoom {}
    } else {
      cut = limited.throw(edit board, aim, color)
      whole = free.throw(edit other, aim, color)
      berries = whole.effects.filter(effect => effect is not :bounced(_))
      expect cut.landing == whole.landing
      expect cut.effects.size == max(min(whole.effects.size, limit), berries.size)
      expect cut.effects == whole.effects[..cut.effects.size - berries.size] + berries
    }

    expect board == other
  }
}
