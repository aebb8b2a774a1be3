import bankshot { Board, Effect, Grid, Launcher, NoRoom, Rules, TopRow }
import random
import ./plain
import ./samples
import ./shorthand { drawn, every_step_of, story }

const grid = Grid { columns: 5, rows: 6 }

test "a match spreads outward, and then what hung from it drops, lowest first" {
  var board = Board.parse(grid, "Y . R\n . . R\n. . G\n . . B")
  outcome = Launcher(grid, [30_00]).throw(edit board, 30_00, 'R')
  expect story(outcome)
    == "bounced 4.500 2.366, stuck R13, matched R13, matched R12, matched R02, "
      + "dropped B32, dropped G22"
  expect outcome.matched_count() == 3 and outcome.dropped_count() == 2
  expect board == Board.parse(grid, "Y")
}

test "a group that's too small stays, and so does one that wasn't joined" {
  var board = Board.parse(grid, "G R . . .\n G\nG G")
  expect story(Launcher(grid, [0]).throw(edit board, 0, 'R')) == "stuck R02"
  expect board.berry_count() == 6
}

test "the rules say how large a match is" {
  var board = Board.parse(grid, ". R . R")
  (match_size, remaining) = each((3, 0), (4, 3))
  _ = Launcher(grid, [0], Rules { match_size }).throw(edit board, 0, 'R')
  expect board.berry_count() == remaining
}

test "a berry that sticks to a loose one drops with it" {
  var board = Board.parse(grid, "\n\n. . G")
  expect story(Launcher(grid, [0]).throw(edit board, 0, 'R'))
    == "stuck R31, dropped R31, dropped G22"
}

test "berries that are cut off can still match" {
  wide = Grid { columns: 7, rows: 5 }
  var board = drawn(wide, "G / / . . R R B")
  expect story(Launcher(wide, every_step_of(1_00, 45_00)).throw(edit board, 0, 'R'))
    == "stuck R32, matched R32, matched R22, matched R23, dropped B24"
  expect board == drawn(wide, "G")
}

test "a throw's refusal can be shown" {
  var board = drawn(Grid { columns: 3, rows: 3 }, "R G B / R G / R G B")
  launcher = Launcher(board.grid, [0])
  shown = story(launcher.throw(edit board, 0, 'R')) catch error { "{error}" }
  expect shown == "there's no room on the board for that throw"
}

test "a throw with no room changes nothing, even if it would match" {
  full = Board.parse(grid, "R R R R\n".repeat(6))
  var board = copy full
  expect Launcher(grid, [0]).throw(edit board, 0, 'R') fails NoRoom {}
  expect board == full
}

test "a whole game goes as the plain version's does" (seed: u32) {
  var rng = random.new(seed)
  var game = samples.game(edit rng, each(TopRow.all)), board = samples.board_of(game)
  game.rules.effect_limit = each(none, some(1 + rng.below(12)))
  allowed = samples.angles(edit rng, 20)
  launcher = Launcher(game.grid, allowed, game.rules)
  for aim in samples.angles(edit rng, 20) {
    color = samples.color(edit rng)
    preview = launcher.preview(board, aim)
    bounces = preview.path[1..preview.path.size - 1].map(point => Effect.bounced(point))
    count = board.berry_count()
    if game.throw(plain.nearest_angle(allowed, aim), color) is some(effects) {
      outcome = launcher.throw(edit board, aim, color)
      expect outcome.effects == game.listed(bounces + effects)
      expect outcome.landing == preview.landing
      expect count + 1 == board.berry_count() + outcome.matched_count() + outcome.dropped_count()
    } else {
      expect launcher.throw(edit board, aim, color) fails NoRoom {}
      expect preview.landing is none
    }

    expect board == samples.board_of(game)
  }
}
