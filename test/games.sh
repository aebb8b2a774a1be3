#!/bin/sh
# A game is proved and released without making any call that it has no use for.
. test/support/project.sh
new_project tool empty

# It makes no call at all, so it fails if any claim that every game has to prove rests on code that
# a game may leave out. slow/every_call.sh tries each call.
ship <<'END'
import games/bankshot { Grid }

fn main() { Console.print("{Grid { columns: 7, rows: 8 }}") }
END

# It previews and throws, and asks for no hint or landing.
ship <<'END'
import games/bankshot { Board, Grid, Launcher }

fn main() {
  grid = Grid { columns: 7, rows: 8 }
  var board = Board.parse(grid, "R R")
  launcher = Launcher(grid, [0, 1_00])
  _ = launcher.preview(board, 0)
  Console.print("{launcher.throw(edit board, 0, 'R').landing}")
  Console.print("{board}")
}
END
[ "$(head -n 2 printed.txt)" = 'Cell { row: 0, column: 3 }
R R . R . . .' ]

# It only reads and prints a board, as a level editor would.
ship <<'END'
import games/bankshot { Board, Grid }

fn main() { Console.print("{Board.parse(Grid { columns: 7, rows: 8 }, "R R")}") }
END
grep -x 'R R \. \. \. \. \.' printed.txt

# It only pushes.
ship <<'END'
import games/bankshot { Board, Grid }

fn main() {
  var board = Board(Grid { columns: 7, rows: 8 })
  Console.print("{board.push([['G']]).added}")
}
END
grep -Fx '[Berry { cell: Cell { row: 0, column: 0 }, color: 71 }]' printed.txt

# It only previews.
ship <<'END'
import games/bankshot { Board, Grid, Launcher }

fn main() {
  grid = Grid { columns: 7, rows: 8 }
  Console.print("{Launcher(grid, [0, 1_00]).preview(Board(grid), 0).path.size} points")
}
END
grep -x '2 points' printed.txt

# It only throws.
ship <<'END'
import games/bankshot { Board, Grid, Launcher }

fn main() {
  grid = Grid { columns: 7, rows: 8 }
  var board = Board(grid)
  Console.print("{Launcher(grid, [0, 1_00]).throw(edit board, 0, 'R').landing}")
}
END
grep -x 'Cell { row: 0, column: 3 }' printed.txt

# It proves claims of its own from a throw's. The one on its room takes `gains_only`, and the other
# fails unless the game's prover can follow `Ray.path`.
ship <<'END'
import games/bankshot { Board, Cell, Grid, Launcher }

fn play(launcher: Launcher, edit board: Board) -> Cell {
  require board.grid == launcher.grid
  claim if succeeds { board.room() >= (old board).room() - 1 }
  claim if succeeds { launcher.preview(old board, 0).landing == result }

  launcher.throw(edit board, 0, 'R').landing
}

fn main() {
  var board = Board(Grid { columns: 7, rows: 8 })
  _ = play(Launcher(board.grid, [0]), edit board)
  Console.print("{board.room()} rows free")
}
END
grep -x '7 rows free' printed.txt

# It's the README's example, with a fixed aim in place of the hint.
readme_example 'Start here' | sed 's/hint = launcher.hint.*/aim = 10_00/; s/hint\.angle/aim/g' | ship
grep '^Aim at 1000,' printed.txt
