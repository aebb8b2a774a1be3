#!/bin/sh
# What a game can promise when it uses the package.
. test/support/project.sh
new_project tool empty

# The README's example runs, and a program that has to terminate may use it.
{
  printf 'must terminate\n\n'
  readme_example 'Start here'
} > src/main.stet

stet run src/main.stet > printed.txt
grep '^Drop Cell { row: 2, column: 2 }$' printed.txt
grep '^Add at x = 1$' printed.txt
stet prove

# So may one that makes every call that the package offers.
cat > src/main.stet <<'END'
must terminate

import games/bankshot { Board, Cell, Grid, Launcher, Rules, TopRow }

fn main() {
  grid = Grid { columns: 7, rows: 8 }
  cell = Cell { row: 0, column: 3 }
  var board = Board.parse(grid, "R R")
  board.set(cell, Board(grid).get(cell))
  launcher = Launcher(grid, [0, 1_00], Rules { effect_limit: 8 })
  _ = launcher.landing(board, 0)
  _ = launcher.preview(board, 0)
  _ = launcher.hint(board, 'R')
  outcome = launcher.throw(edit board, 0, 'R')
  _ = (outcome.matched_count(), outcome.dropped_count(), board.berry_count())
  _ = (grid.has(cell), grid.columns_in(0), cell.center().squared_distance(cell.center()))
  _ = board.push([['R', none], []])
  _ = (board.room(), board.top_row, Board(grid, TopRow.short))
  _ = (board.has(cell), board.columns_in(0), board.center(cell))
  Console.print("{board}")
}
END

stet prove

# A game that proves its guards may check a cell against either the grid or the board.
cat > src/main.stet <<'END'
must terminate
must only panic explicitly

import games/bankshot { Board, Cell, Grid, Launcher }

fn paint(edit board: Board, cell: Cell) {
  if board.grid.has(cell) { board.set(cell, 'R') }
}

fn erase(edit board: Board, cell: Cell) {
  if board.has(cell) { board.set(cell, none) }
}

fn main() {
  grid = Grid { columns: 7, rows: 8 }
  var board = Board.parse(grid, "R R")
  paint(edit board, Cell { row: 0, column: 3 })
  launcher = Launcher(grid, [0, 1_00])
  _ = launcher.hint(board, 'R')
  _ = launcher.throw(edit board, 0, 'R')
  _ = board.push([['R']])
  erase(edit board, Cell { row: 0, column: 0 })
  _ = launcher.throw(edit board, 0, 'R')
}
END

stet prove
