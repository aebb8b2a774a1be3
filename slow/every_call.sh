#!/bin/sh
# A game can be released whichever of the package's calls it uses. The claims that it has to prove,
# and those that it may assume, both depend on which code it reaches.
. test/support/project.sh
new_project tool empty

# Ships a game that makes these calls, one on each line, and only those that they need.
ship_calls() {
  {
    echo 'import games/bankshot'
    echo 'fn main() {'
    echo '  grid = bankshot.Grid { columns: 7, rows: 8 }'
    case $1 in *cell*) echo '  cell = bankshot.Cell { row: 0, column: 3 }' ;; esac
    case $1 in *launcher*) echo '  launcher = bankshot.Launcher(grid, [0, 1_00])' ;; esac
    case $1 in
      *'edit board'* | *board.set* | *board.push*) echo '  var board = bankshot.Board(grid)' ;;
      *board*) echo '  board = bankshot.Board(grid)' ;;
    esac
    echo "$1" | sed '/^$/d; s/^/  /'
    echo '  Console.print("{grid}")'
    echo '}'
  } | ship
}

# Each of these is tried alone.
while read -r call <&3; do ship_calls "$call"; done 3<<'END'
_ = grid.columns_in(0)
_ = grid.has(cell)
_ = cell.center()
_ = bankshot.Point { x: 0.0, y: 0.0 }.squared_distance(bankshot.Point { x: 1.0, y: 1.0 })
_ = bankshot.Board(grid, :short)
_ = bankshot.Board.parse(grid, "R R")
_ = "{board}"
_ = board == bankshot.Board(grid)
_ = board.get(cell)
board.set(cell, 'R')
_ = board.berry_count()
_ = board.columns_in(0)
_ = board.has(cell)
_ = board.center(cell)
_ = board.room()
_ = launcher.grid
_ = bankshot.Launcher(grid, [0], bankshot.Rules { effect_limit: 1 }).throw(edit board, 0, 'R')
_ = bankshot.Outcome { landing: cell, effects: [] }.matched_count()
_ = bankshot.Outcome { landing: cell, effects: [] }.dropped_count()
END

# These have claims that mention one another, so every choice of them is tried.
for choice in $(seq 1 31); do
  ship_calls "$(
    [ $((choice & 1)) = 0 ] || echo "_ = board.push([['R']])"
    [ $((choice & 2)) = 0 ] || echo "_ = launcher.landing(board, 0)"
    [ $((choice & 4)) = 0 ] || echo "_ = launcher.preview(board, 0)"
    [ $((choice & 8)) = 0 ] || echo "_ = launcher.hint(board, 'R')"
    [ $((choice & 16)) = 0 ] || echo "_ = launcher.throw(edit board, 0, 'R')"
  )"
done
