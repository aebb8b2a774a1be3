import sim
import tasks

const widest = Grid { columns: 64, rows: 2 }

// With so few cells, generated edits often meet in one.
table Corner   | cell: Cell {
  top_left     | Cell { row: 0, column: 0 }
  top_right    | Cell { row: 0, column: 63 }
  bottom_left  | Cell { row: 1, column: 0 }
  bottom_right | Cell { row: 1, column: 62 }
}

test "a board holds the same berries as a Map" (edits: List<(Corner, Color?)>) {
  var board = Board(widest), model = Map<Cell, Color>()
  for (corner, berry) in edits {
    board.set(corner.cell, berry)
    if berry is some(color) {
      model[corner.cell] = color
    } else {
      _ = model.swap_remove(corner.cell)
    }

    expect board.berry_count() == model.size
    expect board.cluster() == cell_set.trimmed(board.occupied)
    for other in Corner.all { expect board.get(other.cell) == model.get(other.cell) }
  }
}

test "a berry that's removed leaves no trace" {
  var board = Board(widest)
  board.set(Corner.top_right.cell, 255)
  board.set(Corner.top_right.cell, none)
  expect board == Board(widest)
}

test "any cell can be read, even off the board" (cell: Cell, top_row: TopRow) {
  expect Board(widest, top_row).get(cell) is none
}

const small = Grid { columns: 3, rows: 3 }

test "a drawing may leave out empty cells" {
  board = Board.parse(small, "R . 7\n  G")
  expect board.get(Cell { row: 0, column: 2 }) == 7
  expect board.get(Cell { row: 1, column: 0 }) == 'G'
  expect "{board}" == "R . 7\n G .\n. . ."
  expect Board.parse(small, "") == Board(small)
}

test "every color reads back as it was drawn" {
  var board = Board(widest)
  for corner in Corner.all { board.set(corner.cell, 'R') }
  board.set(Corner.bottom_right.cell, u8(each(0..256)))
  expect Board.parse(widest, "{board}") == board
}

test "a bad drawing is refused, with the place" {
  (drawing, message) = each(
    ("R . . .", "row 0, column 3 is outside the grid"),
    ("R R R\nR R R", "row 1, column 2 is outside the grid"),
    ("\n\n\nR", "row 3, column 0 is outside the grid"),
    ("RGB", "row 0, column 0 isn't a period, a letter or a number from 0 to 255"),
    (". 256", "row 0, column 1 isn't a period, a letter or a number from 0 to 255"),
    ("short\nR G B", "row 0, column 2 is outside the grid"),
    ("short\n\n\n\nR", "row 3, column 0 is outside the grid"),
    ("short\nshort", "row 0, column 0 isn't a period, a letter or a number from 0 to 255"),
    ("short R", "row 0, column 0 isn't a period, a letter or a number from 0 to 255"),
    ("\nshort", "row 1, column 0 isn't a period, a letter or a number from 0 to 255"),
  )
  shown = ("{Board.parse(small, drawing)}") catch error { "{error}" }
  expect shown == message
}

test "under a short top row, the odd rows are the long ones" {
  board = Board(small, :short)
  expect board.top_row == :short and [0, 1, 2].map(row => board.columns_in(row)) == [2, 3, 2]
  expect board.has(Cell { row: 0, column: 1 }) and board.has(Cell { row: 1, column: 2 })
  expect board.center(Cell { row: 0, column: 0 }) == Point { x: 1.0, y: 0.5 }
  expect board.center(Cell { row: 1, column: 0 }).x == 0.5

  (row, column) = each((0, 2), (1, 3), (3, 0), (-1, 0), (0, -1))
  expect not board.has(Cell { row, column })
}

test "under a long top row, a board answers as its grid and cells do" {
  (board, cell) = (Board(small), Cell { row: each(-1..4), column: each(-1..4) })
  expect board.top_row == :long and board.columns_in(cell.row) == small.columns_in(cell.row)
  expect board.has(cell) == small.has(cell) and board.center(cell) == cell.center()
}

test "cells are read and set by the board's own rows" {
  var board = Board(widest, :short)
  (added, removed) = (Cell { row: 1, column: 63 }, Cell { row: 0, column: 63 })
  board.set(added, 'R')
  expect board.get(added) == 'R' and board.get(removed) is none

  sim.allow_panics(1)
  expect tasks.isolated(() => {
    var other = Board(widest, :short)
    other.set(removed, 'R')
  }) fails _
}

test "boards of different kinds are never equal" {
  expect Board(small, :short) != Board(small, :long)
  expect Board.parse(small, "short\nR") != Board.parse(small, "R")
}

test "a drawing says that its top row is short, and indents the short rows" {
  board = Board.parse(small, each("short\nR G\nB . Y", "  short \r\nR G\r\n   B . Y\r\n"))
  expect "{board}" == "short\n R G\nB . Y\n . ."
  expect Board.parse(small, "{board}") == board
  expect Board.parse(small, "short") == Board(small, :short)
}
