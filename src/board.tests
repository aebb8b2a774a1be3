const widest = Grid { columns: 64, rows: 2 }

// With so few cells, generated edits often meet in one.
table Corner   | cell: Cell {
  top_left     | Cell { row: 0, column: 0 }
  top_right    | Cell { row: 0, column: 63 }
  bottom_left  | Cell { row: 1, column: 0 }
  bottom_right | Cell { row: 1, column: 62 }
}

test "a board holds the same berries as a Map" (edits: List<(Corner, Color?)>) {
  var board = Board(widest), model = Map<Cell, Color>()
  for (corner, berry) in edits {
    board.set(corner.cell, berry)
    if berry is some(color) {
      model[corner.cell] = color
    } else {
      _ = model.swap_remove(corner.cell)
    }

    expect board.berry_count() == model.size
    expect board.cluster() == cell_set.trimmed(board.occupied)
    for other in Corner.all { expect board.get(other.cell) == model.get(other.cell) }
  }
}

test "a berry that's removed leaves no trace" {
  var board = Board(widest)
  board.set(Corner.top_right.cell, 255)
  board.set(Corner.top_right.cell, none)
  expect board == Board(widest)
}

test "any cell can be read, even off the board" (cell: Cell) {
  expect Board(widest).get(cell) is none
}

const small = Grid { columns: 3, rows: 3 }

test "a drawing may leave out empty cells" {
  board = Board.parse(small, "R . 7\n  G")
  expect board.get(Cell { row: 0, column: 2 }) == 7
  expect board.get(Cell { row: 1, column: 0 }) == 'G'
  expect "{board}" == "R . 7\n G .\n. . ."
  expect Board.parse(small, "") == Board(small)
}

test "every color reads back as it was drawn" {
  var board = Board(widest)
  for corner in Corner.all { board.set(corner.cell, 'R') }
  board.set(Corner.bottom_right.cell, u8(each(0..256)))
  expect Board.parse(widest, "{board}") == board
}

test "a bad drawing is refused, with the place" {
  (drawing, message) = each(
    ("R R R\nR R R", "row 1, column 2 is outside the grid"),
    ("\n\n\nR", "row 3, column 0 is outside the grid"),
    ("RGB", "row 0, column 0 isn't a period, a letter or a number from 0 to 255"),
    (". 256", "row 0, column 1 isn't a period, a letter or a number from 0 to 255"),
  )
  shown = ("{Board.parse(small, drawing)}") catch error { "{error}" }
  expect shown == message
}
