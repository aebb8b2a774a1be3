const widest = Grid { columns: 64, rows: 2 }

// With so few cells, generated edits often meet in one.
table Corner   | cell: Cell {
  top_left     | Cell { row: 0, column: 0 }
  top_right    | Cell { row: 0, column: 63 }
  bottom_left  | Cell { row: 1, column: 0 }
  bottom_right | Cell { row: 1, column: 62 }
}

test "a board holds the same berries as a Map" (edits: List<(Corner, Color?)>) {
  var board = Board(widest), model = Map<Cell, Color>()
  for (corner, berry) in edits {
    board.set(corner.cell, berry)
    if berry is some(color) {
      model[corner.cell] = color
    } else {
      _ = model.swap_remove(corner.cell)
    }

    expect board.berry_count() == model.size
    for other in Corner.all { expect board.get(other.cell) == model.get(other.cell) }
  }
}

test "a berry that's removed leaves no trace" {
  var board = Board(widest)
  board.set(Corner.top_right.cell, 255)
  board.set(Corner.top_right.cell, none)
  expect board == Board(widest)
}

test "any cell can be read, even off the board" (cell: Cell) {
  expect Board(widest).get(cell) is none
}
