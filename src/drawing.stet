// Boards as text, for levels and tests.
part of board

// Rows and columns count from 0, as a Cell's do.
pub type DrawingError = outside_grid(Cell) | unknown_symbol(Cell)

pub DrawingError is Shown {
  fn text(self) -> Text {
    match self {
      :outside_grid(cell) => "row {cell.row}, column {cell.column} is outside the grid"
      :unknown_symbol(cell) =>
        "row {cell.row}, column {cell.column} isn't a period, a letter or a number from 0 to 255"
    }
  }
}

// Reads a drawing that has a line for each row, and spaces between its cells. A period is an empty
// cell, and a berry is one ASCII letter or its color's number. Indentation is ignored, and whatever
// is left out at the right or the bottom is empty.
pub fn Board.parse(grid: Grid, drawing: Str) -> Board fails DrawingError {
  claim if succeeds { result.grid == grid }

  var board = Board(grid)
  for row, line in drawing.lines() {
    for column, symbol in line.words().list() {
      cell = Cell { row, column }
      if not grid.has(cell) { fail :outside_grid(cell) }
      if symbol == "." { continue }
      color = parse_color(symbol) else fail :unknown_symbol(cell)
      board.set(cell, color)
    }
  }

  board
}

// Draws every cell, in the form that `parse` reads.
pub Board is Shown {
  fn text(self) -> Text {
    var drawing = ""
    for row in 0..@grid.rows {
      if row > 0 { drawing.push('\n') }
      for column in 0..@grid.columns_in(row) {
        if column > 0 or row % 2 == 1 { drawing.push(' ') }
        drawing.add(symbol_for(@get(Cell { row, column })))
      }
    }

    drawing
  }
}

fn parse_color(symbol: Str) -> Color? {
  if symbol.size == 1 and symbol[0].is_letter() { return symbol[0] }
  u8.of(try symbol.to_u64())
}

fn symbol_for(berry: Color?) -> Text {
  color = berry else return "."
  if color.is_letter() { "{Char(color)}" } else { "{color}" }
}
