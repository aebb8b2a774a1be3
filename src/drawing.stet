// Boards as text, for levels and tests.
part of board

// The first line of a drawing whose top row is short.
const short_heading = "short"

// Rows and columns count from 0, as a Cell's do.
pub type DrawingError = outside_grid(Cell) | unknown_symbol(Cell)

pub DrawingError is Shown {
  fn text(self) -> Text {
    match self {
      :outside_grid(cell) => "row {cell.row}, column {cell.column} is outside the grid"
      :unknown_symbol(cell) =>
        "row {cell.row}, column {cell.column} isn't a period, a letter or a number from 0 to 255"
    }
  }
}

// Reads a drawing that has a line for each row, and spaces between its cells. A period is an empty
// cell, and a berry is one ASCII letter or its color's number. Indentation is ignored, and whatever
// is left out at the right or the bottom is empty. If the top row is short, the line `short` comes
// first.
pub fn Board.parse(grid: Grid, drawing: Str) -> Board fails DrawingError {
  claim never panics
  claim if succeeds { result.grid == grid }

  lines = drawing.lines()
  is_short = lines.first() is some(line) and line.trim() == short_heading
  var board = Board(grid, if is_short { :short } else { :long })
  for row, line in lines[Int(is_short)..] {
    for column, symbol in line.words().list() {
      cell = Cell { row, column }
      if not board.has(cell) { fail :outside_grid(cell) }
      if symbol == "." { continue }
      color = parse_color(symbol) else fail :unknown_symbol(cell)
      board.set(cell, color)
    }
  }

  board
}

// Draws every cell, in the form that `parse` reads.
pub Board is Shown {
  fn text(self) -> Text {
    var drawing = if @top_row is :short { "{short_heading}\n" } else { "" }
    for row in 0..@grid.rows {
      if row > 0 { drawing.push('\n') }
      for column in 0..@columns_in(row) {
        if column > 0 or @top_row.indent(row) == 1 { drawing.push(' ') }
        drawing.add(symbol_for(@get(Cell { row, column })))
      }
    }

    drawing
  }
}

fn parse_color(symbol: Str) -> Color? {
  if symbol.size == 1 and symbol[0].is_letter() { return symbol[0] }
  u8.of(try symbol.to_u64())
}

fn symbol_for(berry: Color?) -> Text {
  color = berry else return "."
  if color.is_letter() { "{Char(color)}" } else { "{color}" }
}
