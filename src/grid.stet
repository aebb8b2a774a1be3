// The staggered grid: which cells there are, which are neighbors, and where each is drawn.
//
//     0 1 2 3      0 1 2     Row 0 hangs from the branch, and may be long or short.
//      0 1 2      0 1 2 3    Long and short rows alternate.
//     0 1 2 3      0 1 2     A short row has one cell fewer, and is half a cell in from both walls.

pub module

// The distance between the centers of two rows, which is half the square root of 3.
internal const row_height = 0.8660254037844386

// A row has to fit in one word, and a short row needs at least one cell.
pub type ColumnCount = Int where 2 <= it <= 64

// With any more rows, the square of the distance between two cells wouldn't fit in a word.
pub type RowCount = Int where 1 <= it < 1 << 32

// The size of a board. Its rows include the empty ones between the cluster and the launcher.
pub data Grid { columns: ColumnCount, rows: RowCount }

// The two kinds of board.
pub type TopRow = long | short

// Rows count down from the branch, and columns from the left wall. Both start at 0.
pub data Cell { row: Int, column: Int }

// A position in berry diameters, with x from the left wall and y down from the branch.
pub data Point { x: F64, y: F64 }

// The six sides of a cell from left to right, with how far away the neighbor on each is.
internal table Side | rows_down: Int | halves_right: Int {
  left              | 0              | -2
  lower_left        | 1              | -1
  upper_left        | -1             | -1
  lower_right       | 1              | 1
  upper_right       | -1             | 1
  right             | 0              | 2
}

// Returns how many half cells a row is in from the walls, which is 1 if it's short.
internal inline fn TopRow.indent(self, row: Int) -> Int { (row & 1) ^ Int(self) }

// Every row keeps its length as it's pushed down.
internal inline fn TopRow.after_push(self, new_rows: Int) -> TopRow {
  if @indent(new_rows) == 0 { :long } else { :short }
}

internal inline fn TopRow.columns_in(self, grid: Grid, row: Int) -> Int {
  grid.columns - @indent(row)
}

internal inline fn TopRow.has(self, grid: Grid, cell: Cell) -> Bool {
  0 <= cell.row < grid.rows and 0 <= cell.column < @columns_in(grid, cell.row)
}

internal inline fn TopRow.center(self, cell: Cell) -> Point {
  Point { x: 0.5 + F64(cell.column) + 0.5 * F64(@indent(cell.row)), y: row_y(cell.row) }
}

// Returns how far a row's centers are below the branch, which is the same for either top row.
internal inline fn row_y(row: Int) -> F64 { 0.5 + row_height * F64(row) }

// This is for a long top row. `Board.columns_in` is for either kind.
pub fn Grid.columns_in(self, row: Int) -> Int { TopRow.long.columns_in(self, row) }

// This is for a long top row. `Board.has` is for either kind.
pub fn Grid.has(self, cell: Cell) -> Bool { TopRow.long.has(self, cell) }

// This is for a long top row. `Board.center` is for either kind.
pub fn Cell.center(self) -> Point { TopRow.long.center(self) }

// It's on the largest grid, or in the row below that.
internal inline fn Cell.is_in_range(self) -> Bool { 0 <= @row < 1 << 32 and 0 <= @column < 64 }

pub fn Point.squared_distance(self, other: Point) -> F64 {
  (across, down) = (other.x - @x, other.y - @y)
  across * across + down * down
}

// Returns the next cell on that side, which may be off the board.
internal fn neighbor(cell: Cell, side: Side, top: TopRow) -> Cell {
  require 0 <= cell.row < 1 << 56, 0 <= cell.column < 64
  claim never panics

  Cell { row: cell.row + side.rows_down, column: (cell.halves(top) + side.halves_right) >> 1 }
}

// Returns the square of the distance between two cells' centers, which is always a whole number.
internal inline fn squared_spacing(a: Cell, b: Cell, top: TopRow) -> u64 {
  require a.is_in_range() and b.is_in_range()

  // This is (halves² + 3 rows²) / 4, with the division done first so that it fits.
  (halves, rows) = (b.halves(top) - a.halves(top), u64((b.row - a.row).abs()))
  3 * ((rows * rows) >> 2) + ((u64(halves * halves) + 3 * (rows & 1)) >> 2)
}

// Returns how many half cells this is to the right of a long row's first cell.
internal inline fn Cell.halves(self, top: TopRow) -> Int { 2 * @column + top.indent(@row) }
