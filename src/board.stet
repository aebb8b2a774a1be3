// The berries that hang from the branch, stored so that a whole row can be tested at once.
part drawing

import ./grid { Cell, Grid }
import ./cell_set { Mask }

const color_bits = 8

// What each color means is up to the game. A letter such as 'R' will do.
pub type Color = u8

// The colors of one row. Mask n has the cells whose color has bit n set, so no cell can have two
// colors. An empty cell's bits are kept clear, so that boards that look the same are equal.
type ColorPlanes = [Mask; color_bits]

pub type Board {
  pub readonly grid: Grid,
  // The cells that hold a berry: bit `column` of `occupied[row]`.
  pub readonly occupied: List<Mask>,
  colors: List<ColorPlanes>,
} where occupied.size == grid.rows and colors.size == grid.rows

pub Board is Equal

// Makes an empty board.
pub fn Board.new(grid: Grid) -> Board {
  Board {
    grid,
    occupied: List.filled(grid.rows, u64(0)),
    colors: List.filled(grid.rows, [u64(0); color_bits]),
  }
}

pub fn Board.berry_count(self) -> Int { cell_set.count(@occupied) }

// Returns none if the cell is empty or off the board.
pub fn Board.get(self, cell: Cell) -> Color? {
  if not @grid.has(cell) or not cell_set.has(@occupied, cell) { return none }

  var color: Color = 0
  for n in 0..color_bits { color |= u8((@colors[cell.row][n] >> cell.column) & 1) << n }
  color
}

// Puts a berry in a cell, or empties it. Nothing matches or drops until the next throw.
pub fn Board.set(edit self, cell: Cell, berry: Color?) {
  require @grid.has(cell)

  bit = cell_set.bit(cell.column)
  @clear(cell.row, bit)
  color = berry else return
  @occupied[cell.row] |= bit
  for n in 0..color_bits { @colors[cell.row][n] |= bit & plane_of(color, n) }
}

fn Board.clear(edit self, row: Int, cells: Mask) {
  require 0 <= row < @grid.rows

  @occupied[row] &= ~cells
  for n in 0..color_bits { @colors[row][n] &= ~cells }
}

// Returns plane n of a row that's full of this color.
inline fn plane_of(color: Color, n: Int) -> Mask {
  require 0 <= n < color_bits

  if (color >> n) & 1 == 1 { u64.max_value() } else { 0 }
}
