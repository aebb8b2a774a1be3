// The berries that hang from the branch, stored so that a whole row can be tested at once.
part drawing

import ./grid { Cell, Grid }
import ./cell_set { Mask }

const color_bits = 8

// What each color means is up to the game. A letter such as 'R' will do.
pub type Color = u8

pub data Berry { cell: Cell, color: Color }

// The colors of one row. Mask n has the cells whose color has bit n set, so no cell can have two
// colors. An empty cell's bits are kept clear, so that boards that look the same are equal.
type ColorPlanes = [Mask; color_bits]

pub type Board {
  pub readonly grid: Grid,
  // The cells that hold a berry: bit `column` of `occupied[row]`.
  pub readonly occupied: List<Mask>,
  colors: List<ColorPlanes>,
  // How many rows there are down to the lowest berry.
  depth: Size = 0,
} where occupied.size == grid.rows and colors.size == grid.rows and depth <= grid.rows

pub Board is Equal

// Makes an empty board.
pub fn Board.new(grid: Grid) -> Board {
  Board {
    grid,
    occupied: cell_set.empty(grid.rows),
    colors: List.filled(grid.rows, [u64(0); color_bits]),
  }
}

pub fn Board.berry_count(self) -> Int { cell_set.count(@occupied) }

// Returns none if the cell is empty or off the board.
pub fn Board.get(self, cell: Cell) -> Color? {
  if not @grid.has(cell) or not cell_set.has(@occupied, cell) { return none }
  @color_at(cell)
}

// Puts a berry in a cell, or empties it. Nothing matches or drops until the next throw.
pub fn Board.set(edit self, cell: Cell, berry: Color?) {
  require @grid.has(cell)
  claim @grid == old @grid and cell_set.gains_only(old @occupied, @occupied, cell)
  claim @berry_count()
    == (old self).berry_count() + Int(berry is not none) - Int(cell_set.has(old @occupied, cell))

  bit = cell_set.bit(cell.column)
  @clear(cell.row, bit)
  color = berry else return @trim()
  @depth = max(@depth, cell.row + 1)
  @occupied[cell.row] |= bit
  for n in 0..color_bits { @colors[cell.row][n] |= bit & plane_of(color, n) }
}

// Returns the occupied cells, without the empty rows at the bottom.
internal inline fn Board.cluster(self) -> [Mask] { @occupied[..@depth] }

// Returns the cells that hold a berry of this color, down to the lowest row that a berry can land
// in.
internal fn Board.with_color(self, color: Color) -> List<Mask> {
  List.filled_by(min(@depth + 1, @grid.rows), row => {
    var same = @occupied[row]
    for n in 0..color_bits { same &= ~(@colors[row][n] ^ plane_of(color, n)) }
    same
  })
}

// Empties these cells, and returns the berries that they held, in reading order.
internal fn Board.remove_all(edit self, cells: [Mask]) -> List<Berry> {
  require cells.size == @grid.rows
  claim @grid == old @grid
  claim every row in 0..@grid.rows { @occupied[row] == (old @occupied)[row] & ~cells[row] }
  claim @berry_count() + result.size == (old self).berry_count()

  taken = List.filled_by(@grid.rows, row => cells[row] & @occupied[row])
  berries = cell_set.cells(taken).map(cell => Berry { cell, color: @color_at(cell) })
  for row, mask in taken {
    invariant @berry_count() + cell_set.count(taken[..row]) == (old self).berry_count()

    @clear(row, mask)
  }

  @trim()
  berries
}

fn Board.trim(edit self) { @depth = cell_set.trimmed(@cluster()).size }

fn Board.color_at(self, cell: Cell) -> Color {
  var color: Color = 0
  for n in 0..color_bits { color |= u8((@colors[cell.row][n] >> cell.column) & 1) << n }
  color
}

fn Board.clear(edit self, row: Int, cells: Mask) {
  require 0 <= row < @grid.rows

  @occupied[row] &= ~cells
  for n in 0..color_bits { @colors[row][n] &= ~cells }
}

// Returns plane n of a row that's full of this color.
inline fn plane_of(color: Color, n: Int) -> Mask {
  require 0 <= n < color_bits

  if (color >> n) & 1 == 1 { u64.max_value() } else { 0 }
}
