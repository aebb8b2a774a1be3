// The berries that hang from the branch, stored so that a whole row can be tested at once.

pub module

part drawing, push

import masks
import ./grid { Cell, Grid, Point, Side, TopRow, neighbor }
import ./cell_set { Mask }
import ./connection
import ./settle
import ./play_rules

// What each color means is up to the game. A letter such as 'R' will do.
pub type Color = u8

pub data Berry { cell: Cell, color: Color }

type RowColors = [Color; 64]

pub type Board {
  pub readonly grid: Grid,
  pub readonly top_row: TopRow,
  // The cells that hold a berry: bit `column` of `occupied[row]`.
  pub readonly occupied: List<Mask>,
  colors: List<RowColors>,
  // How many rows there are down to the lowest berry.
  depth: Size = 0,
} where occupied.size == grid.rows and colors.size == grid.rows and depth <= grid.rows
  // Flights and hints don't look below `depth`, or past the end of a row.
  claim every row in @depth..@grid.rows { @occupied[row] == 0 }
  claim every row in 0..@grid.rows {
    cell_set.fits(@occupied[row], @top_row.columns_in(@grid, row))
  }

  // Boards that look the same are equal, since `depth` is exact and an empty cell's color is 0.
  claim @depth == 0 or @occupied[@depth - 1] != 0
  claim every row in 0..@grid.rows { is_blank_outside(@colors[row], @occupied[row]) }

spec fn is_blank_outside(colors: RowColors, cells: Mask) -> Bool {
  every column in 0..64 { has_bit(cells, column) or colors[column] == 0 }
}

pub Board is Equal

pub proof fn boards_that_look_the_same_are_equal(a: Board, b: Board) {
  require a.grid == b.grid, a.top_row == b.top_row, every cell: Cell { a.get(cell) == b.get(cell) }
  claim a == b

  prove every row in 0..a.grid.rows {
    a.occupied[row] == b.occupied[row] and a.colors[row] == b.colors[row]
  } by {
    prove every column in 0..64 {
      has_bit(a.occupied[row], column) == has_bit(b.occupied[row], column)
        and a.colors[row][column] == b.colors[row][column]
    } by {
      prove a.get(Cell { row, column }) == b.get(Cell { row, column })
    }
  }
}

// Makes an empty board.
pub fn Board.new(grid: Grid, top_row: TopRow = :long) -> Board {
  Board {
    grid,
    top_row,
    occupied: cell_set.empty(grid.rows),
    colors: List.filled(grid.rows, [u8(0); 64]),
  }
}

pub fn Board.columns_in(self, row: Int) -> Int { @top_row.columns_in(@grid, row) }

// Says whether the cell is on the board, with or without a berry.
pub fn Board.has(self, cell: Cell) -> Bool { @top_row.has(@grid, cell) }

// Returns where to draw a cell.
pub fn Board.center(self, cell: Cell) -> Point { @top_row.center(cell) }

pub fn Board.berry_count(self) -> Int { cell_set.count(@occupied) }

// Returns none if the cell is empty or off the board.
pub fn Board.get(self, cell: Cell) -> Color? {
  claim (result is not none) == cell_set.contains(@occupied, cell)

  if not @has(cell) or not cell_set.has(@occupied, cell) { return none }
  @colors[cell.row][cell.column]
}

pub spec fn Board.holds(self, berry: Berry) -> Bool { @get(berry.cell) == berry.color }

// Puts a berry in a cell, or empties it. Nothing matches or drops until the next throw
// or push.
pub fn Board.set(edit self, cell: Cell, berry: Color?) {
  // A game that has to prove its guards may check the cell against either the board or the grid.
  // The grid's answer can be wrong under a short top row, so the exact check is the panic below.
  require @has(cell) or @grid.has(cell)
  claim @grid == old @grid and @top_row == old @top_row
  claim cell_set.gains_only(old @occupied, @occupied, cell)
  claim every other: Cell {
    @get(other) == if other == cell { berry } else { (old self).get(other) }
  }

  claim @berry_count()
    == (old self).berry_count() + Int(berry is not none) - Int(cell_set.has(old @occupied, cell))

  if not @has(cell) {
    panic("a cell that's set is on the board, whose top row may be short")
  }

  bit = cell_set.bit(cell.column)
  proof cell_set.one_bit_counts_once(@occupied[cell.row], cell.column)
  @colors[cell.row][cell.column] = berry else 0
  if berry is none {
    @occupied[cell.row] &= ~bit
    @depth = cell_set.trimmed(@occupied[..@depth]).size
  } else {
    @occupied[cell.row] |= bit
    @depth = max(@depth, cell.row + 1)
  }
}

// Returns the occupied cells, without the empty rows at the bottom.
internal inline fn Board.cluster(self) -> [Mask] {
  claim result.size <= @grid.rows
  claim every row in 0..@grid.rows { (result.get(row) else 0) == @occupied[row] }

  @occupied[..@depth]
}

// Returns the cells that hold a berry of this color, down to the lowest row that a berry can land
// in.
internal simd fn Board.with_color(self, color: Color) -> List<Mask> {
  claim result.size == min(@cluster().size + 1, @grid.rows)
  claim every cell: Cell {
    cell_set.contains(result, cell) == @holds(Berry { cell, color })
  }

  List.filled_by(min(@depth + 1, @grid.rows), row => {
    @occupied[row] & masks.bitmask_x64(column => @colors[row][column] == color)
  })
}

// Empties these cells, and returns the berries that they held, in reading order.
internal fn Board.remove_all(edit self, cells: [Mask]) -> List<Berry> {
  require cells.size <= @grid.rows
  claim @grid == old @grid and @top_row == old @top_row
  claim every row in 0..@grid.rows {
    @occupied[row] == (old @occupied)[row] & ~(cells.get(row) else 0)
  }

  claim every cell: Cell {
    @get(cell) == if cell_set.contains(cells, cell) { none } else { (old self).get(cell) }
  }

  claim every berry: Berry {
    result.has(berry) == ((old self).holds(berry) and cell_set.contains(cells, berry.cell))
  }

  claim @berry_count() + result.size == (old self).berry_count()

  var berries = List<Berry>()
  berries.reserve(16)
  for row, mask in cells {
    invariant cell_set.count(@occupied) + berries.size == (old self).berry_count()
    invariant every other in 0..@grid.rows { is_blank_outside(@colors[other], @occupied[other]) }
    invariant every other in 0..@grid.rows {
      @occupied[other]
        == (old @occupied)[other] & ~(if other < row { cells[other] } else { u64(0) })
    }

    invariant every other in 0..@grid.rows {
      agree_in(@colors[other], (old @colors)[other], @occupied[other])
    }

    invariant every berry: Berry {
      berries.has(berry)
        == ((old self).holds(berry)
          and cell_set.contains(cells, berry.cell)
          and berry.cell.row < row)
    }

    var taken = mask & @occupied[row]
    @occupied[row] &= ~mask
    spec total = berries.size + taken.count_ones()
    while taken != 0 {
      invariant berries.size + taken.count_ones() == total
      invariant is_blank_outside(@colors[row], @occupied[row] | taken)
      invariant taken & ~(mask & (old @occupied)[row]) == 0
      invariant agree_in(@colors[row], (old @colors)[row], @occupied[row] | taken)
      invariant every berry: Berry {
        berries.has(berry)
          == ((old self).holds(berry)
            and cell_set.contains(cells, berry.cell)
            and (berry.cell.row < row
              or berry.cell.row == row and not has_bit(taken, berry.cell.column)))
      }

      column = taken.trailing_zeros()
      berries.push(Berry {
        cell: Cell { row, column },
        color: replace(edit @colors[row][column], 0),
      })

      taken &= taken - 1
    }
  }

  @depth = cell_set.trimmed(@occupied[..@depth]).size
  berries
}

spec fn agree_in(colors: RowColors, others: RowColors, cells: Mask) -> Bool {
  every column in 0..64 {
    not has_bit(cells, column) or colors[column] == others[column]
  }
}
