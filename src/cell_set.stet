// Sets of cells. A set is a list with one mask for each row.
import ./grid { Cell }

// Some of the cells in one row. Bit n stands for column n.
pub type Mask = u64

pub fn empty(rows: Size) -> List<Mask> { List.filled(rows, u64(0)) }

pub inline fn bit(column: Int) -> Mask {
  require 0 <= column < 64

  u64(1) << column
}

pub inline fn has(set: [Mask], cell: Cell) -> Bool { set[cell.row] & bit(cell.column) != 0 }

pub fn count(set: [Mask]) -> Int { set.sum(mask => mask.count_ones()) }

// Lists the cells from the top row down, and from left to right in each.
pub fn cells(set: [Mask]) -> List<Cell> {
  var found = List<Cell>()
  for row, mask in set {
    var remaining = mask
    while remaining != 0 {
      found.push(Cell { row, column: remaining.trailing_zeros() })
      remaining &= remaining - 1
    }
  }

  found
}
