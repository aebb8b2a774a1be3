// Sets of cells. A set is a list with one mask for each row.
import ./grid { Cell }

// Some of the cells in one row. Bit n stands for column n.
pub type Mask = u64

pub fn empty(rows: Size) -> List<Mask> { List.filled(rows, u64(0)) }

pub inline fn bit(column: Int) -> Mask {
  require 0 <= column < 64

  u64(1) << column
}

// Any rows below the set's last one are empty.
pub inline fn has(set: [Mask], cell: Cell) -> Bool {
  cell.row < set.size and set[cell.row] & bit(cell.column) != 0
}

pub fn count(set: [Mask]) -> Int { set.sum(mask => mask.count_ones()) }

// Returns the set without the empty rows at its bottom.
pub fn trimmed(set: [Mask]) -> [Mask] {
  last = set.find_last_where(mask => mask != 0) else return set[..0]
  set[..last + 1]
}

// Apart from this cell, `after` has nothing that `before` didn't.
pub spec fn gains_only(before: [Mask], after: [Mask], cell: Cell) -> Bool {
  before.size == after.size and 0 <= cell.column < 64 and every row in 0..after.size {
    after[row] & ~before[row] & ~(if row == cell.row { bit(cell.column) } else { u64(0) }) == 0
  }
}
