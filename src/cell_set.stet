// Sets of cells. A set is a list with one mask for each row.
import ./grid { Cell }

// Some of the cells in one row. Bit n stands for column n.
pub type Mask = u64

pub fn empty(rows: Size) -> List<Mask> { List.filled(rows, u64(0)) }

pub inline fn bit(column: Int) -> Mask {
  require 0 <= column < 64

  u64(1) << column
}

// Any rows below the set's last one are empty.
pub inline fn has(set: [Mask], cell: Cell) -> Bool {
  require cell.is_in_range()
  claim result == contains(set, cell)

  cell.row < set.size and set[cell.row] & bit(cell.column) != 0
}

pub fn count(set: [Mask]) -> Int {
  claim 0 <= result <= 64 * set.size

  set.sum(mask => mask.count_ones())
}

// Returns the set without the empty rows at its bottom.
pub fn trimmed(set: [Mask]) -> [Mask] {
  claim result.size <= set.size

  last = set.find_last_where(mask => mask != 0) else return set[..0]
  set[..last + 1]
}

// Unlike `has`, this takes any cell.
pub spec fn contains(set: [Mask], cell: Cell) -> Bool {
  has_bit(set.get(cell.row) else 0, cell.column)
}

// The mask has nothing beyond this many columns.
pub spec fn fits(mask: Mask, columns: Int) -> Bool {
  every column in 0..64 { column < columns or not has_bit(mask, column) }
}

// Apart from this cell, `after` has nothing that `before` didn't. Games rely on `Launcher.throw` to
// claim this, and its proof needs the same of `settle`, `removal_gains_nothing` and `Board.set`.
pub spec fn gains_only(before: [Mask], after: [Mask], cell: Cell) -> Bool {
  before.size == after.size and 0 <= cell.column < 64 and every row in 0..after.size {
    after[row] & ~before[row] & ~(if row == cell.row { bit(cell.column) } else { u64(0) }) == 0
  }
}

pub proof fn one_bit_counts_once(mask: Mask, column: Int) {
  require 0 <= column < 64
  claim (mask | bit(column)).count_ones() == mask.count_ones() + Int(mask & bit(column) == 0)
  claim (mask & ~bit(column)).count_ones() == mask.count_ones() - Int(mask & bit(column) != 0)
}
