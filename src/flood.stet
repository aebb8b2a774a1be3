// Finds connected cells, a whole row at a time.
import ./cell_set { Mask }

// Sets `reached` to the cells of `within` that are connected to the seeds, which are in one row.
// The caller owns `reached`, so that a search can use one list for all of its floods.
pub fn flood(edit reached: [Mask], within: [Mask], seed_row: Int, seeds: Mask) {
  require reached.size == within.size, 0 <= seed_row < within.size

  reached.fill(0)

  // Only the rows from `row` to `last` can have anything new. The flood works downward, and steps
  // back only where a group hooks upward, so most rows are visited once.
  var row = seed_row, last = seed_row
  while row <= last and row < within.size {
    touched = touched_in(reached, row) | if row == seed_row { seeds } else { 0 }
    found = fill_runs(touched & ~reached[row], within[row])
    reached[row] |= found
    if found != 0 { last = max(last, row + 1) }

    hooks_upward = row > 0 and across(found, row - 1) & within[row - 1] & ~reached[row - 1] != 0
    row += if hooks_upward { -1 } else { 1 }
  }
}

// Returns the cells of a row that touch the set's cells in the rows above and below it.
inline fn touched_in(set: [Mask], row: Int) -> Mask {
  require 0 <= row < set.size

  above = if row > 0 { set[row - 1] } else { 0 }
  below = if row + 1 < set.size { set[row + 1] } else { 0 }
  across(above | below, row)
}

// Returns the cells of `row` that touch these cells of the next row up or down.
inline fn across(cells: Mask, row: Int) -> Mask {
  cells | if row & 1 == 0 { cells <<% 1 } else { cells >> 1 }
}

// Returns each unbroken run of `within` that has a seed in it.
inline fn fill_runs(seeds: Mask, within: Mask) -> Mask {
  fill_leftward(seeds, within) | fill_rightward(seeds, within)
}

// Adding a seed to its run sends a carry to the run's end, which flips every bit on the way.
inline fn fill_rightward(seeds: Mask, within: Mask) -> Mask {
  (((within +% (seeds & within)) ^ within) | seeds) & within
}

// Carries only go one way. On a phone's ARM processor, reversing a word is one instruction.
inline fn fill_leftward(seeds: Mask, within: Mask) -> Mask {
  fill_rightward(seeds.reverse_bits(), within.reverse_bits()).reverse_bits()
}
