// Finds connected cells, a whole row at a time.
part proofs/flood

import ./cell_set { Mask }
import ./connection { is_connected, is_island, is_subset, next_to, surround }
import ./grid { TopRow }

// Sets `reached` to the cells of `within` that are connected to the seeds, which are in one row.
// The caller owns `reached`, so that a search can use one list for all of its floods.
pub simd fn flood(edit reached: [Mask], within: [Mask], seed_row: Int, seeds: Mask, top: TopRow) {
  require reached.size == within.size, 0 <= seed_row < within.size

  // It reaches all that's connected to the seeds, and nothing else.
  claim is_subset(reached, within)
  claim seeds & within[seed_row] & ~reached[seed_row] == 0
  claim is_island(reached, within, top)
  claim is_connected(reached, seed_row, seeds, top)

  reached.fill(0)

  // Only the rows from `row` to `last` can have anything new. The flood works downward, and steps
  // back only where a group hooks upward, so most rows are visited once.
  var row = seed_row, last = seed_row
  while row <= last and row < within.size {
    invariant 0 <= row and seed_row <= last and is_subset(reached, within)
    invariant row <= seed_row or seeds & within[seed_row] & ~reached[seed_row] == 0
    invariant every other in 0..within.size { are_runs(reached[other], within[other]) }

    invariant every other in 0..within.size {
      row <= other <= last or is_done(reached, within, other, top)
    }

    // Each step adds only runs that touch a seed, or a cell that was already reached.
    invariant is_connected(reached, seed_row, seeds, top)

    // It only steps back up after it has reached something new.
    decreases (unreached(reached), within.size - row)

    spec before = reached
    own_seeds = if row == seed_row { seeds } else { 0 }
    touched = touched_in(reached, row, top) | own_seeds
    found = fill_runs(touched & ~reached[row], within[row])
    reached[row] |= found
    if found != 0 { last = max(last, row + 1) }

    hooks_upward =
      row > 0 and across(found, row - 1, top) & within[row - 1] & ~reached[row - 1] != 0

    proof step_reaches_something_new(touched, before[row], within[row])
    prove unreached(reached) <= unreached(before) - Int(found != 0)
    prove found != 0 or not hooks_upward
    proof growth_stays_connected(before, row, within[row], seed_row, seeds, top)
    proof filled_row_is_done(
      before[row],
      touched_in(before, row, top),
      own_seeds,
      found,
      within[row],
    )
    prove is_done(reached, within, row, top) by { next_to_in_parts(reached, row, top) }
    prove every other in 0..within.size {
      if other < row - Int(hooks_upward) or other > last { is_done(reached, within, other, top) }
    } by {
      other_row_stays_done(before, within, row, found, other, top)
    }

    row += if hooks_upward { -1 } else { 1 }
  }
}

// Returns the cells of a row that touch the set's cells in the rows above and below it.
inline fn touched_in(set: [Mask], row: Int, top: TopRow) -> Mask {
  require 0 <= row < set.size

  above = if row > 0 { set[row - 1] } else { 0 }
  below = if row + 1 < set.size { set[row + 1] } else { 0 }
  across(above | below, row, top)
}

// Returns the cells of `row` that touch these cells of the next row up or down.
pub inline fn across(cells: Mask, row: Int, top: TopRow) -> Mask {
  cells | if top.indent(row) == 0 { cells <<% 1 } else { cells >> 1 }
}

// Returns each unbroken run of `within` that has a seed in it.
pub inline fn fill_runs(seeds: Mask, within: Mask) -> Mask {
  claim result & ~within == 0 and seeds & within & ~result == 0 by bits
  claim are_runs(result, within) by bits

  fill_leftward(seeds, within) | fill_rightward(seeds, within)
}

// Adding a seed to its run sends a carry to the run's end, which flips every bit on the way.
inline fn fill_rightward(seeds: Mask, within: Mask) -> Mask {
  (((within +% (seeds & within)) ^ within) | seeds) & within
}

// Carries only go one way, so this doubles its stride instead. Few runs need the last two strides.
inline fn fill_leftward(seeds: Mask, within: Mask) -> Mask {
  var filled = seeds & within, unbroken = within
  for stride in [1, 2, 4, 8] {
    filled |= unbroken & (filled >> stride)
    unbroken &= unbroken >> stride
  }

  if unbroken == 0 { return filled }
  filled |= unbroken & (filled >> 16)
  filled | (unbroken & (unbroken >> 16) & (filled >> 32))
}
