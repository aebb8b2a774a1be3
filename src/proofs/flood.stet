// Why one step of the flood keeps its invariants.
part of flood

spec fn sideways(cells: Mask) -> Mask { (cells <<% 1) | (cells >> 1) }

// The cells are whole runs of `within`.
spec fn are_runs(cells: Mask, within: Mask) -> Bool { sideways(cells) & within & ~cells == 0 }

// This row has nothing new that's next to a cell that's been reached.
spec fn is_done(reached: [Mask], within: [Mask], row: Int, top: TopRow) -> Bool {
  reached.size == within.size
    and 0 <= row < within.size
    and next_to(reached, row, top) & within[row] & ~reached[row] == 0
}

// This isn't a count of cells, but it's never negative, and it falls whenever one is reached.
spec fn unreached(reached: [Mask]) -> Int {
  claim result >= 0

  reached.sum(mask => Int(~mask))
}

proof fn next_to_in_parts(set: [Mask], row: Int, top: TopRow) {
  require 0 <= row < set.size <= 1 << 48
  claim next_to(set, row, top) == sideways(set[row]) | touched_in(set, row, top)
}

proof fn filled_row_is_done(had: Mask, touched: Mask, seeds: Mask, found: Mask, within: Mask) {
  require are_runs(had, within), are_runs(found, within)
  require (touched | seeds) & ~had & within & ~found == 0
  claim are_runs(had | found, within) by bits
  claim (sideways(had | found) | touched) & within & ~(had | found) == 0 by bits
}

proof fn step_reaches_something_new(touched: Mask, had: Mask, within: Mask) {
  spec found = fill_runs(touched & ~had, within)
  claim found == 0 or ~(had | found) < ~had by bits
}

proof fn other_row_stays_done(
  before: [Mask],
  within: [Mask],
  row: Int,
  found: Mask,
  other: Int,
  top: TopRow,
) {
  require 0 <= row < before.size <= 1 << 48, is_done(before, within, other, top), other != row
  require other != row + 1 or found == 0
  require other != row - 1 or across(found, other, top) & within[other] & ~before[other] == 0
  claim is_done(before.with_item_at(row, before[row] | found), within, other, top)

  if other == row - 1 {
    row_above_stays_done(
      before.get(other - 1) else 0,
      before[other],
      before[row],
      found,
      within[other],
      other,
      top,
    )
  }
}

proof fn row_above_stays_done(
  above: Mask,
  same: Mask,
  below: Mask,
  found: Mask,
  within: Mask,
  row: Size,
  top: TopRow,
) {
  require surround(above, same, below, top.indent(row) == 0) & within & ~same == 0
  require across(found, row, top) & within & ~same == 0
  claim surround(above, same, below | found, top.indent(row) == 0) & within & ~same == 0 by bits
}

// A run has no gap, so an island that has its seed has all of it.
proof fn runs_are_connected(seeds: Mask, within: Mask, island: Mask) {
  spec runs = fill_runs(seeds, within)
  claim if (seeds | sideways(island)) & runs & ~island == 0 { runs & ~island == 0 } by bits
}

proof fn growth_touches_island(
  before: [Mask],
  row: Int,
  seeds: Mask,
  found: Mask,
  island: [Mask],
  top: TopRow,
) {
  require 0 <= row < before.size <= 1 << 48, is_subset(before, island)
  require next_to(island, row, top) & (before[row] | found) & ~island[row] == 0
  require seeds & (before[row] | found) & ~island[row] == 0

  spec fresh = (touched_in(before, row, top) | seeds) & ~before[row]
  claim (fresh | sideways(island[row])) & found & ~island[row] == 0

  next_to_in_parts(island, row, top)
  across_keeps_subset(
    before.get(row - 1) else 0,
    before.get(row + 1) else 0,
    island.get(row - 1) else 0,
    island.get(row + 1) else 0,
    row,
    top,
  )
  prove touched_in(before, row, top) & ~touched_in(island, row, top) == 0
}

proof fn across_keeps_subset(
  above: Mask,
  below: Mask,
  more_above: Mask,
  more_below: Mask,
  row: Size,
  top: TopRow,
) {
  require above & ~more_above == 0, below & ~more_below == 0
  claim across(above | below, row, top) & ~across(more_above | more_below, row, top) == 0 by bits
}

proof fn growth_stays_connected(
  before: [Mask],
  row: Int,
  within: Mask,
  seed_row: Int,
  seeds: Mask,
  top: TopRow,
) {
  require 0 <= row < before.size <= 1 << 48, is_connected(before, seed_row, seeds, top)

  spec own_seeds = if row == seed_row { seeds } else { 0 }
  spec fresh = (touched_in(before, row, top) | own_seeds) & ~before[row]
  spec found = fill_runs(fresh, within)
  spec after = before.with_item_at(row, before[row] | found)
  claim is_connected(after, seed_row, seeds, top)

  prove every island: List<Mask> {
    if is_island(island, after, top) and seeds & after[seed_row] & ~island[seed_row] == 0 {
      is_subset(after, island)
    }
  } by {
    prove is_island(island, before, top)
    prove seeds & before[seed_row] & ~island[seed_row] == 0
    growth_touches_island(before, row, own_seeds, found, island, top)
    runs_are_connected(fresh, within, island[row])
  }
}
