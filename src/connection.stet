// What it means for cells to be connected. These definitions are only for claims.
import ./cell_set { Mask, contains }
import ./grid { Cell, Side, TopRow, neighbor }

// The cells of a row that are next to one of the set's cells.
pub spec fn next_to(set: [Mask], row: Int, top: TopRow) -> Mask {
  surround(
    set.get(row - 1) else 0,
    set.get(row) else 0,
    set.get(row + 1) else 0,
    top.indent(row) == 0,
  )
}

pub spec fn surround(above: Mask, same: Mask, below: Mask, is_long: Bool) -> Mask {
  claim every column in 0..64 {
    has_bit(result, column)
      == (has_bit(same, column - 1)
        or has_bit(same, column + 1)
        or has_bit(above | below, column)
        or has_bit(above | below, if is_long { column - 1 } else { column + 1 }))
  } by bits

  near = above | below
  (same <<% 1) | (same >> 1) | near | if is_long { near <<% 1 } else { near >> 1 }
}

pub spec fn is_subset(some_cells: [Mask], set: [Mask]) -> Bool {
  some_cells.size == set.size and every row in 0..set.size { some_cells[row] & ~set[row] == 0 }
}

// None of the set's other cells is next to the island.
pub spec fn is_island(island: [Mask], set: [Mask], top: TopRow) -> Bool {
  island.size == set.size
    and every row in 0..set.size { next_to(island, row, top) & set[row] & ~island[row] == 0 }
}

// There's no gap that separates some of the set from the seeds.
pub spec fn is_connected(set: [Mask], seed_row: Int, seeds: Mask, top: TopRow) -> Bool {
  0 <= seed_row < set.size and every island: List<Mask> {
    if is_island(island, set, top) and seeds & set[seed_row] & ~island[seed_row] == 0 {
      is_subset(set, island)
    }
  }
}

// Every cell in the top row touches the branch.
pub spec fn hangs_from_branch(set: [Mask], top: TopRow) -> Bool {
  is_connected(set, 0, u64.max_value(), top)
}

// The island has each of the set's cells that touches this one.
pub spec fn has_neighbors(island: [Mask], set: [Mask], cell: Cell, top: TopRow) -> Bool {
  every side: Side {
    if contains(set, neighbor(cell, side, top)) { contains(island, neighbor(cell, side, top)) }
  }
}

// This ties the shifts in `next_to` to the grid's own neighbors.
pub proof fn next_to_means_neighbors(set: [Mask], cell: Cell, top: TopRow) {
  require cell.is_in_range()
  claim has_bit(next_to(set, cell.row, top), cell.column)
    == Side.all.any(side => contains(set, neighbor(cell, side, top)))
}

pub proof fn island_has_neighbors(island: [Mask], set: [Mask], cell: Cell, top: TopRow) {
  require is_island(island, set, top), contains(island, cell), set.size <= 1 << 48
  claim has_neighbors(island, set, cell, top)

  prove every side: Side {
    if contains(set, neighbor(cell, side, top)) {
      has_bit(next_to(island, neighbor(cell, side, top).row, top), neighbor(cell, side, top).column)
    }
  } by {
    neighbor_is_next_to(island, cell, side, top)
  }
}

proof fn neighbor_is_next_to(set: [Mask], cell: Cell, side: Side, top: TopRow) {
  require contains(set, cell), set.size <= 1 << 48

  spec other = neighbor(cell, side, top)
  claim if 0 <= other.column < 64 { has_bit(next_to(set, other.row, top), other.column) } by {
    prove (top.indent(other.row) == top.indent(cell.row)) == (other.row == cell.row)
  }
}

pub proof fn outside_island_has_no_neighbors(island: [Mask], set: [Mask], cell: Cell, top: TopRow) {
  require is_island(island, set, top),
    contains(set, cell),
    not contains(island, cell),
    set.size <= 1 << 48
  claim every side: Side { not contains(island, neighbor(cell, side, top)) } by {
    prove not has_bit(next_to(island, cell.row, top), cell.column)
  }
}

// This checks the definitions from the player's side: nothing hangs below an empty row.
pub proof fn nothing_hangs_below_a_gap(set: List<Mask>, gap: Int, row: Int, top: TopRow) {
  require hangs_from_branch(set, top), 0 <= gap < row < set.size, set[gap] == 0
  claim set[row] == 0

  spec upper =
    range_list(0, set.size).map(other => if other < gap { set.get(other) else 0 } else { u64(0) })
  prove is_island(upper, set, top)
  prove is_subset(set, upper)
}
