// How berries leave the board. A thrown berry's group may match, and after a throw or a push,
// whatever doesn't hang from the branch drops.

pub module

import ./board { Berry, Board }
import ./cell_set { Mask, contains }
import ./connection { hangs_from_branch, is_connected, is_island, is_subset }
import ./flood { flood }
import ./grid { Cell, Side, TopRow, neighbor }
import ./play_rules { is_cut_off, is_group, is_matched }

// How many berries of one color make a match, counting the one that's thrown.
pub type MatchSize = Int where it >= 2

// The matches are in reading order, and the drops are as `drop_loose` lists them.
internal data Removal { matched: List<Berry>, dropped: List<Berry> }

// Puts a thrown berry on the board, and removes what it matches and what then drops.
internal fn settle(edit board: Board, thrown: Berry, match_size: MatchSize) -> Removal {
  require board.has(thrown.cell) and board.get(thrown.cell) is none
  proved require thrown.cell.row <= board.cluster().size
  claim board.top_row == (old board).top_row
  claim every berry in result.matched { berry.cell.is_in_range() }
  claim cell_set.gains_only((old board).occupied, board.occupied, thrown.cell)
  claim hangs_from_branch(board.occupied, board.top_row)
  claim (old board).berry_count() + 1
    == board.berry_count() + result.matched.size + result.dropped.size

  // These three are explained on `Launcher.throw`.
  claim any group: List<Mask> {
    is_group(group, old board, thrown) and every berry: Berry {
      result.matched.has(berry) == is_matched(berry, group, thrown, match_size)
    }
  }

  claim every berry: Berry {
    Int((old board).holds(berry) or berry == thrown)
      == Int(board.holds(berry)) + Int(result.matched.has(berry)) + Int(result.dropped.has(berry))
  }

  claim every berry in result.dropped { is_cut_off(berry.cell, board) }

  var same_color = board.with_color(thrown.color), group = copy same_color
  is_match = find_group(edit group, edit same_color, thrown.cell, board.top_row) >= match_size
  prove is_group(group, board, thrown)
  board.set(thrown.cell, thrown.color)
  matched = if is_match { board.remove_all(group) } else { [] }
  prove every berry: Berry {
    matched.has(berry) == is_matched(berry, group, thrown, match_size)
  }

  spec unmatched = board.occupied
  dropped = drop_loose(edit board)
  proof removal_gains_nothing((old board).occupied, unmatched, board.occupied, thrown.cell)
  Removal { matched, dropped }
}

// Sets `group` to the landing cell and the cells of `same_color` that it joins, and returns its
// size. `same_color` mustn't have the landing cell, and is left as it was.
internal fn find_group(
  edit group: [Mask],
  edit same_color: [Mask],
  landing: Cell,
  top: TopRow,
) -> Int {
  proved require landing.is_in_range() and landing.row < same_color.size == group.size
  claim result == cell_set.count(group)
  claim contains(group, landing)
    and is_connected(group, landing.row, cell_set.bit(landing.column), top)
  claim every cell: Cell {
    if contains(group, cell) { cell == landing or contains(old same_color, cell) }
  }

  claim every cell: Cell {
    if contains(group, cell) {
      every side: Side {
        if contains(old same_color, neighbor(cell, side, top)) {
          contains(group, neighbor(cell, side, top))
        }
      }
    }
  }

  seed = cell_set.bit(landing.column)
  same_color[landing.row] |= seed
  flood(edit group, same_color, landing.row, seed, top)

  prove every cell: Cell {
    if contains(group, cell) { connection.has_neighbors(group, same_color, cell, top) }
  } by {
    connection.island_has_neighbors(group, same_color, cell, top)
  }

  same_color[landing.row] &= ~seed
  cell_set.count(group)
}

// Sets `hanging` to the occupied cells that are connected to the branch.
internal fn find_hanging(edit hanging: [Mask], occupied: [Mask], top: TopRow) {
  proved require hanging.size == occupied.size > 0

  flood(edit hanging, occupied, 0, u64.max_value(), top)
}

// Removes the berries that don't hang from the branch, and returns them from the lowest row up,
// with each row from left to right.
internal fn drop_loose(edit board: Board) -> List<Berry> {
  claim hangs_from_branch(board.occupied, board.top_row)
  claim is_subset(board.occupied, (old board).occupied)
  claim board.berry_count() + result.size == (old board).berry_count()

  // Nothing drops that touches the branch, or a berry that stays.
  claim board.occupied[0] == (old board).occupied[0]
  claim is_island(board.occupied, (old board).occupied, board.top_row)
  claim every berry in result { is_cut_off(berry.cell, board) }
  claim every berry: Berry {
    Int((old board).holds(berry)) == Int(board.holds(berry)) + Int(result.has(berry))
  }

  var hanging = cell_set.empty(board.grid.rows)
  find_hanging(edit hanging, board.occupied, board.top_row)
  if hanging == board.occupied { return [] }
  var dropped = board.remove_all(hanging.map(mask => ~mask))

  // Unlike negating a row, flipping its bits can't overflow.
  dropped.sort_by_int(berry => ~berry.cell.row)
  prove board.occupied == hanging
  prove every berry in dropped { is_cut_off(berry.cell, board) } by {
    prove contains((old board).occupied, berry.cell) and not contains(hanging, berry.cell)
    connection.outside_island_has_no_neighbors(
      hanging,
      (old board).occupied,
      berry.cell,
      board.top_row,
    )
  }

  dropped
}

// This carries `gains_only` past the drops, which the prover can't do in the middle of `settle`.
proof fn removal_gains_nothing(before: [Mask], during: [Mask], after: [Mask], cell: Cell) {
  require cell_set.gains_only(before, during, cell), is_subset(after, during)
  claim cell_set.gains_only(before, after, cell)
}
