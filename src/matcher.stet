// What a berry of one color would match in each cell, without changing the board.
import ./board { Board, Color }
import ./cell_set { Mask }
import ./flood { across }
import ./grid { Cell, TopRow }
import ./settle { MatchSize }

// Its sets stop one row below the lowest berry, since nothing lands any lower.
pub type Targets {
  // The empty cells where the berry may match. If a match takes more than three, some of them
  // don't.
  pub readonly cells: List<Mask>,
  same_color: List<Mask>,
  match_size: MatchSize,
}
  claim 0 < @cells.size == @same_color.size

// To make three, a berry has to touch two of its color, or one that has a partner.
pub inline fn Targets.new(board: Board, color: Color, match_size: MatchSize) -> Targets {
  claim result.cells.size <= board.grid.rows

  (same_color, top) = (board.with_color(color), board.top_row)
  needs_no_partner = if match_size == 2 { u64.max_value() } else { 0 }
  var cells = cell_set.empty(same_color.size), above: Mask = 0, paired_above: Mask = 0
  for row, here in same_color {
    below = same_color.get(row + 1) else 0
    paired = here & (beside(here) | across(above | below, row, top) | needs_no_partner)
    cells[row] = (beside(paired)
        | across(paired_above, row, top)
        | next_to_two(above, here, below, row, top))
      & ~board.occupied[row]
    if row > 0 {
      cells[row - 1] |= across(paired, row - 1, top) & ~board.occupied[row - 1]
    }

    (above, paired_above) = (here, paired)
  }

  Targets { cells, same_color, match_size }
}

inline fn beside(cells: Mask) -> Mask { (cells <<% 1) | (cells >> 1) }

// Returns the cells of a row that touch at least two berries, given that row's berries and those of
// the rows above and below it.
inline fn next_to_two(above: Mask, here: Mask, below: Mask, row: Int, top: TopRow) -> Mask {
  // In the rows above and below, a cell touches its own column on one side, and the next on the
  // other.
  one_side = above | below
  other_side = if top.indent(row) == 0 { one_side <<% 1 } else { one_side >> 1 }

  // The two are both in other rows, both in this row, or one in each.
  above_and_below_on_a_side = across(above & below, row, top)
  slanting_on_each_side = one_side & other_side
  level_on_each_side = (here <<% 1) & (here >> 1)
  level_and_slanting = beside(here) & (one_side | other_side)
  above_and_below_on_a_side | slanting_on_each_side | level_on_each_side | level_and_slanting
}

// Compares landings with the one that's selected. Its groups leave out the berry that's thrown.
pub type Matcher {
  occupied: [Mask],
  top: TopRow,
  targets: Targets,
  is_match: Bool = false,
  group: List<Mask>,
  // Its berries are known to be connected without the one that's thrown.
  is_in_one_piece: Bool = false,
  // Low angles keep coming back to a few cells, so those that match `group` are remembered.
  alike: List<Mask>,
  scratch: List<Mask>,
}
  claim @occupied.size == @targets.cells.size < 1 << 32
  claim @group.size == @alike.size == @scratch.size == @occupied.size

pub fn Matcher.new(board: Board, take targets: Targets) -> Matcher {
  proved require targets.cells.size <= board.grid.rows

  rows = targets.cells.size
  Matcher {
    occupied: board.occupied[..rows],
    top: board.top_row,
    targets,
    group: cell_set.empty(rows),
    alike: cell_set.empty(rows),
    scratch: cell_set.empty(rows),
  }
}

// Returns whether this landing makes a match.
pub fn Matcher.select(edit self, landing: Cell) -> Bool {
  proved require landing.is_in_range()

  @is_match = cell_set.has(@alike, landing)
  if not @is_match and @try_landing(landing) {
    @is_match = true
    swap(edit @group, edit @scratch)

    // Neighbors that follow one another around the landing touch, so they don't need it as a link.
    @is_in_one_piece = is_unbroken(ring(@group, landing, @top))
    @alike.fill(0)
    @alike[landing.row] = cell_set.bit(landing.column)
  }

  @is_match
}

// Says whether a landing matches the same berries as the selected one, which may be none.
pub inline fn Matcher.is_alike(edit self, landing: Cell) -> Bool {
  proved require landing.is_in_range()

  if cell_set.has(@alike, landing) { return @is_match }
  if not cell_set.has(@targets.cells, landing) { return not @is_match }
  @compare(landing)
}

// The landing's neighbors usually decide this without a flood.
simd fn Matcher.compare(edit self, landing: Cell) -> Bool {
  proved require landing.is_in_range() and landing.row < @occupied.size

  may_be_same = ring(@group, landing, @top) == ring(@targets.same_color, landing, @top)
  if not may_be_same { return not @is_match and not @try_landing(landing) }
  if not @is_in_one_piece {
    if not @try_landing(landing) { return not @is_match }
    if @scratch != @group { return false }
  }

  @alike[landing.row] |= cell_set.bit(landing.column)
  @is_match
}

// This includes the berry that's thrown.
pub fn Matcher.matched_count(self) -> Int { cell_set.count(@group) + 1 }

pub fn Matcher.dropped_count(edit self) -> Int {
  remaining = List.filled_by(@occupied.size, row => @occupied[row] & ~@group[row])
  settle.find_hanging(edit @scratch, remaining, @top)
  cell_set.count(remaining) - cell_set.count(@scratch)
}

// Returns whether a landing makes a match, and if so leaves the group in `scratch`.
inline fn Matcher.try_landing(edit self, landing: Cell) -> Bool {
  proved require landing.is_in_range()

  if not cell_set.has(@targets.cells, landing) { return false }
  size = settle.find_group(edit @scratch, edit @targets.same_color, landing, @top)
  @scratch[landing.row] &= ~cell_set.bit(landing.column)
  if size < @targets.match_size { @targets.cells[landing.row] &= ~cell_set.bit(landing.column) }
  size >= @targets.match_size
}

// Returns a bit for each of a cell's neighbors that's in the set, clockwise from the upper left.
inline fn ring(set: [Mask], cell: Cell, top: TopRow) -> u64 {
  require 0 <= cell.row < set.size, 0 <= cell.column < 64

  left = cell.column - 1 + top.indent(cell.row)
  (above, here, below) = (
    from_column(set.get(cell.row - 1) else 0, left),
    from_column(set[cell.row], cell.column - 1),
    from_column(set.get(cell.row + 1) else 0, left),
  )
  (above & 3) | (here & 4) | ((below & 2) << 2) | ((below & 1) << 4) | ((here & 1) << 5)
}

// Says whether a ring's bits are all in one run, which may wrap around.
inline fn is_unbroken(around: u64) -> Bool {
  // Rotating the six bits by one marks each neighbor that follows another. The rest begin a run.
  following = (around << 1) | (around >> 5)
  (around & ~following).count_ones() <= 1
}

// Shifts a row so that this column, which may be -1, is at bit 0. The later columns follow it.
inline fn from_column(cells: Mask, column: Int) -> Mask {
  if column < 0 { cells <<% 1 } else { cells >> column }
}
