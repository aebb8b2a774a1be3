// What a berry of one color would match in each cell, without changing the board.
import ./board { Board, Color }
import ./cell_set { Mask }
import ./flood { across }
import ./grid { Cell }
import ./settle { MatchSize }

// Its sets stop one row below the lowest berry, since nothing lands any lower.
pub type Targets {
  // The empty cells where the berry may match. If a match takes more than three, some of them
  // don't.
  pub readonly cells: List<Mask>,
  same_color: List<Mask>,
  match_size: MatchSize,
}

// To make three, a berry has to touch two of its color, or one that has a partner.
pub inline fn Targets.new(board: Board, color: Color, match_size: MatchSize) -> Targets {
  same_color = board.with_color(color)
  needs_no_partner = if match_size == 2 { u64.max_value() } else { 0 }
  var cells = cell_set.empty(same_color.size), above: Mask = 0, paired_above: Mask = 0
  for row, here in same_color {
    below = same_color.get(row + 1) else 0
    paired = here & (beside(here) | across(above | below, row) | needs_no_partner)
    cells[row] = (beside(paired) | across(paired_above, row) | next_to_two(above, here, below, row))
      & ~board.occupied[row]
    if row > 0 {
      cells[row - 1] |= across(paired, row - 1) & ~board.occupied[row - 1]
    }

    (above, paired_above) = (here, paired)
  }

  Targets { cells, same_color, match_size }
}

inline fn beside(cells: Mask) -> Mask { (cells <<% 1) | (cells >> 1) }

inline fn next_to_two(above: Mask, here: Mask, below: Mask, row: Int) -> Mask {
  either = above | below
  shifted = if row & 1 == 0 { either <<% 1 } else { either >> 1 }
  across(above & below, row)
    | (either & shifted)
    | ((here <<% 1) & (here >> 1))
    | (beside(here) & (either | shifted))
}

// Compares landings with the one that's selected. Its groups leave out the berry that's thrown.
pub type Matcher {
  occupied: [Mask],
  targets: Targets,
  is_match: Bool = false,
  group: List<Mask>,
  // Low angles keep coming back to a few cells, so those that match `group` are remembered.
  alike: List<Mask>,
  scratch: List<Mask>,
}

pub fn Matcher.new(board: Board, take targets: Targets) -> Matcher {
  rows = targets.cells.size
  Matcher {
    occupied: board.occupied[..rows],
    targets,
    group: cell_set.empty(rows),
    alike: cell_set.empty(rows),
    scratch: cell_set.empty(rows),
  }
}

// Returns whether this landing makes a match.
pub fn Matcher.select(edit self, landing: Cell) -> Bool {
  @is_match = cell_set.has(@alike, landing)
  if not @is_match and @try_landing(landing) {
    @is_match = true
    swap(edit @group, edit @scratch)
    @alike.fill(0)
    @alike[landing.row] = cell_set.bit(landing.column)
  }

  @is_match
}

// Says whether a landing matches the same berries as the selected one, which may be none.
pub inline fn Matcher.is_alike(edit self, landing: Cell) -> Bool {
  if cell_set.has(@alike, landing) { return @is_match }
  if not @try_landing(landing) { return not @is_match }
  if @scratch != @group { return false }
  @alike[landing.row] |= cell_set.bit(landing.column)
  @is_match
}

// This includes the berry that's thrown.
pub fn Matcher.matched_count(self) -> Int { cell_set.count(@group) + 1 }

pub fn Matcher.dropped_count(edit self) -> Int {
  remaining = List.filled_by(@occupied.size, row => @occupied[row] & ~@group[row])
  settle.find_hanging(edit @scratch, remaining)
  cell_set.count(remaining) - cell_set.count(@scratch)
}

// Returns whether a landing makes a match, and if so leaves the group in `scratch`.
inline fn Matcher.try_landing(edit self, landing: Cell) -> Bool {
  if not cell_set.has(@targets.cells, landing) { return false }
  size = settle.find_group(edit @scratch, edit @targets.same_color, landing)
  @scratch[landing.row] &= ~cell_set.bit(landing.column)
  if size < @targets.match_size { @targets.cells[landing.row] &= ~cell_set.bit(landing.column) }
  size >= @targets.match_size
}
