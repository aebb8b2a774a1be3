// The search for the most forgiving aim that makes a match.
//
// Neighboring angles that match the same berries form a window, even if they land in different
// cells, since each of them leaves the same board.
import ./angles { Angles }
import ./board { Board, Color }
import ./cell_set { Mask }
import ./grid { Cell }
import ./ray { Angle }
import ./settle { MatchSize }

pub data Hint {
  angle: Angle,
  // Any aim from `angle - margin` to `angle + margin` leaves the same board.
  margin: Int,
  landing: Cell,
  // This includes the berry that's thrown.
  matched_count: Int,
  dropped_count: Int,
}

// How a landing compares with the window that's open.
type Verdict = no_match | same_match | new_match

// All of its sets are allocated once, however many angles there are.
type Search {
  angles: read Angles,
  occupied: [Mask],
  same_color: List<Mask>,
  group: List<Mask>,
  // The first angle of the window that's open, and the berries on the board that it matches.
  window_start: Int? = none,
  window_group: List<Mask>,
  // Low angles keep coming back to a few cells, so their verdicts are remembered.
  window_landings: List<Mask>,
  misses: List<Mask>,
  remaining: List<Mask>,
  hanging: List<Mask>,
  best: Hint? = none,
}

// `landing_of` gives the cell that each angle lands in, by its index.
pub fn best_hint(
  board: Board,
  color: Color,
  match_size: MatchSize,
  angles: Angles,
  landing_of: fn(Int) -> Cell,
) -> Hint? {
  rows = board.grid.rows
  var search = Search {
    angles,
    occupied: board.occupied,
    same_color: board.with_color(color),
    group: cell_set.empty(rows),
    window_group: cell_set.empty(rows),
    window_landings: cell_set.empty(rows),
    misses: cell_set.empty(rows),
    remaining: cell_set.empty(rows),
    hanging: cell_set.empty(rows),
  }

  var previous: Cell? = none
  for index in 0..angles.size {
    landing = landing_of(index)
    if landing == previous { continue }
    previous = landing

    match search.classify(landing, match_size) {
      :no_match => search.close_window(index - 1, landing_of)
      :same_match => {}
      :new_match => {
        search.close_window(index - 1, landing_of)
        search.open_window(index)
      }
    }
  }

  search.close_window(angles.size - 1, landing_of)
  search.best
}

// For a new match, it leaves the berries in `group`, without the one that's thrown.
fn Search.classify(edit self, landing: Cell, match_size: MatchSize) -> Verdict {
  if landing.row == @occupied.size or cell_set.has(@misses, landing) { return :no_match }
  is_open = @window_start is not none
  if is_open and cell_set.has(@window_landings, landing) { return :same_match }

  landing_bit = cell_set.bit(landing.column)
  if settle.find_group(edit @group, edit @same_color, landing) < match_size {
    @misses[landing.row] |= landing_bit
    return :no_match
  }

  @group[landing.row] &= ~landing_bit
  if not is_open or @group != @window_group { return :new_match }
  @window_landings[landing.row] |= landing_bit
  :same_match
}

fn Search.open_window(edit self, first: Int) {
  @window_start = first
  @window_landings.fill(0)
  swap(edit @group, edit @window_group)
}

fn Search.close_window(edit self, last: Int, landing_of: fn(Int) -> Cell) {
  first = @window_start.take() else return
  (index, margin) = @angles.safest(first, last)

  // Most windows lose on their margin alone, and so need no flood from the branch.
  if @best is some(best) and margin < best.margin { return }
  hint = Hint {
    angle: @angles.at(index),
    margin,
    landing: landing_of(index),
    matched_count: cell_set.count(@window_group) + 1,
    dropped_count: @count_dropped(),
  }

  if @best is some(best) and rank(hint) <= rank(best) { return }
  @best = hint
}

fn Search.count_dropped(edit self) -> Int {
  for row, mask in @occupied { @remaining[row] = mask & ~@window_group[row] }
  settle.find_hanging(edit @hanging, @remaining)
  cell_set.count(@remaining) - cell_set.count(@hanging)
}

// The widest margin wins, then the most berries cleared, and then the straightest throw.
fn rank(hint: Hint) -> (Int, Int, Int) {
  (hint.margin, hint.matched_count + hint.dropped_count, -hint.angle.abs())
}
