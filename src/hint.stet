// The search for the most forgiving aim that makes a match.
//
// Neighboring angles that match the same berries form a window, even if they land in different
// cells, since each of them leaves the same board.
import ./angles { Angles }
import ./board { Board, Color }
import ./cell_set { Mask }
import ./grid { Cell }
import ./ray { Angle }
import ./settle { MatchSize }

pub data Hint {
  angle: Angle,
  // Any aim from `angle - margin` to `angle + margin` leaves the same board.
  margin: Int,
  landing: Cell,
  // This includes the berry that's thrown.
  matched_count: Int,
  dropped_count: Int,
}

// How a landing compares with the window that's open.
type Verdict = no_match | same_match | new_match

// All of its sets are allocated once, however many angles there are.
internal type Search {
  angles: read Angles,
  match_size: MatchSize,
  occupied: [Mask],
  same_color: List<Mask>,
  group: List<Mask>,
  // The first angle of the window that's open, and the berries on the board that it matches.
  window_start: Int? = none,
  window_group: List<Mask>,
  // Low angles keep coming back to a few cells, so their verdicts are remembered.
  window_landings: List<Mask>,
  misses: List<Mask>,
  remaining: List<Mask>,
  hanging: List<Mask>,
  best: Choice? = none,
}

// A window's safest angle, and what a throw there does.
type Choice { index: Int, margin: Int, matched_count: Int, dropped_count: Int }

internal fn Search.new(
  board: Board,
  color: Color,
  match_size: MatchSize,
  angles: Angles,
) -> Search {
  rows = board.grid.rows
  Search {
    angles,
    match_size,
    occupied: board.occupied,
    same_color: board.with_color(color),
    group: cell_set.empty(rows),
    window_group: cell_set.empty(rows),
    window_landings: cell_set.empty(rows),
    misses: cell_set.empty(rows),
    remaining: cell_set.empty(rows),
    hanging: cell_set.empty(rows),
  }
}

// Takes in the next angle's landing. Angles that would change nothing may be left out.
internal fn Search.visit(edit self, index: Int, landing: Cell) {
  match @classify(landing) {
    :no_match => @close_window(index - 1)
    :same_match => {}
    :new_match => {
      @close_window(index - 1)
      @open_window(index)
    }
  }
}

internal fn Search.is_unchanged_by(edit self, landing: Cell) -> Bool {
  @classify(landing) == if @window_start is none { :no_match } else { :same_match }
}

// Returns the angle that the open window, or else one that starts at `next`, has to reach if it's
// to be as wide as the best.
internal fn Search.must_reach(self, next: Int) -> Int {
  best = @best else return next
  @angles.nearest(@angles.first_aim(@window_start else next) + 2 * best.margin)
}

// Says whether these angles are too few to hold the best window, when none is open.
internal fn Search.is_hopeless(self, first: Int, last: Int) -> Bool {
  @window_start is none and @must_reach(first) > last
}

// `landing_of` gives the cell that an angle lands in, by its index.
internal fn Search.finish(self, landing_of: fn(Int) -> Cell) -> Hint? {
  Choice { index, margin, matched_count, dropped_count } = try @best
  Hint {
    angle: @angles.at(index),
    margin,
    landing: landing_of(index),
    matched_count,
    dropped_count,
  }
}

// For a new match, it leaves the berries in `group`, without the one that's thrown.
fn Search.classify(edit self, landing: Cell) -> Verdict {
  if landing.row == @occupied.size or cell_set.has(@misses, landing) { return :no_match }
  is_open = @window_start is not none
  if is_open and cell_set.has(@window_landings, landing) { return :same_match }

  landing_bit = cell_set.bit(landing.column)
  if settle.find_group(edit @group, edit @same_color, landing) < @match_size {
    @misses[landing.row] |= landing_bit
    return :no_match
  }

  @group[landing.row] &= ~landing_bit
  if not is_open or @group != @window_group { return :new_match }
  @window_landings[landing.row] |= landing_bit
  :same_match
}

fn Search.open_window(edit self, first: Int) {
  @window_start = first
  @window_landings.fill(0)
  swap(edit @group, edit @window_group)
}

internal fn Search.close_window(edit self, last: Int) {
  first = @window_start.take() else return
  (index, margin) = @angles.safest(first, last)

  // Most windows lose on their margin alone, and so need no flood from the branch.
  if @best is some(best) and margin < best.margin { return }
  choice = Choice {
    index,
    margin,
    matched_count: cell_set.count(@window_group) + 1,
    dropped_count: @count_dropped(),
  }

  if @best is some(best) and @rank(choice) <= @rank(best) { return }
  @best = choice
}

fn Search.count_dropped(edit self) -> Int {
  for row, mask in @occupied { @remaining[row] = mask & ~@window_group[row] }
  settle.find_hanging(edit @hanging, @remaining)
  cell_set.count(@remaining) - cell_set.count(@hanging)
}

// The widest margin wins, then the most berries cleared, the straightest throw, and the left one.
fn Search.rank(self, choice: Choice) -> (Int, Int, Int, Int) {
  angle = @angles.at(choice.index)
  (choice.margin, choice.matched_count + choice.dropped_count, -angle.abs(), -angle)
}
