// The search for the most forgiving aim that makes a match.
//
// Neighboring angles that match the same berries form a window, even if they land in different
// cells, since each of them leaves the same board. The search accounts for every angle, but flies
// only a few. Shadows rule out most, and the spans that are left are tried from the widest down.
import ./angles { Span }
import ./board { Board, Color }
import ./cell_set { Mask }
import ./flight { Flights }
import ./grid { Cell }
import ./matcher { Matcher, Targets }
import ./ray { Angle }
import ./settle { MatchSize }
import ./shadow { Shadows }
import ./stop { Stop, Turn }

pub data Hint {
  angle: Angle,
  // Any aim from `angle - margin` to `angle + margin` leaves the same board.
  margin: Int,
  landing: Cell,
  // This includes the berry that's thrown.
  matched_count: Int,
  dropped_count: Int,
}

// The index of a window's safest angle, its margin, and one of the cells that the window lands in.
type Window { safest: Int, margin: Int, cell: Cell }

type Search { flights: read Flights, cluster: [Mask], matcher: Matcher, best: Window? = none }

pub fn best_hint(
  flights: Flights,
  shadows: Shadows,
  board: Board,
  color: Color,
  match_size: MatchSize,
) -> Hint? {
  targets = Targets(board, color, match_size)
  var spans = shadows.spans_toward(targets.cells, board.occupied, flights.angles)
  if spans.is_empty() { return none }

  var search = Search { flights, cluster: board.cluster(), matcher: Matcher(board, targets) }
  while spans.find_max_by(span => span.last - span.first) is some(widest) {
    span = spans.swap_remove(widest)
    done = search.probe(span)
    spans.push(Span { first: span.first, last: done.first - 1 })
    spans.push(Span { first: done.last + 1, last: span.last })
    spans.retain(other => search.has_room_for_best(other))
  }

  search.hint_for(try search.best)
}

// Flies the span's middle angle, and returns those around it that need no more thought. No window
// that could be the best runs past either end of the span.
fn Search.probe(edit self, span: Span) -> Span {
  middle = Stop(@flights, (span.first + span.last) >> 1, @cluster)
  if not @matcher.select(middle.cell) {
    // What's left at each end can go untried, if it's too narrow to hold the best window.
    width = 2 * (@best?.margin else 0)
    angles = @flights.angles
    return Span {
      first: @walk(middle, -1, angles.nearest(angles.first_aim(span.first) + width)),
      last: @walk(middle, 1, angles.nearest(angles.last_aim(span.last) - width)),
    }
  }

  first = @walk(middle, -1, span.first)
  if not @has_room_for_best(Span { ..span, first }) { return Span { ..span, first } }
  last = @walk(middle, 1, span.last)
  (safest, margin) = @flights.angles.safest(first, last)
  @offer(Window { safest, margin, cell: middle.cell })
  Span { first, last }
}

// Turns the aim from arc to arc, until it reaches the limit or no longer matches what the selected
// landing does. Returns the last angle that did.
fn Search.walk(edit self, start: Stop, turn: Turn, limit: Int) -> Int {
  // Every angle up to `inner` is alike. `outer` has been flown, but not those on the way to it.
  var inner = start, outer: Stop? = none
  while (limit - inner.index) * turn > 0 {
    next = Stop(@flights, inner.next_to_try(@flights, turn, outer, limit), @cluster)
    if @joins(inner, next) {
      inner = next
      if outer is some(beyond) and @joins(inner, beyond) { (inner, outer) = (beyond, none) }
    } else {
      outer = next
    }

    if outer?.index == inner.index + turn { break }
  }

  inner.index
}

// Says whether every angle from `inner` to `outer` is sure to be alike.
inline fn Search.joins(edit self, inner: Stop, outer: Stop) -> Bool {
  inner.meets(outer) and @matcher.is_alike(outer.cell)
}

inline fn Search.has_room_for_best(self, span: Span) -> Bool {
  span.first <= span.last
    and @flights.angles.last_aim(span.last) - @flights.angles.first_aim(span.first)
      >= 2 * (@best?.margin else 0)
}

// Most windows win or lose on their margin alone, and so need no flood from the branch.
fn Search.offer(edit self, window: Window) {
  if @best is some(best) {
    if window.margin < best.margin { return }
    if window.margin == best.margin and rank(@hint_for(window)) < rank(@hint_for(best)) { return }
  }

  @best = window
}

fn Search.hint_for(edit self, window: Window) -> Hint {
  _ = @matcher.select(window.cell)
  Hint {
    angle: @flights.angles.at(window.safest),
    margin: window.margin,
    landing: @flights.landing(window.safest, @cluster),
    matched_count: @matcher.matched_count(),
    dropped_count: @matcher.dropped_count(),
  }
}

// The widest margin wins, then the most berries cleared, the straightest throw, and the left one.
fn rank(hint: Hint) -> (Int, Int, Int, Int) {
  (hint.margin, hint.matched_count + hint.dropped_count, -hint.angle.abs(), -hint.angle)
}
