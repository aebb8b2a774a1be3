// The search for the most forgiving allowed angle that makes a match.
//
// Neighboring angles that match the same berries form a window, even if they land in different
// cells, since each of them leaves the same board. The search accounts for every angle, but flies
// only a few. Shadows rule out most, and the spans that are left are tried from the widest down.

pub module

import ./angles { Angles, Index, Span }
import ./board { Board, Color }
import ./cell_set { Mask }
import ./flight { Flights, bad_landing }
import ./grid { Cell, TopRow }
import ./matcher { Matcher, Targets }
import ./ray { Angle }
import ./settle { MatchSize }
import ./shadow { Shadows }
import ./stop { Estimate, Stop, Turn }

// A tall board can have thousands of spans, and comparing them all each time would be quadratic.
const spans_compared = 64

pub data Hint {
  angle: Angle,
  // Any aim from `angle - margin` to `angle + margin` leaves the same board.
  margin: Int,
  landing: Cell,
  // This includes the berry that's thrown.
  matched_count: Int,
  dropped_count: Int,
}

type Window {
  // The angle that an aim can stray furthest from and stay in the window, and how far that is.
  safest: Index,
  margin: Index,
  // One of the cells that the window lands in.
  cell: Cell,
  // Most windows win or lose on their margin alone, so these are only counted when they're needed.
  counts: Counts? = none,
}

// Its angle is one of the flights', and its cell is one that a grid could have.
spec fn Window.is_in_range(self, flights: Flights) -> Bool {
  @safest < flights.angles.size and @cell.is_in_range()
}

type Counts { matched: Int, dropped: Int }
  // They can be added without overflowing.
  claim @matched.abs() <= 1 << 40 and @dropped.abs() <= 1 << 40

// A span that's still to be tried, and how far apart its outermost aims are.
type Untried { span: Span, width: Int }

spec fn angles_in(untried: [Untried]) -> Int { untried.sum(waiting => waiting.span.size()) }

type Search {
  flights: read Flights,
  cluster: [Mask],
  top: TopRow,
  matcher: Matcher,
  // No window that could be the best runs past an end of one of these.
  untried: List<Untried> = [],
  best: Window? = none,
}
  // Every program that adds the package has to prove these claims, even if it asks for no hint. So
  // they can't mention `Flights.landing`, whose claims are only proved in a program that calls it.
  claim @flights.can_hold(@cluster, @top)
  claim every waiting in @untried {
    waiting.span.is_within(@flights.angles.size)
      and waiting.width == width_of(@flights.angles, waiting.span)
  }
  claim if @best is some(window) { window.is_in_range(@flights) }

// A window needs at least this margin to be the best.
inline fn Search.best_margin(self) -> Index { @best?.margin else 0 }

// The hint has this flight's angle, and its landing.
spec fn is_aimed_at(
  hint: Hint,
  index: Index,
  flights: Flights,
  cluster: [Mask],
  top: TopRow,
) -> Bool {
  index < flights.angles.size
    and flights.can_hold(cluster, top)
    and hint.angle == flights.angles.at(index)
    and hint.landing == flights.landing(index, cluster, top)
}

internal simd fn best_hint(
  flights: Flights,
  shadows: Shadows,
  board: Board,
  color: Color,
  match_size: MatchSize,
) -> Hint? {
  proved require flights.grid() == board.grid and shadows.grid == board.grid
  proved require shadows.angle_count == flights.angles.size
  claim if result is some(hint) {
    any index in 0..flights.angles.size {
      is_aimed_at(hint, index, flights, board.cluster(), board.top_row)
    }
  }

  targets = Targets(board, color, match_size)
  spans = shadows.spans_toward(targets.cells, board.occupied, board.top_row)
  if spans.is_empty() { return none }

  var search = Search {
    flights,
    cluster: board.cluster(),
    top: board.top_row,
    matcher: Matcher(board, targets),
  }

  search.untried.reserve(spans.size + 4)
  for span in spans { search.add(span) }

  // Each probe settles at least one angle. They're counted so that a program that adds the package
  // can tell that this ends, which it can't from a `decreases` on the spans.
  most_probes = search.untried.sum(waiting => waiting.span.last - waiting.span.first + 1)
  for probes in 0..most_probes {
    invariant angles_in(search.untried) <= most_probes - probes

    span = search.take_widest() else break
    done = search.probe(span)
    if done.first > span.first { search.add(Span { ..span, last: done.first - 1 }) }
    if done.last < span.last { search.add(Span { ..span, first: done.last + 1 }) }
  }

  // The count never cuts the search short.
  prove search.untried.is_empty()
  best = try search.best
  counts = search.counts_for(best)
  Hint {
    angle: flights.angles.at(best.safest),
    margin: best.margin,
    landing: flights.landing(best.safest, board.cluster(), board.top_row),
    matched_count: counts.matched,
    dropped_count: counts.dropped,
  }
}

inline fn Search.add(edit self, span: Span) {
  proved require span.is_within(@flights.angles.size)
  claim angles_in(@untried) <= angles_in(old @untried) + span.size()

  // It leaves out only a span that's too narrow.
  spec added = Untried { span, width: width_of((old @flights).angles, span) }
  claim @untried == old @untried + [added]
    or @untried == old @untried and added.width < 2 * @best_margin()

  width = width_of(@flights.angles, span)
  if width >= 2 * @best_margin() { @untried.push(Untried { span, width }) }
}

// Takes the widest of the newest spans. Returns none once no span could hold the best window.
inline fn Search.take_widest(edit self) -> Span? {
  claim if result is some(span) { span.is_within(@flights.angles.size) }
  claim if result is some(span) { angles_in(@untried) + span.size() <= angles_in(old @untried) }

  // It gives up only on spans that are too narrow.
  claim result is not none or @untried.is_empty()
  claim every waiting in old @untried {
    waiting.width < 2 * @best_margin() or result == waiting.span or @untried.has(waiting)
  }

  while not @untried.is_empty() {
    invariant angles_in(@untried) <= angles_in(old @untried)

    start = max(@untried.size - spans_compared, 0)
    index = try @untried[start..].find_max_by(untried => untried.width)
    widest = @untried.swap_remove(start + index)
    if widest.width >= 2 * @best_margin() { return widest.span }
    spec rest = @untried
    @untried.truncate(start)
    prove angles_in(rest) == angles_in(rest[..start]) + angles_in(rest[start..])
  }

  none
}

inline fn width_of(angles: Angles, span: Span) -> Int {
  require span.first < angles.size and span.last < angles.size
  claim never panics

  angles.last_aim(span.last) - angles.first_aim(span.first)
}

// This is why a span is too narrow if its width is less than twice the best margin.
internal proof fn margin_fits_twice_in_span(
  angles: Angles,
  span: Span,
  window: Span,
  index: Index,
) {
  require span.first <= window.first <= index <= window.last <= span.last < angles.size
  claim 2 * angles.margin_of(index, window.first, window.last) <= width_of(angles, span)
}

// Flies the span's middle angle, and returns those around it that need no more thought.
inline fn Search.probe(edit self, span: Span) -> Span {
  proved require span.is_within(@flights.angles.size)
  claim identical(@untried, old @untried)
  claim result.first <= (span.first + span.last) >> 1 <= result.last

  middle = Stop(@flights, (span.first + span.last) >> 1, @cluster, @top)
  if not @matcher.select(middle.cell) {
    // What's left at each end can go untried, if it's too narrow to hold the best window.
    angles = @flights.angles
    return Span {
      first: @walk(middle, -1, angles.nearest(angles.first_aim(span.first) + 2 * @best_margin())),
      last: @walk(middle, 1, angles.nearest(angles.last_aim(span.last) - 2 * @best_margin())),
    }
  }

  first = @walk(middle, -1, span.first)
  if width_of(@flights.angles, Span { ..span, first }) < 2 * @best_margin() {
    return Span { ..span, first }
  }

  last = @walk(middle, 1, span.last)
  (safest, margin) = @flights.angles.safest(first, last)
  @offer(Window { safest, margin, cell: middle.cell })
  Span { first, last }
}

// Turns the aim from arc to arc, until it reaches the limit or no longer matches what the selected
// landing does. Returns the last angle that did. The estimates only choose which flights to try, so
// a poor one costs time but can't change the answer.
simd fn Search.walk(edit self, start: Stop, turn: Turn, limit: Index) -> Index {
  proved require start.index < @flights.angles.size and limit < @flights.angles.size
  claim never panics except [bad_landing, Stop.new]
  claim is_on_the_way(result, start.index, turn, limit)

  // Every angle from `start` to this stop is known to match alike.
  var known = start
  while (limit - known.index) * turn > 0 {
    decreases (limit - known.index).abs()

    // Estimate the last angle on this arc, and fly the one after it.
    arc_end = known.arc_end(@flights, turn)
    estimate = known.last_before(@flights, turn, arc_end)
    steps = ((estimate - known.index) * turn + 1).clamp(1, (limit - known.index) * turn)
    ahead = Stop(@flights, known.index + turn * steps, @cluster, @top)

    // If the estimate was exact and the next arc doesn't match alike, no more flights are needed.
    if known.ends_at(@flights, turn, arc_end, ahead) and not @matcher.is_alike(ahead.cell) {
      return ahead.index - turn
    }

    match @cross_gap(known, ahead, turn, estimate) {
      :reached(stop) => known = stop
      :ended(last) => return last
    }
  }

  known.index
}

// How far the angles match alike: at least up to a stop, or up to this angle and no further.
type Crossing = reached(Stop) | ended(Index)

// Flies angles between `start` and `end` to narrow the gap, until nothing can hide in it. A stop
// that it reaches is past `start`, but may be short of `end`.
inline fn Search.cross_gap(
  edit self,
  start: Stop,
  end: Stop,
  turn: Turn,
  first_estimate: Estimate,
) -> Crossing {
  proved require start.index < @flights.angles.size and end.index < @flights.angles.size
  proved require (end.index - start.index) * turn > 0
  claim never panics except [bad_landing, Stop.new]

  // The angles up to `known` match alike, and those between it and `ahead` are the gap.
  var known = start, ahead = end, estimate = first_estimate
  while not known.meets(ahead) or not @matcher.is_alike(ahead.cell) {
    invariant if turn > 0 {
      start.index <= known.index < ahead.index <= end.index
    } else {
      end.index <= ahead.index < known.index <= start.index
    }

    decreases (ahead.index - known.index).abs()

    gap = (ahead.index - known.index) * turn
    if gap == 1 { return :ended(known.index) }

    // A nearer berry may cut the arc short, and then the landing changes at that berry's edge.
    if known.index != estimate and ahead.hides(known) {
      estimate = ahead.last_before(@flights, turn, ahead.near_edge(@flights, turn))
    }

    // Fly as near to the estimate as the gap allows, or halve the gap if the estimate is well off.
    to_estimate = (estimate - known.index) * turn
    steps = if -1 <= to_estimate <= gap { to_estimate.clamp(1, gap - 1) } else { gap >> 1 }
    next = Stop(@flights, known.index + turn * steps, @cluster, @top)
    if known.meets(next) and @matcher.is_alike(next.cell) { known = next } else { ahead = next }
  }

  :reached(ahead)
}

// The index is from `start` to `limit`, or is `start` if the limit is behind it.
spec fn is_on_the_way(index: Int, start: Int, turn: Turn, limit: Int) -> Bool {
  if turn > 0 { start <= index <= max(start, limit) } else { min(start, limit) <= index <= start }
}

fn Search.offer(edit self, window: Window) {
  proved require window.is_in_range(@flights)

  if window.margin < @best_margin() { return }
  if @best is some(best) and window.margin == best.margin {
    (held, offered) = (@counts_for(best), @counts_for(window))
    angles = @flights.angles
    @best = if rank(offered, angles.at(window.safest)) > rank(held, angles.at(best.safest)) {
      Window { ..window, counts: offered }
    } else {
      Window { ..best, counts: held }
    }
  } else {
    @best = window
  }
}

fn Search.counts_for(edit self, window: Window) -> Counts {
  proved require window.cell.is_in_range()

  if window.counts is some(known) { return known }
  _ = @matcher.select(window.cell)
  Counts { matched: @matcher.matched_count(), dropped: @matcher.dropped_count() }
}

// Of equal margins, the most berries cleared wins, then the straightest throw, and the left one.
fn rank(counts: Counts, angle: Angle) -> (Int, Int, Int) {
  (counts.matched + counts.dropped, -angle.abs(), -angle)
}
