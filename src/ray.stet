// The geometry of one throw, whatever is on the board.
//
// A ray that bounces between two walls is a straight line through mirror images of the board, laid
// side by side. So nothing here steps along the ray, and a low throw that bounces thousands of
// times costs no more to trace than a straight one.

pub module

import ./grid { Cell, Grid, Point, Side, TopRow, row_y }

// Lengths that are closer than this count as equal, so that rounding doesn't decide a tie.
internal const tie_tolerance = 1e-9

// Hundredths of a degree from straight up, so 30_00 is 30 degrees to the right, and -30_00 is 30 to
// the left. A level throw would never arrive.
pub type Angle = Int where -90_00 < it < 90_00

// How close two berries' centers have to come for them to stick, in diameters. Below 1, a berry can
// slip through a gap of its own width. A cell's corner is 0.58 from its center, so with less reach
// than that, a berry could fly into a cell that's taken.
pub type Reach = F64 where 0.6 <= it <= 1.0

// No flight is longer than this, even the lowest one on the tallest grid.
internal const longest_flight = 1e14

// Even the longest flight ends before this many. Loops count up to it so that a program that adds
// the package can tell that they end, and the claims on them show that it never cuts one short.
internal const too_many_bounces = 1 << 50

internal type BounceCount = Int where it >= 0

data Direction { sin: F64, cos: F64 }

const directions = List.filled_by(90_00, angle => {
  radians = (F64(angle) / 100.0).to_radians()
  Direction { sin: radians.sin(), cos: radians.cos() }
})

// Even the lowest throw rises.
fn is_upward(sin: F64, cos: F64) -> Bool { 0.0 <= sin <= 1.0 and 1e-4 <= cos <= 1.0 }

const all_are_upward: Bool = directions.all(direction => is_upward(direction.sin, direction.cos))

inline fn direction_of(angle: Angle) -> Direction {
  claim is_upward(result.sin, result.cos)

  prove all_are_upward
  directions[angle.abs()]
}

// Returns how far a flight goes to the right as it rises by one diameter.
internal inline fn slope_of(angle: Angle) -> F32 {
  Direction { sin, cos } = direction_of(angle)
  F32((sin / cos).copysign(F64(angle)))
}

// It's worked out as if it went to the right, and a `sign` of -1 mirrors it. The span is how far
// the berry's center can move from one wall to the other.
internal type Ray {
  pub readonly grid: Grid,
  pub readonly start: Point,
  pub readonly span: F64,
  pub readonly angle: Angle,
  pub readonly sign: F64,
  pub readonly sin: F64,
  pub readonly cos: F64,
}
  claim is_upward(@sin, @cos) and 1.0 <= @span <= 63.0 and 1.0 <= @start.y <= 5e9

// Every throw starts midway between the walls, one diameter below the last row.
internal fn Ray.new(grid: Grid, angle: Angle) -> Ray {
  start = Point { x: F64(grid.columns) / 2.0, y: row_y(grid.rows - 1) + 1.0 }
  Ray {
    grid,
    start,
    span: F64(grid.columns - 1),
    angle: 0,
    sign: 1.0,
    sin: 0.0,
    cos: 1.0,
  }.turned_to(angle)
}

internal inline fn Ray.turned_to(self, angle: Angle) -> Ray {
  Direction { sin, cos } = direction_of(angle)
  Ray { ..self, angle, sign: F64((angle >> 63) | 1), sin, cos }
}

// Returns where the berry's center is once it has flown this far.
internal inline fn Ray.point_at(self, distance: F64) -> Point {
  @point_after(distance, @bounces_at(distance))
}

inline fn Ray.point_after(self, distance: F64, bounces: F64) -> Point {
  Point {
    x: @start.x + @heading(bounces) * (distance * @sin - bounces * @span),
    y: @start.y - distance * @cos,
  }
}

// Returns where the berry's center is at the start, at each bounce and once it has flown this far.
internal inline fn Ray.path(self, distance: F64) -> List<Point> {
  proved require distance <= longest_flight
  claim terminates
  claim result.size >= 2 and identical(result[result.size - 1], @point_at(distance))

  // The bounces are the flight's first, and go on until it ends.
  claim @are_first_bounces(result[1..result.size - 1], distance)
  claim not @meets_wall(result.size - 2, distance)

  // This repeats the loop in `bounce_count`. Counting first would make a preview 4% slower, and if
  // they shared the loop through a closure, a game's own claims couldn't mention a preview.
  var points = List<Point>(), count = 0
  points.reserve(8)
  points.push(@start)
  while @meets_wall(count, distance) and count < too_many_bounces {
    // A game needs this one to use a preview in its own claims, as test/games.sh does.
    invariant 0 <= count <= too_many_bounces
    invariant points.size == count + 1 and @are_first_bounces(points[1..], distance)

    points.push(@bounce(count))
    count += 1
  }

  // This is `point_at`, but sooner. At a wall, that may round up to the next bounce. That's rare,
  // so the processor runs ahead with the count, and doesn't wait for the division that confirms it.
  var end = @point_after(distance, F64(count))
  if @bounces_at(distance).bits() != F64(count).bits() { end = @point_at(distance) }

  points.push(end)
  points
}

// Counts the berry's bounces until it has flown this far. It stops at `most`, so any others cost
// nothing.
internal inline fn Ray.bounce_count(self, distance: F64, most: BounceCount?) -> BounceCount {
  proved require distance <= longest_flight
  claim terminates
  claim result <= too_many_bounces and every index in 0..result { @meets_wall(index, distance) }
  claim if most is some(wanted) { result <= wanted }
  claim most == result or not @meets_wall(result, distance)

  limit = min(most else too_many_bounces, too_many_bounces)
  var count = 0
  while @meets_wall(count, distance) and count < limit { count += 1 }
  count
}

// Returns how far sideways the wall is that the berry meets after this many bounces.
inline fn Ray.wall(self, count: Int) -> F64 { (F64(count) + 0.5) * @span }

inline fn Ray.meets_wall(self, count: Int, distance: F64) -> Bool { @wall(count) < distance * @sin }

// Returns where the berry meets that wall.
internal inline fn Ray.bounce(self, count: Int) -> Point {
  flown = @wall(count) / @sin
  sideways = flown * @sin

  // Rounding puts `sideways` just before the wall or just after it, so either offset is about half
  // a span. This picks the one that `point_at` would, so that both give the same point to the bit.
  before = sideways - F64(count) * @span
  offset = if sideways / @span + 0.5 < F64(count) + 1.0 { before } else { @span - before }
  heading = if count & 1 == 0 { @sign } else { -@sign }
  Point { x: @start.x + heading * offset, y: @start.y - flown * @cos }
}

spec fn Ray.are_first_bounces(self, points: [Point], distance: F64) -> Bool {
  every index in 0..points.size {
    @meets_wall(index, distance) and identical(points[index], @bounce(index))
  }
}

internal inline fn Ray.distance_to_branch(self) -> F64 {
  claim 0.0 <= result <= longest_flight

  (@start.y - 0.5) / @cos
}

// Returns how far the berry flies before it first comes within reach of a cell, if it ever does.
internal fn Ray.distance_to(self, cell: Cell, reach: Reach, top: TopRow) -> F64? {
  center = top.center(cell)
  sideways = @sign * (center.x - @start.x)
  height = @start.y - center.y
  distance = min(
    @distance_to_images(sideways, height, reach),
    @distance_to_images(@span - sideways, height, reach),
  )
  if distance <= @distance_to_branch() { distance } else { none }
}

internal inline fn Ray.bounces_at(self, distance: F64) -> F64 {
  (distance * @sin / @span + 0.5).floor()
}

internal inline fn Ray.height_of(self, row: Int) -> F64 { @start.y - row_y(row) }

// Returns 1 if the berry flies to the right after this many bounces, and -1 if to the left.
inline fn Ray.heading(self, bounces: F64) -> F64 {
  half = 0.5 * bounces
  @sign - 4.0 * @sign * (half - half.floor())
}

// A point has an image after every two spans. Returns how far the ray goes before it comes within
// reach of one, or infinity.
inline fn Ray.distance_to_images(self, sideways: F64, height: F64, reach: F64) -> F64 {
  period = 2.0 * @span
  near_edge = (height * @sin - reach) / @cos
  first = sideways + period * (((near_edge - sideways) / period).floor() + 1.0)
  miss = first * @cos - height * @sin
  if miss >= reach { return F64.infinity() }

  // Rounding can put a grazed image just out of reach. It has to count, or it would hide the next.
  first * @sin + height * @cos - max(reach * reach - miss * miss, 0.0).sqrt()
}

// Returns where a berry sticks if it reaches the branch at this point. A tie goes to the left.
internal inline fn branch_cell(field: Grid, point: Point, top: TopRow) -> Cell {
  // A berry that's against a wall is on the very edge of a short row's outermost cell.
  along = point.x - 0.5 * F64(top.indent(0)) - tie_tolerance
  Cell { row: 0, column: along.to_int_clamped(0, top.columns_in(field, 0) - 1) }
}

// Returns the neighbor of a cell that's nearest to a point. A tie goes to the left.
internal fn nearest_neighbor(field: Grid, cell: Cell, point: Point, top: TopRow) -> Cell {
  require cell.is_in_range()
  claim result == cell or Side.all.any(side => result == grid.neighbor(cell, side, top))

  var nearest = cell, least = F64.infinity()
  for side in Side.all {
    other = grid.neighbor(cell, side, top)
    gap = point.squared_distance(top.center(other))
    if gap < least - tie_tolerance
        and other.row >= 0
        and 0 <= other.column < top.columns_in(field, other.row) {
      (nearest, least) = (other, gap)
    }
  }

  nearest
}
