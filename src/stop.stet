// Where one flight stops, and what that says about the flights beside it.
//
// This works among the board's mirror images, where every flight is a straight line. A berry stops
// a flight at the circle that's one reach around it, and the circle has an arc in each neighboring
// cell. As the aim turns, the stop slides along these arcs, so many flights land alike.
import ./angles { Index }
import ./cell_set { Mask }
import ./flight { Flight, Flights, close_call }
import ./grid { Cell, Point, TopRow, row_height }
import ./ray { Ray }

const hundredths_per_radian = F64(100).to_degrees()

// One of a cell's mirror images, by how many half cells it is to the right of the launcher. There
// are at most 2^45 copies of the board to each side, and each is less than 2^7 of them wide.
type Image { row: Int where -1 <= it <= 1 << 32, halves: Int where -(1 << 53) < it < 1 << 53 }

pub type Stop {
  pub readonly index: Index,
  pub readonly cell: Cell,
  distance: F64,
  landing: Image,
  // At the branch, this is in row -1, straight above the landing.
  contact: Image,
}
  claim @cell.is_in_range()

// The aim turns left for -1, and right for 1.
pub type Turn = Int where -1 <= it <= 1 and it != 0

// A guess at a flight's index, which may be just past either end of them.
pub type Estimate = Int where -1 <= it < 180_00

pub simd fn Stop.new(flights: Flights, index: Index, occupied: [Mask], top: TopRow) -> Stop {
  proved require index < flights.angles.size and flights.can_hold(occupied, top)
  claim result.index == index

  Flight { ray, contact: touch, landing: cell, .. } = flights.fly(index, occupied, top)
  copies = (ray.sign * ray.bounces_at(touch.distance)).to_int(-(1 << 45), 1 << 45)
    else panic("a grid has fewer than 2^32 rows")
  landing = Image(ray, copies, cell, top)
  contact = if touch.cell().row < 0 {
    Image { ..landing, row: -1 }
  } else {
    Image(ray, copies, touch.cell(), top)
  }

  Stop { index, cell, distance: touch.distance, landing, contact }
}

// Says whether every flight between two stops has to land where one of them does. That holds if
// their arcs meet, since no flight can then get past both, and the two flights are too close for
// another circle to fit between them.
pub inline fn Stop.meets(self, other: Stop) -> Bool {
  (landings, contacts) = (@landing.steps_to(other.landing), @contact.steps_to(other.contact))
  min(landings + contacts, (@index - other.index).abs()) <= 1
}

// Says whether this stop's berry seems to stand in front of the other's.
pub inline fn Stop.hides(self, other: Stop) -> Bool {
  (@distance < other.distance) & (@contact.steps_to(other.contact) > 1)
}

// Returns a point that the aim passes as it turns off this arc.
pub inline fn Stop.arc_end(self, flights: Flights, turn: Turn) -> Point {
  require @index < flights.angles.size

  ray = flights.ray(@index)
  (center, landing) = (@contact.position(ray), @landing.position(ray))

  // The arc ends 30 degrees around the circle from the landing cell, unless that's out of sight.
  (x, y, half) = (landing.x - center.x, landing.y - center.y, 0.5 * F64(turn))
  outward = Point { x: row_height * x - half * y, y: half * x + row_height * y }
  var end = Point {
    x: center.x + flights.reach * outward.x,
    y: center.y + flights.reach * outward.y,
  }

  if @contact.row < 0 {
    end = Point { ..landing, x: landing.x + half }
  } else if outward.x * end.x + outward.y * end.y >= 0.0 {
    end = edge_of(center, F64(turn) * flights.reach)
  }

  end
}

// Returns a point that the aim passes as it turns onto this stop's berry.
pub inline fn Stop.near_edge(self, flights: Flights, turn: Turn) -> Point {
  require @index < flights.angles.size

  edge_of(@contact.position(flights.ray(@index)), -F64(turn) * flights.reach)
}

// Says whether `next` is sure to be the first flight past the end of this arc.
pub inline fn Stop.ends_at(self, flights: Flights, turn: Turn, end: Point, next: Stop) -> Bool {
  @contact == next.contact
    and @landing.steps_to(next.landing) == 1
    and seen_from(flights.ray(next.index - turn), end).0 * F64(turn) > close_call
}

// Returns how far a point is to the right of a ray, and how far along it.
inline fn seen_from(ray: Ray, point: Point) -> (F64, F64) {
  sin = ray.sign * ray.sin
  (point.x * ray.cos - point.y * sin, point.x * sin + point.y * ray.cos)
}

// Estimates the last flight before the aim passes a point that's near this one.
pub inline fn Stop.last_before(self, flights: Flights, turn: Turn, point: Point) -> Estimate {
  ray = flights.ray(@index)
  (aside, along) = seen_from(ray, point)

  // This is close to the arctangent, for the small turns that matter.
  radians = aside * along / (along * along + aside * aside * (1.0 / 3.0))
  past_level = F64(ray.angle + 90_00) + hundredths_per_radian * radians
  flights.angles.count_up_to(past_level.to_int_clamped(0, 180_00) - 90_00) - Int(turn > 0)
}

// Returns a point on the line from the launcher that passes a center this far to its right.
inline fn edge_of(center: Point, offset: F64) -> Point {
  along = (center.x * center.x + center.y * center.y - offset * offset).abs().sqrt()
  Point { x: center.x * along + center.y * offset, y: center.y * along - center.x * offset }
}

// Returns the cell's image in the copy of the board that's this many to the right.
inline fn Image.new(ray: Ray, copies: Int, cell: Cell, top: TopRow) -> Image {
  span = ray.grid.columns - 1
  halves = cell.halves(top) - span
  Image {
    row: cell.row,
    halves: 2 * copies * span + if copies & 1 == 0 { halves } else { -halves },
  }
}

// Returns 0 for the same image, 1 for a neighbor, and otherwise more. A contact at the branch
// counts as a neighbor of the three cells under it.
inline fn Image.steps_to(self, other: Image) -> Int {
  max((@row - other.row).abs(), ((@halves - other.halves).abs() + 1) >> 1)
}

// Returns how far this is to the right of the launcher, and above it.
inline fn Image.position(self, ray: Ray) -> Point {
  Point { x: 0.5 * F64(@halves), y: ray.height_of(@row) }
}
