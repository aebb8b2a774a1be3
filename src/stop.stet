// Where one flight stops, and what that says about the flights beside it.
//
// This works among the board's mirror images, where every flight is a straight line. A berry stops
// a flight at the circle that's one reach around it, and the circle has an arc in each neighboring
// cell. As the aim turns, the stop slides along these arcs, so many flights land alike.
import ./cell_set { Mask }
import ./flight { Flights }
import ./grid { Cell, Point, row_height }
import ./ray { Image, Ray, Reach }

const hundredths_per_radian = F64(100).to_degrees()

pub data Stop {
  // The index of the flight's angle.
  index: Size,
  distance: F64,
  cell: Cell,
  landing: Image,
  // At the branch, this is in row -1, straight above the landing.
  contact: Image,
}

// The aim turns left for -1, and right for 1.
pub type Turn = Int where -1 <= it <= 1 and it != 0

pub simd fn Stop.new(flights: Flights, index: Size, occupied: [Mask]) -> Stop {
  ray = flights.ray(index)
  touch = flights.fly(index, ray, occupied)
  cell = touch.landing
  landing = ray.image_of(cell, touch.distance)
  contact = if touch.contact.row < 0 {
    Image { ..landing, row: -1 }
  } else {
    ray.image_of(touch.contact, touch.distance)
  }

  Stop { index, distance: touch.distance, cell, landing, contact }
}

// Says whether every flight between two stops has to land where one of them does. That holds if
// their arcs meet, since no flight can then get past both, and the two flights are too close for
// another circle to fit between them.
pub inline fn Stop.meets(self, other: Stop) -> Bool {
  ((@index - other.index).abs() == 1)
    | ((@landing == other.landing) & @contact.is_beside(other.contact))
    | ((@contact == other.contact) & @landing.is_beside(other.landing))
}

// Chooses the flight that's likeliest to show where this arc ends. It's short of `outer` if there
// is one, and not past the limit. A poor estimate here costs time, but can't change an answer.
pub inline fn Stop.next_to_try(
  self,
  flights: Flights,
  turn: Turn,
  outer: Stop?,
  limit: Int,
) -> Size {
  beyond = outer else {
    steps = (@arc_end(flights, turn) - @index) * turn
    return @index + turn * (steps + 1).clamp(1, (limit - @index) * turn)
  }

  is_hidden = beyond.distance < @distance and not beyond.contact.is_beside(@contact)
  estimate = if is_hidden { beyond.near_edge(flights, turn) } else { @arc_end(flights, turn) }
  (steps, gap) = ((estimate - @index) * turn, (beyond.index - @index) * turn)
  @index + turn * if -1 <= steps <= gap { steps.clamp(1, gap - 1) } else { gap >> 1 }
}

// Estimates the last flight that stops on this arc.
inline fn Stop.arc_end(self, flights: Flights, turn: Turn) -> Int {
  ray = flights.ray(@index)
  if @contact.row < 0 {
    return @last_before(flights, turn, ray.view_of(Image {
      row: 0,
      halves: @landing.halves + turn,
    }))
  }

  // The arc ends 30 degrees around the circle from the landing cell, unless that's out of sight.
  (center, landing) = (ray.view_of(@contact), ray.view_of(@landing))
  (x, y, half) = (landing.x - center.x, landing.y - center.y, 0.5 * F64(turn))
  outward = Point { x: row_height * x - half * y, y: half * x + row_height * y }
  end = Point { x: center.x + flights.reach * outward.x, y: center.y + flights.reach * outward.y }
  is_in_sight = outward.x * end.x + outward.y * end.y < 0.0
  @last_before(
    flights,
    turn,
    if is_in_sight { end } else { edge_of(center, F64(turn) * flights.reach) },
  )
}

// Estimates the last flight that misses this stop's berry, as the aim turns toward it.
inline fn Stop.near_edge(self, flights: Flights, turn: Turn) -> Int {
  center = flights.ray(@index).view_of(@contact)
  @last_before(flights, turn, edge_of(center, -F64(turn) * flights.reach))
}

// Estimates the last flight before the aim passes a point, which is given as this flight sees it.
inline fn Stop.last_before(self, flights: Flights, turn: Turn, point: Point) -> Int {
  // This is close to the arctangent, for the small turns that matter.
  radians = point.x * point.y / (point.y * point.y + point.x * point.x * (1.0 / 3.0))
  aim = flights.angles.at(@index)
    + (hundredths_per_radian * radians).floor().to_int_clamped(-180_00, 180_00)
  flights.angles.count_up_to(aim) - Int(turn > 0)
}

// Returns a point on the line from the launcher that passes a center this far to its right.
inline fn edge_of(center: Point, offset: F64) -> Point {
  along = (center.x * center.x + center.y * center.y - offset * offset).abs().sqrt()
  Point { x: center.x * along + center.y * offset, y: center.y * along - center.x * offset }
}
