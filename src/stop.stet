// Where one flight stops, and what that says about the flights beside it.
//
// This works among the board's mirror images, where every flight is a straight line. A berry stops
// a flight at the circle that's one reach around it, and the circle has an arc in each neighboring
// cell. As the aim turns, the stop slides along these arcs, so many flights land alike.
import ./grid { Cell, Point, row_height }
import ./ray { Image, Ray, Reach }

const hundredths_per_radian = F64(100).to_degrees()

pub data Stop {
  // The index of the flight's angle.
  index: Size,
  distance: F64,
  cell: Cell,
  landing: Image,
  // At the branch, this is in row -1, straight above the landing.
  contact: Image,
}

// Says whether every flight between two stops has to land where one of them does. That holds if
// their arcs meet, since no flight can then get past both, and the two flights are too close for
// another circle to fit between them.
pub inline fn Stop.meets(self, other: Stop) -> Bool {
  ((@landing == other.landing) & @contact.is_beside(other.contact))
    | ((@contact == other.contact) & @landing.is_beside(other.landing))
}

// Estimates how far the aim can turn to the right before it leaves this stop's arc.
pub inline fn Stop.turn_to_arc_end(self, ray: Ray, reach: Reach) -> F64 {
  (center, landing) = (ray.view_of(@contact), ray.view_of(@landing))
  if @contact.row < 0 {
    return turn_to(ray.view_of(Image { row: 0, halves: @landing.halves + 1 }))
  }

  // The arc ends 30 degrees around the circle from the landing cell.
  (x, y) = (landing.x - center.x, landing.y - center.y)
  (out_x, out_y) = (row_height * x - 0.5 * y, 0.5 * x + row_height * y)
  end = Point { x: center.x + reach * out_x, y: center.y + reach * out_y }
  is_in_sight = out_x * end.x + out_y * end.y < 0.0
  if is_in_sight { turn_to(end) } else { turn_to(edge_of(center, reach)) }
}

// Estimates how far the aim can turn before it misses this stop's berry. That's to the left, so
// it's negative.
pub inline fn Stop.turn_to_left_edge(self, ray: Ray, reach: Reach) -> F64 {
  turn_to(edge_of(ray.view_of(@contact), -reach))
}

// Returns a point on the line from the launcher that passes a center this far to its right.
inline fn edge_of(center: Point, offset: F64) -> Point {
  along = (center.x * center.x + center.y * center.y - offset * offset).abs().sqrt()
  Point { x: center.x * along + center.y * offset, y: center.y * along - center.x * offset }
}

// This is close to the arctangent for the small turns that matter.
inline fn turn_to(point: Point) -> F64 {
  hundredths_per_radian * point.x * point.y / (point.y * point.y + point.x * point.x * (1.0 / 3.0))
}
