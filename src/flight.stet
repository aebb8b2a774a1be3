// The cells that the flights pass, worked out ahead of time. Masks then find the few berries that a
// flight can touch, and only those are measured.
import hint
import ./angles { Angles, Index }
import ./beam { Beam, Strip }
import ./cell_set { Mask }
import ./grid { Cell, Grid, Point, row_height }
import ./ray { Ray, Reach, tie_tolerance }

// With more flights than this, neighbors share their masks.
const most_beams = 128

// Mask n has the first n columns.
const first_columns = List.filled_by(65, count => u64((i128(1) << count) - 1))

// This is far more than rounding can move a length, even on the tallest grid.
const close_call = 1e-4

// Three lines through a cell's corners divide its six neighbors. These point across them, and one
// is repeated to fill a vector.
const dividers_x = [1.0, -0.5, 0.5, 1.0]
const dividers_y = [0.0, row_height, row_height, 0.0]

// A place is a cell's row times this, plus its halves.
const places_per_row = 128

// The way to the neighbor's place, by which side of each divider it's on.
const steps: [i16; 8] = [-129, -127, -2, 0, 0, 2, 127, 129]

pub type Flights {
  pub readonly angles: Angles,
  pub readonly reach: Reach,
  upward: Ray,
  // A lap takes a berry to both walls and back.
  laps_per_diameter: F64,
  rows: List<Row>,
  // There's one for each half cell as a throw to the right sees it, and then as one to the left
  // does.
  columns: List<Column>,
  beam_shift: Int where 0 <= it < 16,
  // For each beam, the set of cells that its flights pass within reach of.
  passed: List<Mask>,
}

type Row { y: F64, height: F64 }

// A column has two mirror images in each lap. These are the first two, in diameters and in laps.
type Column { sideways: [F64; 2], laps: [F64; 2] }

// How far a berry flies, where it stops, what it touches, and where it sticks. The branch is in row
// -1. The landing is just below the board if the last row is in the way.
pub data Arrival { distance: F64, end: Point, contact: Cell, landing: Cell }

pub fn Flights.new(grid: Grid, take angles: Angles, reach: Reach) -> Flights {
  beam_shift = u64((angles.size - 1) / most_beams).bit_width()
  strips = List.filled_by(angles.size.ceil_div(1 << beam_shift), index => {
    end = min((index + 1) << beam_shift, angles.size)
    Beam(angles.at(index << beam_shift), angles.at(end - 1)).passed(reach)
  })

  upward = Ray(grid, 0)
  laps_per_diameter = 0.5 / upward.span
  rows = List.filled_by(grid.rows, row => Row {
    y: Cell { row, column: 0 }.center().y,
    height: upward.height_of(row),
  })

  columns = List.filled_by(2 * (2 * grid.columns - 1), index => {
    direct = (if index % 2 == 0 { 0.5 } else { -0.5 }) * (F64(index / 2) - upward.span)
    sideways = [direct, upward.span - direct]
    Column { sideways, laps: [sideways[0] * laps_per_diameter, sideways[1] * laps_per_diameter] }
  })

  Flights {
    angles,
    reach,
    upward,
    laps_per_diameter,
    rows,
    columns,
    beam_shift,
    passed: cells_in(grid, strips),
  }
}

pub inline fn Flights.ray(self, index: Index) -> Ray { @upward.turned_to(@angles.at(index)) }

pub simd fn Flights.landing(self, index: Index, occupied: [Mask]) -> Cell {
  @fly(index, @ray(index), occupied).landing
}

// Returns exactly what `fly_carefully` does. Its shortcuts only round differently where a result is
// a close call, and then it hands over. `occupied` may leave out the empty rows at the bottom.
pub inline fn Flights.fly(self, index: Index, ray: Ray, occupied: [Mask]) -> Arrival {
  (distance, place, clearance) = @first_touch(index, ray, occupied)
  quick = if distance <= ray.distance_to_branch() {
    @stop_at_berry(ray, distance, place)
  } else {
    @stop_at_branch(ray)
  }

  if quick is some(arrival) and clearance > close_call { return arrival }
  hint.cold_path()
  @fly_carefully(index, occupied)
}

// Returns how far away the first berry is, or infinity, with its place, and how nearly any was
// grazed.
inline fn Flights.first_touch(self, index: Index, ray: Ray, occupied: [Mask]) -> (F64, Int, F64) {
  passed = @passed_by(index)[..occupied.size]
  laps_per_miss = @laps_per_diameter / ray.cos
  var nearest = F64.infinity(), place = 0, clearances = [1.0; 2]
  for row in reverse 0..occupied.size {
    var berries = passed[row] & occupied[row]
    if berries == 0 { continue }

    height = @rows[row].height
    near_edge = (height * ray.sin - (@reach + 0.25 * close_call)) * laps_per_miss
    while berries != 0 {
      halves = 2 * berries.trailing_zeros() + (row & 1)
      column = @columns[2 * halves + Int(ray.angle < 0)]

      // An image that's out of reach gets NaN, which `least` passes over.
      var distances = [0.0; 2]
      for k in 0..2 {
        sideways = column.sideways[k] + 2.0 * ray.span * (near_edge - column.laps[k]).ceil()
        miss = sideways * ray.cos - height * ray.sin
        overlap = @reach * @reach - miss * miss
        distances[k] = sideways * ray.sin + height * ray.cos - overlap.sqrt()
        clearances[k] = least(overlap.abs(), clearances[k])
      }

      distance = least(distances[1], least(distances[0], nearest))
      if distance < nearest { place = places_per_row * row + halves }
      nearest = distance
      berries &= berries - 1
    }

    // A berry in a higher row can still be touched first, unless it's out of reach until then.
    if nearest * ray.cos < height + (row_height - close_call - @reach) { break }
  }

  (nearest, place, least(clearances[0], clearances[1]))
}

inline fn Flights.stop_at_berry(self, ray: Ray, distance: F64, place: Int) -> Arrival? {
  end = try @point_at(ray, distance)
  contact = cell_at(place)
  across = end.x - 0.5 * F64((place & (places_per_row - 1)) + 1)
  down = end.y - @rows[contact.row].y
  var beyond: u32 = 0, nearly_beyond: u32 = 0
  for k in 0..4 {
    gap = dividers_x[k] * across + dividers_y[k] * down
    beyond |= if gap > close_call { u32(1) << k } else { 0 }
    nearly_beyond |= if gap > -close_call { u32(1) << k } else { 0 }
  }

  if beyond != nearly_beyond { return none }
  Arrival { distance, end, contact, landing: cell_at(place + steps[beyond & 7]) }
}

inline fn Flights.stop_at_branch(self, ray: Ray) -> Arrival? {
  distance = ray.distance_to_branch()
  end = try @point_at(ray, distance)
  column = (end.x - tie_tolerance).to_int() else panic("a ray stays between the walls")
  Arrival { distance, end, contact: Cell { row: -1, column }, landing: Cell { row: 0, column } }
}

// Returns the ray's own `point_at` without dividing, or none if that's very near a wall.
inline fn Flights.point_at(self, ray: Ray, distance: F64) -> Point? {
  laps = (distance * (ray.sin * @laps_per_diameter)).round_half_even()
  sideways = distance * ray.sin - 2.0 * ray.span * laps
  if (sideways.abs() - 0.5 * ray.span).abs() < close_call { return none }
  folded = greatest(least(sideways, ray.span - sideways), -ray.span - sideways)
  Point { x: ray.start.x + ray.sign * folded, y: ray.start.y - distance * ray.cos }
}

inline fn cell_at(place: Int) -> Cell { Cell { row: place >> 7, column: (place >> 1) & 63 } }

// These are one instruction each, since unlike `min` and `max` they return `b` if `a` is NaN.
inline fn least(a: F64, b: F64) -> F64 {
  if a < b { a } else { b }
}

inline fn greatest(a: F64, b: F64) -> F64 {
  if a > b { a } else { b }
}

// Of two berries that are touched at once, the lower one counts, and then the left one.
fn Flights.fly_carefully(self, index: Index, occupied: [Mask]) -> Arrival {
  hint.no_inline()
  (ray, passed) = (@ray(index), @passed_by(index))
  var distance = F64.infinity(), touched: Cell? = none
  for row, mask in reverse occupied {
    if distance * ray.cos < ray.height_of(row) - @reach - close_call { break }
    var berries = passed[row] & mask
    while berries != 0 {
      cell = Cell { row, column: berries.trailing_zeros() }
      if ray.distance_to(cell, @reach) is some(to_cell) and to_cell < distance {
        (distance, touched) = (to_cell, cell)
      }

      berries &= berries - 1
    }
  }

  contact = touched else {
    (to_branch, landing) = (ray.distance_to_branch(), ray.branch_cell())
    return Arrival {
      distance: to_branch,
      end: ray.point_at(to_branch),
      contact: Cell { ..landing, row: -1 },
      landing,
    }
  }

  landing = grid.neighbor(contact, ray.nearest_side(contact, distance))
  Arrival { distance, end: ray.point_at(distance), contact, landing }
}

inline fn Flights.passed_by(self, index: Index) -> [Mask] {
  @passed[(index >> @beam_shift) * @upward.grid.rows..]
}

// Returns a set of cells for each strip, one after another.
fn cells_in(grid: Grid, strips: [Strip]) -> List<Mask> {
  var passed = cell_set.empty(strips.size * grid.rows)
  var firsts = [u8(0); most_beams], ends = [u8(0); most_beams]
  for row in 0..grid.rows {
    beam.find_columns(grid, row, strips, edit firsts, edit ends)
    for index in 0..strips.size {
      passed[index * grid.rows + row] = first_columns[ends[index]] & ~first_columns[firsts[index]]
    }
  }

  passed
}
