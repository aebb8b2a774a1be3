// The cells that the flights pass, worked out ahead of time. Masks then find the few berries that a
// flight can touch, and only those are measured.
import ./angles { Angles, Index }
import ./beam { Beam, Strip }
import ./cell_set { Mask }
import ./grid { Cell, Grid, Point, Side, TopRow, neighbor, row_height, row_y }
import ./ray { Ray, Reach, branch_cell, longest_flight, nearest_neighbor, slope_of, tie_tolerance }

// With more flights than this, neighbors share their masks.
const most_beams = 128

// Item n has the cells that are less than n half cells along, in a long row and in a short one.
const cells_before =
  List.filled_by(128, halves => [first_columns((halves + 1) / 2), first_columns(halves / 2)])

fn first_columns(count: Int) -> Mask {
  require 0 <= count <= 64

  u64((i128(1) << count) - 1)
}

// This is far more than rounding can move a height, or how near a flight passes to a cell.
pub const close_call = 1e-4

// Three lines through a cell's corners divide its six neighbors. These point across them, and one
// is repeated to fill a vector.
const dividers_x = [1.0, -0.5, 0.5, 1.0]
const dividers_y = [0.0, row_height, row_height, 0.0]

// A place packs a cell into one number. Its low bits say how many half cells along the cell is, and
// the rest are its row. There's room to spare, so that a step through a wall doesn't reach a cell
// of another row.
const halves_bits = 8
const places_per_row = 1 << halves_bits
const branch = place_of(-1, 0)

inline fn place_of(row: Int, halves: Int) -> Int { places_per_row * row + halves }

inline fn halves_at(place: Int) -> Int { place & (places_per_row - 1) }

inline fn cell_at(place: Int) -> Cell {
  Cell { row: place >> halves_bits, column: halves_at(place) >> 1 }
}

// The way to the neighbor's place, by which side of each divider it's on. No point is on the sides
// that the two zeros stand for.
const steps: [i16; 8] = [
  step_to(:upper_left),
  step_to(:upper_right),
  step_to(:left),
  0,
  0,
  step_to(:right),
  step_to(:lower_left),
  step_to(:lower_right),
]

fn step_to(side: Side) -> i16 { i16(place_of(side.rows_down, side.halves_right)) }

pub type Flights {
  pub readonly angles: Angles,
  pub readonly reach: Reach,
  upward: Ray,
  // A lap takes a berry to both walls and back.
  laps_per_diameter: F64,
  rows: List<Row>,
  // A cell has two mirror images in each lap. For each half cell, this has how far sideways the
  // first two are for a throw to the right, and then for one to the left.
  images: List<[F64; 2]>,
  beam_shift: Int where 0 <= it < 16,
  // For each beam and row, the cells that its flights pass within reach of, if the row is long and
  // if it's short.
  passed: List<[Mask; 2]>,
}
  claim @rows.size == @grid().rows and @images.size == 2 * (2 * @grid().columns - 1)
  claim @passed.size == (((@angles.size - 1) >> @beam_shift) + 1) * @grid().rows

type Row { y: F64, height: F64 }

// How far a berry flies, and what it touches.
pub type Contact { pub readonly distance: F64, place: Int }

// One berry's flight on one board.
pub data Flight {
  ray: Ray,
  contact: Contact,
  // It's empty unless it was asked for.
  path: List<Point>,
  // Where the berry sticks. That's just below the board if the last row is in its way.
  landing: Cell,
}

pub fn Flights.new(grid: Grid, take angles: Angles, reach: Reach) -> Flights {
  beam_shift = u64((angles.size - 1) / most_beams).bit_width()
  strips = List.filled_by(angles.size.ceil_div(1 << beam_shift), index => {
    end = min((index + 1) << beam_shift, angles.size)
    Beam(slope_of(angles.at(index << beam_shift)), slope_of(angles.at(end - 1))).passed(reach)
  })

  upward = Ray(grid, 0)
  laps_per_diameter = 0.5 / upward.span
  rows = List.filled_by(grid.rows, row => Row { y: row_y(row), height: upward.height_of(row) })
  images = List.filled_by(2 * (2 * grid.columns - 1), index => {
    direct = (if index % 2 == 0 { 0.5 } else { -0.5 }) * (F64(index / 2) - upward.span)
    [direct, upward.span - direct]
  })

  Flights {
    angles,
    reach,
    upward,
    laps_per_diameter,
    rows,
    images,
    beam_shift,
    passed: cells_in(grid, strips),
  }
}

pub inline fn Flights.grid(self) -> Grid { @upward.grid }

// These cells could be the top rows of a board that has the flights' grid.
pub spec fn Flights.can_hold(self, occupied: [Mask], top: TopRow) -> Bool {
  occupied.size <= @grid().rows
    and every row in 0..occupied.size { cell_set.fits(occupied[row], top.columns_in(@grid(), row)) }
}

// It's the place of one of these berries.
spec fn is_berry_at(occupied: [Mask], place: Int, top: TopRow) -> Bool {
  cell_set.contains(occupied, cell_at(place)) and place & 1 == top.indent(cell_at(place).row)
}

// The cell touches the branch, or one of these berries.
pub spec fn is_attached(occupied: [Mask], cell: Cell, top: TopRow) -> Bool {
  cell.row == 0
    or cell.is_in_range()
      and Side.all.any(side => cell_set.contains(occupied, neighbor(cell, side, top)))
}

pub inline fn Flights.ray(self, index: Index) -> Ray {
  require index < @angles.size

  @upward.turned_to(@angles.at(index))
}

// Follows an angle to its landing. Previews, throws and hints all come here, so they land alike.
pub inline fn Flights.fly(
  self,
  index: Index,
  occupied: [Mask],
  top: TopRow,
  with_path: Bool = false,
) -> Flight {
  proved require index < @angles.size and @can_hold(occupied, top)

  ray = @ray(index)
  contact = @first_contact(index, ray, occupied, top)

  // A path ends at the same point, but finds it sooner, which makes a preview 5% quicker.
  path = if with_path { ray.path(contact.distance) } else { [] }
  end = path.last() else ray.point_at(contact.distance)
  Flight { ray, contact, path, landing: @landing_at(contact, end, occupied, top) }
}

// This is for callers that need no more of a flight, so that they share one copy of its code.
pub simd fn Flights.landing(self, index: Index, occupied: [Mask], top: TopRow) -> Cell {
  proved require index < @angles.size and @can_hold(occupied, top)
  claim never panics except [bad_landing]
  claim terminates

  @fly(index, occupied, top).landing
}

// Returns exactly what `careful_contact` does. It only rounds differently where a berry is grazed,
// and then it hands over. `occupied` may leave out the empty rows at the bottom.
inline fn Flights.first_contact(
  self,
  index: Index,
  ray: Ray,
  occupied: [Mask],
  top: TopRow,
) -> Contact {
  proved require index < @angles.size and @can_hold(occupied, top)
  claim never panics
  claim terminates
  claim result.distance <= longest_flight
  claim result.place == branch or is_berry_at(occupied, result.place, top)

  passed = @passed_by(index)[..occupied.size]
  var nearest = F64.infinity(), place = 0

  // These fall to nearly 0 if an image is only just in or out of reach, where rounding may decide a
  // touch. There's one for each of a cell's two images, so that both are measured in one vector.
  var clearances = [1.0; 2]
  for row in reverse 0..occupied.size {
    invariant nearest == F64.infinity() or is_berry_at(occupied, place, top)

    var berries = passed[row][top.indent(row)] & occupied[row]
    if berries == 0 { continue }

    height = @rows[row].height

    // Most flights pass this row before they can reach any image of a cell but its first two.
    // For the others, each image is moved on by whole laps, to the first that they could touch.
    is_first_lap = height * ray.sin + (@reach + close_call) < 1.5 * ray.span * ray.cos
    while berries != 0 {
      invariant nearest == F64.infinity() or is_berry_at(occupied, place, top)
      invariant berries & ~occupied[row] == 0

      prove has_bit(occupied[row], berries.trailing_zeros())
      halves = 2 * berries.trailing_zeros() + top.indent(row)
      var images = copy @images[2 * halves + Int(ray.angle < 0)]
      if not is_first_lap {
        near_edge =
          (height * ray.sin - (@reach + 0.25 * close_call)) * (@laps_per_diameter / ray.cos)
        for k in 0..2 {
          images[k] += 2.0 * ray.span * (near_edge - images[k] * @laps_per_diameter).ceil()
        }
      }

      // An image that's out of reach gets NaN, which `least` passes over.
      var distances = [0.0; 2]
      for k in 0..2 {
        miss = images[k] * ray.cos - height * ray.sin
        overlap = @reach * @reach - miss * miss
        distances[k] = images[k] * ray.sin + height * ray.cos - overlap.sqrt()
        clearances[k] = least(overlap.abs(), clearances[k])
      }

      distance = least(distances[1], least(distances[0], nearest))
      if distance < nearest { place = place_of(row, halves) }
      nearest = distance
      berries &= berries - 1
    }

    // A berry in a higher row can still be touched first, unless it's out of reach until then.
    if nearest * ray.cos < height + (row_height - close_call - @reach) { break }
  }

  if least(clearances[0], clearances[1]) < close_call {
    return @careful_contact(index, occupied, top)
  }

  // Most contacts are well below the branch, which saves a division.
  if nearest * ray.cos < ray.start.y - (0.5 + close_call) {
    return Contact { distance: nearest, place }
  }

  if nearest <= ray.distance_to_branch() { return Contact { distance: nearest, place } }
  Contact { distance: ray.distance_to_branch(), place: branch }
}

// Of two berries that are touched at once, the lower one counts, and then the left one.
fn Flights.careful_contact(self, index: Index, occupied: [Mask], top: TopRow) -> Contact {
  proved require index < @angles.size and @can_hold(occupied, top)
  claim never panics
  claim terminates
  claim result.distance <= longest_flight
  claim result.place == branch or is_berry_at(occupied, result.place, top)

  (ray, passed) = (@ray(index), @passed_by(index))
  var nearest = F64.infinity(), place = branch
  for row, mask in reverse occupied {
    if nearest * ray.cos < ray.height_of(row) - @reach - close_call { break }
    var berries = passed[row][top.indent(row)] & mask
    while berries != 0 {
      invariant place == branch or is_berry_at(occupied, place, top)
      invariant berries & ~mask == 0

      prove has_bit(mask, berries.trailing_zeros())
      cell = Cell { row, column: berries.trailing_zeros() }
      if ray.distance_to(cell, @reach, top) is some(distance) and distance < nearest {
        (nearest, place) = (distance, place_of(row, cell.halves(top)))
      }

      berries &= berries - 1
    }
  }

  Contact { distance: min(nearest, ray.distance_to_branch()), place }
}

// Returns the free cell that's nearest to `end`, which is where the contact stopped the berry.
inline fn Flights.landing_at(
  self,
  contact: Contact,
  end: Point,
  occupied: [Mask],
  top: TopRow,
) -> Cell {
  proved require contact.place == branch or is_berry_at(occupied, contact.place, top)
  proved require occupied.size <= @grid().rows
  claim is_free(@grid(), occupied, result, top) and is_attached(occupied, result, top)

  cell = @cell_beside(contact, end, top)
  if not is_free(@grid(), occupied, cell, top) { bad_landing() }
  cell
}

// Only a bug in the geometry can get here.
pub fn bad_landing() -> never {
  panic("a flight stops before it enters a berry's cell or a wall")
}

// The cell is empty, between the walls, and at most one row below those of `occupied`.
pub inline fn is_free(grid: Grid, occupied: [Mask], cell: Cell, top: TopRow) -> Bool {
  proved require occupied.size <= grid.rows

  0 <= cell.row <= occupied.size
    and 0 <= cell.column < top.columns_in(grid, cell.row)
    and not cell_set.has(occupied, cell)
}

// Returns the contact's neighbor that's nearest to `end`.
inline fn Flights.cell_beside(self, contact: Contact, end: Point, top: TopRow) -> Cell {
  if contact.place == branch { return branch_cell(@grid(), end, top) }
  across = end.x - 0.5 * F64(halves_at(contact.place) + 1)
  down = end.y - @rows[contact.cell().row].y
  var beyond: u32 = 0, nearly_beyond: u32 = 0
  for k in 0..4 {
    gap = dividers_x[k] * across + dividers_y[k] * down
    beyond |= if gap > close_call { u32(1) << k } else { 0 }
    nearly_beyond |= if gap > -close_call { u32(1) << k } else { 0 }
  }

  if beyond == nearly_beyond { return cell_at(contact.place + steps[beyond & 7]) }
  nearest_neighbor(@grid(), contact.cell(), end, top)
}

// The branch is in row -1.
pub inline fn Contact.cell(self) -> Cell { cell_at(@place) }

// This is one instruction, since unlike `min` it returns `b` if `a` is NaN.
inline fn least(a: F64, b: F64) -> F64 {
  if a < b { a } else { b }
}

inline fn Flights.passed_by(self, index: Index) -> [[Mask; 2]] {
  @passed[(index >> @beam_shift) * @grid().rows..]
}

// Returns the cells of each strip, one after another.
fn cells_in(grid: Grid, strips: [Strip]) -> List<[Mask; 2]> {
  require strips.size <= most_beams

  var passed = List.filled(strips.size * grid.rows, [u64(0); 2])
  var firsts = [u8(0); most_beams], ends = [u8(0); most_beams]
  for row in 0..grid.rows {
    beam.find_halves(grid, row, strips, edit firsts, edit ends)
    for index in 0..strips.size {
      (end, first) = (cells_before[ends[index]], cells_before[firsts[index]])
      passed[index * grid.rows + row] = [end[0] & ~first[0], end[1] & ~first[1]]
    }
  }

  passed
}
