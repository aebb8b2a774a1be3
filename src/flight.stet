// The cells that the flights pass, worked out ahead of time. Masks then find the few berries that a
// flight can touch, and only those are measured.
import ./angles { Angles }
import ./beam { Beam, Strip }
import ./cell_set { Mask }
import ./grid { Cell, Grid, Point }
import ./ray { Ray, Reach }

// With more flights than this, neighbors share their masks.
const most_beams = 128

// Mask n has the first n columns.
const first_columns = List.filled_by(65, count => u64((i128(1) << count) - 1))

pub type Flights {
  pub readonly angles: Angles,
  grid: Grid,
  pub readonly reach: Reach,
  upward: Ray,
  beam_shift: Int where 0 <= it < 16,
  // For each beam, the set of cells that its flights pass within reach of.
  passed: List<Mask>,
}

// Where a berry first touches something. The branch is in row -1.
pub data Contact { distance: F64, cell: Cell }

pub fn Flights.new(grid: Grid, take angles: Angles, reach: Reach) -> Flights {
  beam_shift = u64((angles.size - 1) / most_beams).bit_width()
  strips = List.filled_by(angles.size.ceil_div(1 << beam_shift), index => {
    end = min((index + 1) << beam_shift, angles.size)
    Beam(angles.at(index << beam_shift), angles.at(end - 1)).passed(reach)
  })

  passed = cells_in(grid, strips)
  Flights { angles, grid, reach, upward: Ray(grid, 0), beam_shift, passed }
}

pub inline fn Flights.ray(self, index: Int) -> Ray { @upward.turned_to(@angles.at(index)) }

pub fn Flights.landing(self, index: Int, occupied: [Mask]) -> Cell {
  ray = @ray(index)
  @first_contact(index, ray, occupied).landing(ray)
}

// `occupied` may leave out the empty rows at the bottom. Of two berries that are touched at once,
// the lower one counts, and then the left one.
pub inline fn Flights.first_contact(self, index: Int, ray: Ray, occupied: [Mask]) -> Contact {
  passed = @passed[(index >> @beam_shift) * @grid.rows..][..occupied.size]
  var nearest = F64.infinity(), place = 0
  for row in reverse 0..occupied.size {
    var berries = passed[row] & occupied[row]
    if berries == 0 { continue }

    crossing = ray.crossing(row, @reach)
    while berries != 0 {
      column = berries.trailing_zeros()
      distance = crossing.distance_to(ray, Cell { row, column }, @reach)
      if distance < nearest { (nearest, place) = (distance, 64 * row + column) }
      berries &= berries - 1
    }

    // A berry in a higher row can still be touched first, unless it's out of reach until then.
    if ray.stays_below(row - 1, nearest, @reach) { break }
  }

  to_branch = ray.distance_to_branch()
  if nearest > to_branch { (nearest, place) = (to_branch, -64) }
  Contact { distance: nearest, cell: Cell { row: place >> 6, column: place & 63 } }
}

// Returns where the berry sticks. That's just below the board if the last row is in its way.
pub inline fn Contact.landing(self, ray: Ray) -> Cell {
  if @cell.row < 0 { ray.branch_cell() } else { ray.nearest_neighbor(@cell, @distance) }
}

// Returns a set of cells for each strip, one after another.
fn cells_in(grid: Grid, strips: [Strip]) -> List<Mask> {
  var passed = cell_set.empty(strips.size * grid.rows)
  var firsts = [u8(0); most_beams], ends = [u8(0); most_beams]
  for row in 0..grid.rows {
    beam.find_columns(grid, row, strips, edit firsts, edit ends)
    for index in 0..strips.size {
      passed[index * grid.rows + row] = first_columns[ends[index]] & ~first_columns[firsts[index]]
    }
  }

  passed
}
