// The cells that one throw passes, worked out ahead of time. Finding its first contact on a board
// then takes only masks.
import ./cell_set { Mask }
import ./grid { Cell, Grid, Point, Side }
import ./ray { Angle, Ray, Reach }

// A cell that the berry comes within reach of, and the side that it sticks on if the cell is taken.
type Contact { row: u32, column: u8, side: Side }

// A flight's way through one row. No contact before `first_contact` is in this row or above it.
type Lane { passed: Mask, first_contact: Size }

// The contacts are in the order that the berry makes them, and there's a lane for each row.
pub type Flight {
  ray: Ray,
  reach: Reach,
  contacts: List<Contact>,
  lanes: List<Lane>,
  branch_cell: Cell,
}

pub fn Flight.new(grid: Grid, angle: Angle, reach: Reach) -> Flight {
  ray = Ray(grid, angle)
  contacts = contacts_in_order(grid, ray, reach)
  Flight { ray, reach, lanes: lanes_for(grid, contacts), contacts, branch_cell: ray.branch_cell() }
}

// Returns where the berry sticks. That's just below the board if the last row is in its way.
// `occupied` may leave out the empty rows at the bottom.
pub fn Flight.landing(self, occupied: [Mask]) -> Cell {
  contact = @first_contact(occupied) else return @branch_cell
  contact.landing()
}

// Returns where the berry starts, each of its bounces, and where it first touches something.
pub fn Flight.path(self, occupied: [Mask]) -> List<Point> {
  distance = match @first_contact(occupied) {
    some(contact) => @ray.distance_to(contact.cell(), @reach) else panic("a contact is on its ray")
    none => @ray.distance_to_branch()
  }

  var points: List<Point> = [@ray.point_at(0.0)]
  points.append(@ray.bounces(distance))
  points.push(@ray.point_at(distance))
  points
}

// One test passes each row that's clear. Then the order of the contacts decides, since a berry in a
// higher row can be touched first.
inline fn Flight.first_contact(self, occupied: [Mask]) -> Contact? {
  require occupied.size <= @lanes.size

  for row, lane in reverse @lanes[..occupied.size] {
    if lane.passed & occupied[row] == 0 { continue }
    return @contacts[lane.first_contact..].first_where(
      contact => cell_set.has(occupied, contact.cell())
    )
  }

  none
}

fn Contact.cell(self) -> Cell { Cell { row: @row, column: @column } }

fn Contact.landing(self) -> Cell { grid.neighbor(@cell(), @side) }

fn contacts_in_order(grid: Grid, ray: Ray, reach: Reach) -> List<Contact> {
  var touches = List<(F64, Contact)>()
  for row in reverse 0..grid.rows {
    for column in 0..grid.columns_in(row) {
      cell = Cell { row, column }
      distance = ray.distance_to(cell, reach) else continue
      side = ray.nearest_side(cell, distance)
      touches.push((distance, Contact { row: u32(row), column: u8(column), side }))
    }
  }

  touches.sort_by(((distance, _)) => distance)
  touches.map(((_, contact)) => contact)
}

fn lanes_for(grid: Grid, contacts: [Contact]) -> List<Lane> {
  var lanes = List.filled(grid.rows, Lane { passed: 0, first_contact: contacts.size })
  var highest_row: Int = grid.rows
  for index, contact in contacts {
    lanes[contact.row].passed |= cell_set.bit(contact.column)
    while highest_row > contact.row {
      highest_row -= 1
      lanes[highest_row].first_contact = index
    }
  }

  lanes
}
