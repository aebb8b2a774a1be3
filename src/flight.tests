import random
import sim
import tasks
import ./ray { Angle }

fn contacts_in_order(field: Grid, ray: Ray, reach: Reach, top: TopRow) -> List<Contact> {
  var contacts = List<Contact>()
  for row in reverse 0..field.rows {
    for column in 0..top.columns_in(field, row) {
      cell = Cell { row, column }
      if ray.distance_to(cell, reach, top) is some(distance) {
        contacts.push(Contact { distance, place: place_of(row, cell.halves(top)) })
      }
    }
  }

  contacts.sorted_by(contact => contact.distance)
}

// Whichever contact stops the berry, it sticks in a cell that it had already found empty.
fn lands_only_where_it_passed(field: Grid, angle: Angle, reach: Reach, top: TopRow) -> Bool {
  ray = Ray(field, angle)
  var passed = cell_set.empty(field.rows)
  for contact in contacts_in_order(field, ray, reach, top) {
    landing = nearest_neighbor(field, contact.cell(), ray.point_at(contact.distance), top)
    if landing.row != field.rows and not cell_set.has(passed, landing) { return false }
    passed[contact.cell().row] |= cell_set.bit(contact.cell().column)
  }

  cell_set.has(passed, branch_cell(field, ray.point_at(ray.distance_to_branch()), top))
}

test "no board could make a berry land on another" (
  columns: grid.ColumnCount,
  angle: Angle,
  reach: Reach,
) {
  field = Grid { columns, rows: each(1, 2, 9) }
  expect lands_only_where_it_passed(field, angle, reach, each(TopRow.all))
}

test "no angle makes a berry land on another, on the narrowest boards" {
  field = Grid { columns: each(2, 3), rows: 4 }
  (reach, top) = (each(0.6, 1.0), each(TopRow.all))
  for angle in -89_99..=89_99 { expect lands_only_where_it_passed(field, angle, reach, top) }
}

test "no berry lands on another on a tall board, where rounding is at its worst" {
  field = Grid { columns: each(2, 64), rows: 1000 }
  expect lands_only_where_it_passed(
    field,
    each(-89_99, 0, 30_00, 60_00, 89_99),
    each(0.6, 1.0),
    each(TopRow.all),
  )
}

test "the masks find the same contact as a search of them all" (angle: Angle, seed: u32) {
  var rng = random.new(seed)
  (field, top) = (Grid { columns: 9, rows: 12 }, each(TopRow.all))
  flights = Flights(field, Angles([angle]), 1.0)
  contacts = contacts_in_order(field, Ray(field, angle), 1.0, top)
  for _ in 0..50 {
    occupied = List.filled_by(12, row => {
      rng.next() & rng.next() & rng.next() & (cell_set.bit(top.columns_in(field, row)) - 1)
    })

    first = flights.first_contact(0, flights.ray(0), occupied, top)
    found: Contact? = if first.place == branch { none } else { first }
    expect found == contacts.first_where(contact => cell_set.has(occupied, contact.cell()))
  }
}

test "the shortcuts change nothing, whichever berry is in the way" (angle: Angle, reach: Reach) {
  field = Grid { columns: each(2, 3, 8), rows: 7 }
  top = each(TopRow.all)
  flights = Flights(field, Angles([angle, -60_00, 0, 30_00]), reach)
  for index in 0..flights.angles.size {
    ray = flights.ray(index)
    var occupied = cell_set.empty(field.rows)
    expect flights.first_contact(index, ray, occupied, top)
      == flights.careful_contact(index, occupied, top)
    for contact in reverse contacts_in_order(field, ray, reach, top) {
      occupied[contact.cell().row] |= cell_set.bit(contact.cell().column)
      expect flights.first_contact(index, ray, occupied, top) == contact
      expect flights.careful_contact(index, occupied, top) == contact

      end = ray.point_at(contact.distance)
      expect ray.path(contact.distance).last() == end
      landing = nearest_neighbor(field, contact.cell(), end, top)
      expect flights.cell_beside(contact, end, top) == landing
      expect flights.landing_at(contact, end, occupied, top) == landing
    }
  }
}

// No flight is known to get here, so the berry is made to stop in the middle of the cluster.
test "a flight that went through a berry isn't quietly given another cell" {
  field = Grid { columns: 4, rows: 3 }
  contact = Contact { distance: 1.0, place: place_of(0, 2) }
  end = Point { x: 2.0, y: 1.2 }
  flights = Flights(field, Angles([0]), 0.8)
  expect flights.landing_at(contact, end, [0b1111, 0b101], :long) == Cell { row: 1, column: 1 }

  sim.allow_panics(1)
  expect tasks.isolated(() => flights.landing_at(contact, end, [0b1111, 0b011], :long)) fails _
}
