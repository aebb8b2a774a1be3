import random

// Whichever contact stops the berry, it sticks in a cell that it had already found empty.
fn lands_only_where_it_passed(grid: Grid, flight: Flight) -> Bool {
  var passed = List.filled(grid.rows, u64(0))
  for contact in flight.contacts {
    landing = contact.landing()
    if landing.row != grid.rows and not cell_set.has(passed, landing) { return false }
    passed[contact.row] |= cell_set.bit(contact.column)
  }

  cell_set.has(passed, flight.branch_cell)
}

test "no board could make a berry land on another" (
  columns: grid.ColumnCount,
  angle: Angle,
  reach: Reach,
) {
  field = Grid { columns, rows: each(1, 2, 9) }
  expect lands_only_where_it_passed(field, Flight(field, angle, reach))
}

test "nor at any angle, on the narrowest boards" {
  field = Grid { columns: each(2, 3), rows: 4 }
  reach = each(0.6, 1.0)
  for angle in -89_99..=89_99 {
    expect lands_only_where_it_passed(field, Flight(field, angle, reach))
  }
}

test "nor on a tall board, where rounding is at its worst" {
  field = Grid { columns: each(2, 64), rows: 1000 }
  flight = Flight(field, each(-89_99, 0, 30_00, 60_00, 89_99), each(0.6, 1.0))
  expect lands_only_where_it_passed(field, flight)
}

test "the masks find the same contact as a search of them all" (angle: Angle, seed: u32) {
  var rng = random.new(seed)
  flight = Flight(Grid { columns: 9, rows: 12 }, angle, 1.0)
  for _ in 0..50 {
    occupied = List.filled_by(12, _ => rng.next() & rng.next() & rng.next())
    expect flight.first_contact(occupied)
      == flight.contacts.first_where(contact => cell_set.has(occupied, contact.cell()))
  }
}
