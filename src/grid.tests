test "without a board, odd rows are one cell shorter" {
  grid = Grid { columns: 4, rows: 2 }
  expect grid.has(Cell { row: 0, column: 3 }) and grid.has(Cell { row: 1, column: 2 })

  (row, column) = each((0, 4), (1, 3), (2, 0), (-1, 0), (0, -1))
  expect not grid.has(Cell { row, column })
}

test "the first cell touches the branch and the left wall" {
  expect Cell { row: 0, column: 0 }.center() == Point { x: 0.5, y: 0.5 }
}

test "a cell has six different neighbors, each one diameter away" {
  cell = Cell { row: each(0..4), column: each(0..3) }
  top = each(TopRow.all)
  neighbors = Side.all.map(side => neighbor(cell, side, top))
  expect Set.of(neighbors).size == 6

  for other in neighbors {
    distance = top.center(other).squared_distance(top.center(cell)).sqrt()
    expect (distance - 1.0).abs() < 1e-12
  }
}

test "any cell has a center, however far off the board it is" {
  far = each(Int.min_value(), Int.max_value())
  expect Cell { row: 0, column: far }.center() == Point { x: F64(far), y: 0.5 }
}

test "a spacing is exact, even from one end of the tallest grid to the other" {
  near = Cell { row: each(0, 1), column: each(0, 62) }
  far = Cell { row: each(0, 1, 2, (1 << 32) - 2, (1 << 32) - 1), column: each(0, 1, 62) }
  top = each(TopRow.all)
  (halves, rows) = (i128(far.halves(top) - near.halves(top)), i128(far.row - near.row))
  expect 4 * i128(squared_spacing(near, far, top)) == halves * halves + 3 * rows * rows
}
