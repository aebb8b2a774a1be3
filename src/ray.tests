const field = Grid { columns: 5, rows: 9 }

fn is_near(a: Point, b: Point) -> Bool { a.squared_distance(b) < 1e-18 }

test "a berry bounces when its edge meets a wall" {
  ray = Ray(field, 45_00)
  path = ray.path(ray.distance_to_branch())
  bounces = path[1..path.size - 1]
  expect bounces.size == 2 and ray.bounce_count(ray.distance_to_branch(), none) == 2
  expect is_near(bounces[0], Point { x: 4.5, y: ray.start.y - 2.0 })
  expect is_near(bounces[1], Point { x: 0.5, y: ray.start.y - 6.0 })
}

test "a straight throw between two cells takes the left one" {
  between = Ray(Grid { columns: 4, rows: 3 }, 0)
  expect branch_cell(between.grid, between.point_at(between.distance_to_branch()), :long)
    == Cell { row: 0, column: 1 }

  ray = Ray(field, 0)
  overhead = Cell { row: 0, column: 2 }
  expect ray.distance_to(overhead, 0.8, :long)
      .map(it => nearest_neighbor(field, overhead, ray.point_at(it), :long))
    == grid.neighbor(overhead, :lower_left, :long)
}

test "a berry that meets the branch at a wall takes the end of a short top row" {
  (x, column) = each((0.5, 0), (1.5, 0), (1.501, 1), (4.5, 3))
  rounding = if x == 1.5 { 0.0 } else { each(-1e-6, 0.0, 1e-6) }
  expect branch_cell(field, Point { x: x + rounding, y: 0.5 }, :short) == Cell { row: 0, column }
}

test "passing at exactly the reach isn't a touch" {
  expect Ray(field, 0).distance_to(Cell { row: 4, column: each(1, 3) }, 1.0, :long) is none
}

test "a touch is at the reach, and nothing earlier is closer" (angle: Angle) {
  ray = Ray(Grid { columns: 3, rows: 4 }, angle)
  cell = Cell { row: each(0..4), column: each(0..2) }
  top = each(TopRow.all)
  touch = ray.distance_to(cell, 0.8, top)
  if touch is some(distance) {
    expect (ray.point_at(distance).squared_distance(top.center(cell)) - 0.64).abs() < 1e-9
  }

  clear = touch else ray.distance_to_branch()
  for step in 0..200 {
    expect ray.point_at(clear * F64(step) / 200.0).squared_distance(top.center(cell)) > 0.64
  }
}
