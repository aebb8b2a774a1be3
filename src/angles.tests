fn safest_of(allowed: [Angle]) -> (Int, Int) { Angles(allowed).safest(0, allowed.size - 1) }

test "of two angles with the same margin, the straighter is safest, and then the left one" {
  expect safest_of([1_00, 2_00, 3_00, 4_00]) == (1, 1_00)
  expect safest_of([-4_00, -3_00, -2_00, -1_00]) == (2, 1_00)
  expect safest_of([-2_00, -1_00, 1_00, 2_00]) == (1, 1_00)
}

test "every aim selects the nearest of evenly spaced angles" {
  step = each(1, 2, 7, 10, 5999, 179_98)
  angles = Angles(List.filled_by(179_98 / step + 1, index => Angle(step * index - 89_99)))
  for aim in angles.first..=angles.last {
    expect -step < 2 * (aim - angles.at(angles.nearest(aim))) <= step
  }
}

test "a falling or repeated step isn't taken for an even one" {
  expect Angles([2_00, 1_00, 0]) == Angles([0, 1_00, 2_00])
  expect Angles([5, 5, 5]) == Angles([5])
}
