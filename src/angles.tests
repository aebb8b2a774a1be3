fn safest_of(allowed: [Angle]) -> (Int, Int) { Angles(allowed).safest(0, allowed.size - 1) }

test "of two angles with the same margin, the straighter is safest, and then the left one" {
  expect safest_of([1_00, 2_00, 3_00, 4_00]) == (1, 1_00)
  expect safest_of([-4_00, -3_00, -2_00, -1_00]) == (2, 1_00)
  expect safest_of([-2_00, -1_00, 1_00, 2_00]) == (1, 1_00)
}
