import ./grid { Grid }

test "a cell that belonged to an earlier window doesn't widen a later one" {
  board = Board.parse(Grid { columns: 9, rows: 2 }, "R R . . . . . R R")
  (left, under_left, right) =
    (Cell { row: 0, column: 2 }, Cell { row: 1, column: 0 }, Cell { row: 0, column: 6 })
  var matcher = Matcher(board, Targets(board, 'R', 3))
  expect matcher.select(left) and matcher.is_alike(under_left) and not matcher.is_alike(right)
  expect matcher.select(right) and not matcher.is_alike(under_left)
  expect matcher.matched_count() == 3 and matcher.dropped_count() == 0
}
