import ./grid { Grid }

test "a cell that belonged to an earlier window doesn't widen a later one" {
  board = Board.parse(Grid { columns: 9, rows: 2 }, "R R . . . . . R R")
  (left, under_left, right) =
    (Cell { row: 0, column: 2 }, Cell { row: 1, column: 0 }, Cell { row: 0, column: 6 })
  landings = [left, under_left, right, right, right, under_left, under_left]
  allowed = Angles(List.filled_by(landings.size, index => Angle(1_00 * index)))
  var search = Search(board, 'R', 3, allowed)
  for index, landing in landings { search.visit(index, landing) }
  search.close_window(landings.size - 1)
  hint = search.finish(index => landings[index])
  expect hint
    == Hint { angle: 3_00, margin: 1_49, landing: right, matched_count: 3, dropped_count: 0 }
}
