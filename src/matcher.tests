import random
import ./board { Berry }
import ./grid { Grid }

test "a cell that belonged to an earlier window doesn't widen a later one" {
  board = Board.parse(Grid { columns: 9, rows: 2 }, "R R . . . . . R R")
  (left, under_left, right) =
    (Cell { row: 0, column: 2 }, Cell { row: 1, column: 0 }, Cell { row: 0, column: 6 })
  var matcher = Matcher(board, Targets(board, 'R', 3))
  expect matcher.select(left) and matcher.is_alike(under_left) and not matcher.is_alike(right)
  expect matcher.select(right) and not matcher.is_alike(under_left)
  expect matcher.matched_count() == 3 and matcher.dropped_count() == 0
}

// Returns the berries on the board that a landing matches, which may be none.
fn matched_by(board: Board, landing: Cell, match_size: MatchSize) -> List<Cell> {
  var after = copy board
  removal = settle.settle(edit after, Berry { cell: landing, color: 0 }, match_size)
  removal.matched.map(berry => berry.cell).filter(cell => cell != landing)
}

test "two landings are alike exactly if they match the same berries" (seed: u32) {
  var rng = random.new(seed), gaps = List<Cell>()
  var board = Board(Grid { columns: 64, rows: 4 }, each(TopRow.all))
  first_column = each(0, 59)
  for row in 0..3 {
    for column in first_column..min(first_column + 5, board.columns_in(row)) {
      cell = Cell { row, column }
      if column != first_column + 2 and rng.chance(0.5) {
        gaps.push(cell)
      } else {
        board.set(cell, u8(Int(rng.chance(0.3))))
      }
    }
  }

  match_size = 2 + rng.below(4)
  groups = gaps.map(cell => matched_by(board, cell, match_size))
  var matcher = Matcher(board, Targets(board, 0, match_size))
  for selected, group in groups {
    expect matcher.select(gaps[selected]) == not group.is_empty()
    for index, other in groups { expect matcher.is_alike(gaps[index]) == (other == group) }
  }
}
