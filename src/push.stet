// New rows come in at the branch, and push the rest down.
part of board

// Every berry is at its cell after the move. A new one that drops at once is in both lists.
pub data Push {
  // These are in reading order.
  added: List<Berry>,
  // The lowest row comes first, and each is from left to right.
  dropped: List<Berry>,
}

// The new rows count from 0, and it's the topmost one that's named.
pub type PushError = row_too_long(Int) | no_room

pub PushError is Shown {
  fn text(self) -> Text {
    match self {
      :row_too_long(row) => "new row {row} has more cells than fit"
      :no_room => "there's no room on the board for that many rows"
    }
  }
}

// Returns how many rows can be pushed in, which is how many are empty below the lowest berry.
pub fn Board.room(self) -> Int { @grid.rows - @depth }

// Takes the new rows from the top one down. Each lists colors or gaps from the left, and the rest
// of it is empty. Nothing matches, but whatever doesn't hang from the branch afterward drops.
pub fn Board.push(edit self, rows: [List<Color?>]) -> Push fails PushError {
  top = @top_row.after_push(rows.size)
  for row, cells in rows {
    if cells.size > top.columns_in(@grid, row) { fail :row_too_long(row) }
  }

  if rows.size > @room() { fail :no_room }

  @lower(rows.size)
  added = @fill(rows)
  var dropped = settle.drop_loose(edit self)
  dropped.sort_by_int(settle.lowest_first)
  Push { added, dropped }
}

// Moves every berry straight down, which leaves this many empty rows at the top.
fn Board.lower(edit self, count: Size) {
  proved require count <= @room()

  @top_row = @top_row.after_push(count)
  if @depth == 0 { return }
  @depth += count
  @occupied[..@depth].rotate_right(count)
  @colors[..@depth].rotate_right(count)
}

// Puts berries in the empty rows at the top, and returns them in reading order.
fn Board.fill(edit self, rows: [List<Color?>]) -> List<Berry> {
  proved require rows.size <= @grid.rows
  proved require every row in 0..rows.size { rows[row].size <= @columns_in(row) }

  var added = List<Berry>()
  for row, cells in rows {
    for column, berry in cells {
      color = berry else continue
      cell = Cell { row, column }
      @set(cell, color)
      added.push(Berry { cell, color })
    }
  }

  added
}
