// New rows come in at the branch, and push the rest down.
part of board

// Every berry is at its cell after the move. A new one that drops at once is in both lists.
pub data Push {
  // These are in reading order.
  added: List<Berry>,
  // The lowest row comes first, and each is from left to right.
  dropped: List<Berry>,
}

// The new rows count from 0, and it's the topmost one that's named.
pub type PushError = row_too_long(Int) | no_room

pub PushError is Shown {
  fn text(self) -> Text {
    match self {
      :row_too_long(row) => "new row {row} has more cells than fit"
      :no_room => "there's no room on the board for that many rows"
    }
  }
}

// Returns how many rows can be pushed in, which is how many are empty below the lowest berry.
pub fn Board.room(self) -> Int {
  claim 0 <= result <= @grid.rows
  claim every row in @grid.rows - result..@grid.rows { @occupied[row] == 0 }
  claim result == @grid.rows or @occupied[@grid.rows - result - 1] != 0

  @grid.rows - @depth
}

// Takes the new rows from the top one down. Each lists colors or gaps from the left, and the rest
// of it is empty. Nothing matches, but whatever doesn't hang from the branch afterward drops.
pub fn Board.push(edit self, rows: [List<Color?>]) -> Push fails PushError {
  claim never panics
  claim terminates
  claim @grid == old @grid

  // A row that's too long is reported before a lack of room, and a refusal changes nothing.
  claim succeeds == ((old self).fits_first(rows, rows.size) and rows.size <= (old self).room())
  claim if fails :no_room { (old self).fits_first(rows, rows.size) }
  claim if fails :row_too_long(row) {
    0 <= row < rows.size
      and (old self).fits_first(rows, row)
      and not (old self).fits_first(rows, row + 1)
  }

  claim if fails { self == old self }

  // The new berries are those that the rows list, and an odd push switches the top row.
  claim if succeeds {
    every berry: Berry { result.added.has(berry) == is_listed(berry, rows) }
  }

  claim if succeeds { (@top_row == old @top_row) == (rows.size % 2 == 0) }

  // No berry appears or vanishes, and none matches. Each one stays or drops, and an old one is
  // straight below where it was.
  claim if succeeds {
    (old self).berry_count() + result.added.size == @berry_count() + result.dropped.size
  }

  claim if succeeds {
    every berry: Berry {
      Int((old self).holds_above(berry, rows.size)) + Int(result.added.has(berry))
        == Int(@holds(berry)) + Int(result.dropped.has(berry))
    }
  }

  claim if succeeds { @keeps_shape_of(old self, rows.size) }

  // No berry is left floating, and none drops that touches the branch or a berry that stays.
  claim if succeeds { connection.hangs_from_branch(@occupied, @top_row) }
  claim if succeeds {
    every berry in result.dropped { play_rules.is_cut_off(berry.cell, self) }
  }

  top = @top_row.after_push(rows.size)
  for row, cells in rows {
    if cells.size > top.columns_in(@grid, row) { fail :row_too_long(row) }
  }

  if rows.size > @room() { fail :no_room }

  @lower(rows.size)
  added = @fill(rows)
  Push { added, dropped: settle.drop_loose(edit self) }
}

// This many of the new rows have no more cells than fit. They carry on the pattern of long and
// short rows above the board's top row.
spec fn Board.fits_first(self, rows: [List<Color?>], count: Int) -> Bool {
  every row in 0..min(count, rows.size) { rows[row].size <= @columns_in((rows.size - row) % 2) }
}

spec fn is_listed(berry: Berry, rows: [List<Color?>]) -> Bool {
  Cell { row, column } = berry.cell
  0 <= row < rows.size and 0 <= column < rows[row].size and rows[row][column] == berry.color
}

// The board has this berry in the same column, but this many rows higher.
spec fn Board.holds_above(self, berry: Berry, count: Int) -> Bool {
  0 <= count <= berry.cell.row
    and @get(Cell { ..berry.cell, row: berry.cell.row - count }) == berry.color
}

// Under the top row that a push leaves, a cell that has moved down is as far from the left wall,
// and has the same neighbor on each side. So berries that touched before still touch.
spec fn Board.keeps_shape_of(self, before: Board, count: Int) -> Bool {
  0 <= count <= before.grid.rows and every cell: Cell {
    if before.has(cell) {
      spec lowered = Cell { ..cell, row: cell.row + count }
      identical(@center(lowered).x, before.center(cell).x) and every side: Side {
        spec beside = neighbor(cell, side, before.top_row)
        neighbor(lowered, side, @top_row) == Cell { ..beside, row: beside.row + count }
      }
    }
  }
}

// Moves every berry straight down, which leaves this many empty rows at the top.
fn Board.lower(edit self, count: Size) {
  proved require count <= @room()
  claim @grid == old @grid and @top_row == (old @top_row).after_push(count)
  claim @berry_count() == (old self).berry_count()
  claim every berry: Berry { @holds(berry) == (old self).holds_above(berry, count) }
  claim every row in 0..count { @occupied[row] == 0 }

  @top_row = @top_row.after_push(count)
  if @depth == 0 { return }
  @depth += count
  @occupied[..@depth].rotate_right(count)
  @colors[..@depth].rotate_right(count)
}

// Puts berries in the empty rows at the top, and returns them in reading order.
fn Board.fill(edit self, rows: [List<Color?>]) -> List<Berry> {
  proved require rows.size <= @grid.rows
  proved require every row in 0..rows.size {
    rows[row].size <= @columns_in(row) and @occupied[row] == 0
  }

  claim @grid == old @grid and @top_row == old @top_row
  claim @berry_count() == (old self).berry_count() + result.size
  claim every berry: Berry { result.has(berry) == is_listed(berry, rows) }
  claim every berry: Berry {
    @holds(berry) == ((old self).holds(berry) or is_listed(berry, rows))
  }

  var added = List<Berry>()
  for row, cells in rows {
    for column, content in cells {
      invariant @berry_count() == (old self).berry_count() + added.size
      invariant every berry: Berry {
        @holds(berry) == ((old self).holds(berry) or added.has(berry))
      }

      invariant every berry: Berry {
        added.has(berry)
          == (is_listed(berry, rows)
            and (berry.cell.row < row or berry.cell.row == row and berry.cell.column < column))
      }

      color = content else continue
      cell = Cell { row, column }
      prove if @get(cell) is some(other) { not @holds(Berry { cell, color: other }) }
      @set(cell, color)
      added.push(Berry { cell, color })
    }
  }

  added
}
