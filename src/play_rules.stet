// What may match in a throw, and what may drop in a throw or a push. These definitions are only for
// claims.
import ./board { Berry, Board }
import ./cell_set { Mask, contains }
import ./connection { is_connected }
import ./grid { Cell, Side, neighbor }

// The group has the thrown berry, and is in one piece. Its other berries have the same color, and
// every berry of that color that touches it is in it.
pub spec fn is_group(group: [Mask], board: Board, thrown: Berry) -> Bool {
  contains(group, thrown.cell)
    and is_connected(group, thrown.cell.row, cell_set.bit(thrown.cell.column), board.top_row)
    and (every cell: Cell {
      if contains(group, cell) { cell == thrown.cell or board.get(cell) == thrown.color }
    })
    and every cell: Cell {
      if contains(group, cell) {
        every side: Side {
          if board.get(neighbor(cell, side, board.top_row)) == thrown.color {
            contains(group, neighbor(cell, side, board.top_row))
          }
        }
      }
    }
}

// The match is the whole group if that's large enough, and otherwise nothing.
pub spec fn is_matched(berry: Berry, group: [Mask], thrown: Berry, match_size: Int) -> Bool {
  cell_set.count(group) >= match_size
    and contains(group, berry.cell)
    and berry.color == thrown.color
}

// The cell touches neither the branch nor any of the board's berries.
pub spec fn is_cut_off(cell: Cell, board: Board) -> Bool {
  board.has(cell)
    and cell.row > 0
    and every side: Side { board.get(neighbor(cell, side, board.top_row)) is none }
}
