// Random games, for comparing the package with the plain version.
import bankshot { Angle, Board, Cell, Grid, Rules, TopRow }
import random { Rng }
import ./plain { Game }
import ./shorthand { evenly_spaced }

// The cluster may be empty, ragged, solid or down to the last row, and parts of it may be cut off.
pub fn game(edit rng: Rng, top_row: TopRow) -> Game {
  grid = Grid { columns: [2, 3, 5, 8, 11, 64][rng.below(6)], rows: 1 + rng.below(9) }
  rules = Rules { reach: [0.6, 0.8, 1.0][rng.below(3)], match_size: 2 + rng.below(3) }
  var sample = Game { grid, rules, top_row, berries: Map() }
  density = [0.2, 0.6, 0.8, 1.0][rng.below(4)]
  for row in 0..rng.below(grid.rows + 1) {
    for column in 0..sample.columns_in(row) {
      if rng.chance(density) { sample.berries[Cell { row, column }] = color(edit rng) }
    }
  }

  sample
}

// A cluster in the middle of a level, with a ragged edge and strands that hang far below it. At a
// reach of 0.866, the berries on both sides of a gap just close it.
pub fn large_game(edit rng: Rng, top_row: TopRow) -> Game {
  grid = Grid { columns: [2, 4, 9, 12, 17, 33, 64][rng.below(7)], rows: 10 + rng.below(51) }
  reach = [0.6, 0.8, 0.8, F64(0.75).sqrt(), 1.0, 0.6 + 0.4 * rng.float()][rng.below(6)]
  var sample = Game {
    grid,
    rules: Rules { reach, match_size: 2 + rng.below(4) },
    top_row,
    berries: Map(),
  }

  for column in 0..grid.columns {
    depth = grid.rows / 3 + rng.below(if rng.chance(0.2) { grid.rows / 2 } else { 3 })
    for row in 0..depth {
      cell = Cell { row, column }
      if column < sample.columns_in(row) and rng.chance(0.9) {
        sample.berries[cell] = color(edit rng)
      }
    }
  }

  sample
}

// A few rows of berries, far above the launcher.
pub fn tall_game(edit rng: Rng, top_row: TopRow) -> Game {
  grid = Grid { columns: 5 + rng.below(20), rows: 100 + rng.below(150) }
  var sample = Game {
    grid,
    rules: Rules { reach: 0.6 + 0.4 * rng.float() },
    top_row,
    berries: Map(),
  }

  for row in 0..2 + rng.below(4) {
    for column in 0..sample.columns_in(row) {
      if rng.chance(0.8) { sample.berries[Cell { row, column }] = color(edit rng) }
    }
  }

  sample
}

// These run along the grid's own lines, where ties are likeliest.
pub const round_angles: List<Angle> = [-60_00, -45_00, -30_00, 0, 30_00, 45_00, 60_00]

// An empty cell's color bits are 0, and the others differ from that in just one bit.
pub const colors: [u8; 3] = [0, 1, 128]

pub fn color(edit rng: Rng) -> u8 { colors[rng.below(3)] }

pub fn angles(edit rng: Rng, count: Size) -> List<Angle> {
  List.filled_by(count, _ => Angle(rng.below(179_99) - 89_99))
}

// Hundreds of angles in order, evenly spaced or not.
pub fn dense_angles(edit rng: Rng) -> List<Angle> {
  count = 100 + rng.below(1500)
  if rng.chance(0.3) { return Set.of(angles(edit rng, count)).keys().sorted() }
  step = if rng.chance(0.3) { 1 + rng.below(10) } else { 179_98 / count }
  first = rng.below(179_99 - step * count) - 89_99
  evenly_spaced(first, step, count)
}

// Returns the package's board with the same berries as a plain game.
pub fn board_of(sample: Game) -> Board {
  var board = Board(sample.grid, sample.top_row)
  for cell, berry in sample.berries { board.set(cell, berry) }
  board
}

// Returns a plain game with the same berries as the package's board, and the default rules.
pub fn game_of(board: Board) -> Game {
  var sample = Game { grid: board.grid, rules: Rules {}, top_row: board.top_row, berries: Map() }
  for row in 0..board.grid.rows {
    for column in 0..board.columns_in(row) {
      cell = Cell { row, column }
      if board.get(cell) is some(berry) { sample.berries[cell] = berry }
    }
  }

  sample
}

// Most of its berries float, so flights slip between them, and one often hides another.
pub fn sparse_board(edit rng: Rng, grid: Grid, top_row: TopRow) -> Board {
  var board = Board(grid, top_row)
  density = 0.05 + 0.3 * rng.float()
  for row in 0..rng.below(grid.rows + 1) {
    for column in 0..board.columns_in(row) {
      if rng.chance(density) { board.set(Cell { row, column }, color(edit rng)) }
    }
  }

  board
}
