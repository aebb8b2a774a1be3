// The plain game agrees with the package only up to rounding. This pins the last bit of each point,
// and each tie that rounding decides, by trying every berry with the same floating-point steps that
// define a flight in src/ray.stet, and none of the package's masks or shortcuts.
import bankshot { Angle, Board, Cell, Grid, Launcher, Point, Preview, Reach, Rules, TopRow }
import random
import ./plain { Game }
import ./samples

type Line { grid: Grid, start: Point, span: F64, sign: F64, sin: F64, cos: F64 }

fn Line.new(grid: Grid, angle: Angle) -> Line {
  last_row = Cell { row: grid.rows - 1, column: 0 }.center().y
  radians = (F64(angle.abs()) / 100.0).to_radians()
  Line {
    grid,
    start: Point { x: F64(grid.columns) / 2.0, y: last_row + 1.0 },
    span: F64(grid.columns - 1),
    sign: if angle < 0 { -1.0 } else { 1.0 },
    sin: radians.sin(),
    cos: radians.cos(),
  }
}

fn Line.point_at(self, distance: F64) -> Point {
  sideways = distance * @sin
  bounces = (sideways / @span + 0.5).floor()
  heading = if bounces % 2.0 == 0.0 { @sign } else { -@sign }
  Point { x: @start.x + heading * (sideways - bounces * @span), y: @start.y - distance * @cos }
}

fn Line.distance_to(self, center: Point, reach: F64) -> F64 {
  direct = @sign * (center.x - @start.x)
  height = @start.y - center.y
  (period, near_edge) = (2.0 * @span, (height * @sin - reach) / @cos)
  var least = F64.infinity()
  for sideways in [direct, @span - direct] {
    first = sideways + period * (((near_edge - sideways) / period).floor() + 1.0)
    miss = first * @cos - height * @sin
    if miss >= reach { continue }
    least = min(least, first * @sin + height * @cos - max(reach * reach - miss * miss, 0.0).sqrt())
  }

  least
}

// They're listed from left to right.
fn neighbors(game: Game, cell: Cell) -> List<Cell> {
  (row, left) = (cell.row, cell.column - 1 + Int(game.is_short(cell.row)))
  [
    Cell { row, column: cell.column - 1 },
    Cell { row: row + 1, column: left },
    Cell { row: row - 1, column: left },
    Cell { row: row + 1, column: left + 1 },
    Cell { row: row - 1, column: left + 1 },
    Cell { row, column: cell.column + 1 },
  ].filter(other => other.row >= 0 and 0 <= other.column < game.columns_in(other.row))
}

fn nearest(cells: [Cell], point: Point, board: Board) -> Cell {
  var best = cells[0]
  for cell in cells {
    gap = point.squared_distance(board.center(cell))
    if gap < point.squared_distance(board.center(best)) - 1e-9 { best = cell }
  }

  best
}

fn exact_preview(game: Game, angle: Angle) -> Preview {
  (line, board) = (Line(game.grid, angle), Board(game.grid, game.top_row))
  to_branch = (line.start.y - 0.5) / line.cos
  contact = game.berries
    .map((cell, _) => (line.distance_to(board.center(cell), game.rules.reach), cell))
    .filter(((distance, _)) => distance <= to_branch)
    .min_by(((distance, cell)) => (distance, -cell.row, cell.column))
  flown = contact.map(((distance, _)) => distance) else to_branch
  end = line.point_at(flown)

  var path: List<Point> = [line.point_at(0.0)], sideways = line.span / 2.0
  while sideways < flown * line.sin {
    path.push(line.point_at(sideways / line.sin))
    sideways += line.span
  }

  path.push(end)
  landing = match contact {
    some((_, cell)) => nearest(neighbors(game, cell), end, board)
    none if game.is_short(0) =>
      nearest(List.filled_by(game.columns_in(0), column => Cell { row: 0, column }), end, board)
    none => Cell { row: 0, column: (end.x - 1e-9).floor().to_int() else panic("x is finite") }
  }

  Preview { angle, path, landing: if landing.row < game.grid.rows { landing } else { none } }
}

test "a preview is exactly what a search of every berry finds" (seed: u32) {
  var rng = random.new(seed)
  top_row = each(TopRow.all)
  game = if rng.chance(0.5) {
    samples.game(edit rng, top_row)
  } else {
    samples.large_game(edit rng, top_row)
  }

  board = samples.board_of(game)
  allowed = samples.angles(edit rng, 1 << rng.below(11)) + samples.round_angles
  launcher = Launcher(game.grid, allowed, game.rules)
  for angle in allowed.last_items(30) {
    exact = exact_preview(game, angle)
    expect launcher.preview(board, angle) == exact
    expect launcher.landing(board, angle) == exact.landing
  }
}

// Returns how near the whole line comes to a cell.
fn Line.miss(self, center: Point) -> F64 {
  direct = @sign * (center.x - @start.x)
  height = @start.y - center.y
  misses = [direct, @span - direct].map(sideways => {
    laps = ((height * @sin / @cos - sideways) / (2.0 * @span)).round()
    ((sideways + 2.0 * @span * laps) * @cos - height * @sin).abs()
  })

  min(misses[0], misses[1])
}

fn expect_exact_grazes(empty: Board, angle: Angle, depth: F64) {
  for column in 0..empty.columns_in(1) {
    cell = Cell { row: 1, column }
    expect_exact_beside(
      empty,
      angle,
      cell,
      Line(empty.grid, angle).miss(empty.center(cell)) + depth,
    )
  }
}

// Tries a board with just this berry, if the rules allow that reach.
fn expect_exact_beside(empty: Board, angle: Angle, cell: Cell, wanted_reach: F64) {
  reach = Reach.of(wanted_reach) else return
  game = Game {
    grid: empty.grid,
    rules: Rules { reach },
    top_row: empty.top_row,
    berries: Map.of_pairs([(cell, u8(0))]),
  }

  launcher = Launcher(game.grid, [angle], game.rules)
  expect launcher.preview(samples.board_of(game), angle) == exact_preview(game, angle)
}

// The masks are made in 32-bit floats, so they'd lose such a berry without their margins. One of
// those matters near the launcher, and the other far from it.
test "a berry that's only just grazed stops the flight" (seed: u32) {
  var rng = random.new(seed)
  (rows, widest) = each((4, 2_00), (3000, 88_00))
  angle: Angle = [-1, 1][rng.below(2)] * (widest - rng.below(2_00))
  expect_exact_grazes(Board(Grid { columns: 64, rows }, each(TopRow.all)), angle, 1e-8)
}

test "a graze that rounding decides goes as a search of every berry finds" (seed: u32) {
  var rng = random.new(seed)
  grid = Grid { columns: 2 + rng.below(8), rows: 2 + rng.below(20) }
  empty = Board(grid, each(TopRow.all))
  for angle in samples.angles(edit rng, 50) {
    for depth in [-1e-5, -1e-15, 0.0, 1e-15, 1e-5] { expect_exact_grazes(empty, angle, depth) }
  }
}

test "of a berry and the branch, the one that's a hair nearer stops the flight" (seed: u32) {
  var rng = random.new(seed)
  grid = Grid { columns: 2 + rng.below(8), rows: 1 + rng.below(20) }
  empty = Board(grid, each(TopRow.all))
  for angle in samples.angles(edit rng, 20) {
    line = Line(grid, angle)
    arrival = line.point_at((line.start.y - 0.5) / line.cos)
    for column in 0..empty.columns_in(0) {
      cell = Cell { row: 0, column }
      for depth in [-1e-5, -1e-7, -1e-15, 0.0, 1e-15, 1e-7, 1e-5] {
        expect_exact_beside(empty, angle, cell, (arrival.x - empty.center(cell).x).abs() + depth)
      }
    }
  }
}
