// The plain game agrees with the package only up to rounding. This pins the last bit of each point,
// and each tie that rounding decides, by trying every berry with the first version's arithmetic.
import bankshot { Angle, Cell, Grid, Launcher, Point, Preview, Reach, Rules }
import random
import ./plain { Game }
import ./samples

type Line { grid: Grid, start: Point, span: F64, sign: F64, sin: F64, cos: F64 }

fn Line.new(grid: Grid, angle: Angle) -> Line {
  last_row = Cell { row: grid.rows - 1, column: 0 }.center().y
  radians = (F64(angle.abs()) / 100.0).to_radians()
  Line {
    grid,
    start: Point { x: F64(grid.columns) / 2.0, y: last_row + 1.0 },
    span: F64(grid.columns - 1),
    sign: if angle < 0 { -1.0 } else { 1.0 },
    sin: radians.sin(),
    cos: radians.cos(),
  }
}

fn Line.point_at(self, distance: F64) -> Point {
  sideways = distance * @sin
  bounces = (sideways / @span + 0.5).floor()
  heading = if bounces % 2.0 == 0.0 { @sign } else { -@sign }
  Point { x: @start.x + heading * (sideways - bounces * @span), y: @start.y - distance * @cos }
}

fn Line.distance_to(self, cell: Cell, reach: F64) -> F64 {
  direct = @sign * (cell.center().x - @start.x)
  height = @start.y - cell.center().y
  (period, near_edge) = (2.0 * @span, (height * @sin - reach) / @cos)
  var least = F64.infinity()
  for sideways in [direct, @span - direct] {
    first = sideways + period * (((near_edge - sideways) / period).floor() + 1.0)
    miss = first * @cos - height * @sin
    if miss >= reach { continue }
    least = min(least, first * @sin + height * @cos - max(reach * reach - miss * miss, 0.0).sqrt())
  }

  least
}

// They're listed from left to right.
fn neighbors(grid: Grid, cell: Cell) -> List<Cell> {
  (row, left) = (cell.row, cell.column - 1 + cell.row % 2)
  [
    Cell { row, column: cell.column - 1 },
    Cell { row: row + 1, column: left },
    Cell { row: row - 1, column: left },
    Cell { row: row + 1, column: left + 1 },
    Cell { row: row - 1, column: left + 1 },
    Cell { row, column: cell.column + 1 },
  ].filter(other => other.row >= 0 and 0 <= other.column < grid.columns_in(other.row))
}

fn nearest(cells: [Cell], point: Point) -> Cell {
  var best = cells[0]
  for cell in cells {
    gap = point.squared_distance(cell.center())
    if gap < point.squared_distance(best.center()) - 1e-9 { best = cell }
  }

  best
}

fn exact_preview(game: Game, angle: Angle) -> Preview {
  line = Line(game.grid, angle)
  to_branch = (line.start.y - 0.5) / line.cos
  contact = game.berries
    .map((cell, _) => (line.distance_to(cell, game.rules.reach), cell))
    .filter(((distance, _)) => distance <= to_branch)
    .min_by(((distance, cell)) => (distance, -cell.row, cell.column))
  flown = contact.map(((distance, _)) => distance) else to_branch
  end = line.point_at(flown)

  var path: List<Point> = [line.point_at(0.0)], sideways = line.span / 2.0
  while sideways < flown * line.sin {
    path.push(line.point_at(sideways / line.sin))
    sideways += line.span
  }

  path.push(end)
  landing = match contact {
    some((_, cell)) => nearest(neighbors(game.grid, cell), end)
    none => Cell { row: 0, column: (end.x - 1e-9).floor().to_int() else panic("x is finite") }
  }

  Preview { angle, path, landing: if landing.row < game.grid.rows { landing } else { none } }
}

test "a preview is exactly what a search of every berry finds" (seed: u32) {
  var rng = random.new(seed)
  game = if rng.chance(0.5) { samples.game(edit rng) } else { samples.large_game(edit rng) }
  board = samples.board_of(game)
  allowed = samples.angles(edit rng, 1 << rng.below(11)) + samples.round_angles
  launcher = Launcher(game.grid, allowed, game.rules)
  for angle in allowed.last_items(30) {
    exact = exact_preview(game, angle)
    expect launcher.preview(board, angle) == exact
    expect launcher.landing(board, angle) == exact.landing
  }
}

// Returns how near the whole line comes to a cell.
fn Line.miss(self, cell: Cell) -> F64 {
  direct = @sign * (cell.center().x - @start.x)
  height = @start.y - cell.center().y
  misses = [direct, @span - direct].map(sideways => {
    laps = ((height * @sin / @cos - sideways) / (2.0 * @span)).round()
    ((sideways + 2.0 * @span * laps) * @cos - height * @sin).abs()
  })

  min(misses[0], misses[1])
}

fn expect_exact_grazes(grid: Grid, angle: Angle, depth: F64) {
  for column in 0..grid.columns_in(1) {
    cell = Cell { row: 1, column }
    expect_exact_beside(grid, angle, cell, Line(grid, angle).miss(cell) + depth)
  }
}

// Tries a board with just this berry, if the rules allow that reach.
fn expect_exact_beside(grid: Grid, angle: Angle, cell: Cell, wanted_reach: F64) {
  reach = Reach.of(wanted_reach) else return
  game = Game { grid, rules: Rules { reach }, berries: Map.of_pairs([(cell, u8(0))]) }
  launcher = Launcher(grid, [angle], game.rules)
  expect launcher.preview(samples.board_of(game), angle) == exact_preview(game, angle)
}

// The masks are made in 32-bit floats, so they'd lose such a berry without their margins. One of
// those matters near the launcher, and the other far from it.
test "a berry that's only just grazed stops the flight" (seed: u32) {
  var rng = random.new(seed)
  (rows, widest) = each((4, 2_00), (3000, 88_00))
  angle: Angle = [-1, 1][rng.below(2)] * (widest - rng.below(2_00))
  expect_exact_grazes(Grid { columns: 64, rows }, angle, 1e-8)
}

test "a graze that rounding decides is decided as it always was" (seed: u32) {
  var rng = random.new(seed)
  grid = Grid { columns: 2 + rng.below(8), rows: 2 + rng.below(20) }
  for angle in samples.angles(edit rng, 50) {
    for depth in [-1e-5, -1e-15, 0.0, 1e-15, 1e-5] { expect_exact_grazes(grid, angle, depth) }
  }
}

test "of a berry and the branch, the one that's a hair nearer stops the flight" (seed: u32) {
  var rng = random.new(seed)
  grid = Grid { columns: 2 + rng.below(8), rows: 1 + rng.below(20) }
  for angle in samples.angles(edit rng, 20) {
    line = Line(grid, angle)
    arrival = line.point_at((line.start.y - 0.5) / line.cos)
    for column in 0..grid.columns {
      cell = Cell { row: 0, column }
      for depth in [-1e-5, -1e-7, -1e-15, 0.0, 1e-15, 1e-7, 1e-5] {
        expect_exact_beside(grid, angle, cell, (arrival.x - cell.center().x).abs() + depth)
      }
    }
  }
}
