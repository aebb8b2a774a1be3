// A slow and obvious version of the game, which shares no code with the package. It flies a berry
// from wall to wall, and keeps the cluster in a Map.
import bankshot { Berry, Cell, Color, Effect, Grid, Point, Push, PushError, Rules, TopRow }

pub data Game { grid: Grid, rules: Rules, top_row: TopRow = :long, berries: Map<Cell, Color> }

pub fn Game.is_short(self, row: Int) -> Bool { (row % 2 == 0) == (@top_row == :short) }

pub fn Game.columns_in(self, row: Int) -> Int { @grid.columns - Int(@is_short(row)) }

pub fn Game.center(self, cell: Cell) -> Point {
  indent = if @is_short(cell.row) { 1.0 } else { 0.5 }
  Point { x: indent + F64(cell.column), y: 0.5 + F64(cell.row) * F64(0.75).sqrt() }
}

pub fn distance(a: Point, b: Point) -> F64 { (a.x - b.x).hypot(a.y - b.y) }

pub fn Game.path(self, angle: Int) -> List<Point> {
  radians = (F64(angle) / 100.0).to_radians()
  width = F64(@grid.columns)
  var at = Point { x: width / 2.0, y: @center(Cell { row: @grid.rows - 1, column: 0 }).y + 1.0 }
  var heading = Point { x: radians.sin(), y: -radians.cos() }
  var points: List<Point> = [at]
  loop {
    wall = if heading.x > 0.0 { width - 0.5 } else { 0.5 }
    to_wall = if angle == 0 { F64.infinity() } else { (wall - at.x) / heading.x }
    to_contact = @distance_to_contact(at, heading)
    leg = min(to_wall, to_contact)
    at = Point { x: at.x + leg * heading.x, y: at.y + leg * heading.y }
    points.push(at)
    if to_contact <= to_wall { return points }
    heading.x = -heading.x
  }
}

fn Game.distance_to_contact(self, at: Point, heading: Point) -> F64 {
  var least = (0.5 - at.y) / heading.y
  for cell, _ in @berries {
    (x, y) = (@center(cell).x - at.x, @center(cell).y - at.y)
    ahead = x * heading.x + y * heading.y
    aside = x * heading.y - y * heading.x
    if ahead > 0.0 and aside.abs() < @rules.reach {
      least = min(least, ahead - (@rules.reach * @rules.reach - aside * aside).sqrt())
    }
  }

  least
}

// The berry takes the empty cell that's nearest to where it stops, or the left one of two.
pub fn Game.landing(self, angle: Int) -> Cell? {
  stop = @path(angle).last() else panic("a path has an end")
  var nearest: Cell? = none, least = F64.infinity()
  for row in 0..=@grid.rows {
    for column in 0..@columns_in(row) {
      cell = Cell { row, column }
      gap = distance(@center(cell), Point { ..stop, x: stop.x - 1e-12 })
      if gap < least and not @berries.has(cell) {
        least = gap
        nearest = if row < @grid.rows { cell } else { none }
      }
    }
  }

  nearest
}

pub fn nearest_angle(allowed: [Int], aim: Int) -> Int {
  allowed.min_by(angle => ((angle - aim).abs(), angle)) else panic("an angle is allowed")
}

// Returns the effects that follow the bounces, or none if there's no room.
pub fn Game.throw(edit self, angle: Int, color: Color) -> List<Effect>? {
  landing = try @landing(angle)
  @berries[landing] = color
  var effects: List<Effect> = [:stuck(Berry { cell: landing, color })]

  group = @connected([landing], @cells().filter(cell => @berries.get(cell) == color))
  if group.size >= @rules.match_size {
    for cell in group.sorted_by(cell => (distance(@center(cell), @center(landing)) * 1e4).round()) {
      effects.push(:matched(@pick(cell)))
    }
  }

  for cell in @loose().sorted_by(cell => -cell.row) { effects.push(:dropped(@pick(cell))) }
  effects
}

// While a throw's effects are over the limit, the last bounce goes. A berry's effect never does.
pub fn Game.listed(self, all: [Effect]) -> List<Effect> {
  var effects = copy all
  while @rules.effect_limit is some(limit) and effects.size > limit {
    last = effects.find_last_where(effect => effect is :bounced(_)) else break
    _ = effects.remove(last)
  }

  effects
}

pub fn Game.room(self) -> Int {
  @grid.rows - (@cells().last().map(cell => cell.row + 1) else 0)
}

pub fn Game.refusal(self, rows: [List<Color?>]) -> PushError? {
  for row, cells in rows {
    // The new rows carry on the pattern above the old top row.
    if cells.size > @columns_in(row - rows.size) { return :row_too_long(row) }
  }

  if rows.size > @room() { :no_room } else { none }
}

// Slides the rows in one at a time, and lets nothing drop until the last is in.
pub fn Game.push(edit self, rows: [List<Color?>]) -> Push {
  for cells in reverse rows {
    @top_row = if @top_row == :long { :short } else { :long }
    @berries =
      Map.of_pairs(@berries.map((cell, color) => (Cell { ..cell, row: cell.row + 1 }, color)))
    for column, berry in cells {
      if berry is some(color) { @berries[Cell { row: 0, column }] = color }
    }
  }

  added = @cells()
    .filter(cell => cell.row < rows.size)
    .map(cell => Berry { cell, color: @berries.get(cell) else panic("the cell has a berry") })
  var dropped = List<Berry>()
  for cell in @loose().sorted_by(cell => -cell.row) { dropped.push(@pick(cell)) }
  Push { added, dropped }
}

fn Game.loose(self) -> List<Cell> {
  hanging = Set.of(@connected(@cells().filter(cell => cell.row == 0), @cells()))
  @cells().filter(cell => not hanging.has(cell))
}

fn Game.cells(self) -> List<Cell> { @berries.keys().sorted_by(cell => (cell.row, cell.column)) }

fn Game.pick(edit self, cell: Cell) -> Berry {
  Berry { cell, color: @berries.swap_remove(cell) else panic("the cell has a berry") }
}

// Returns the cells that a chain of touching cells links to one of the starts.
fn Game.connected(self, starts: [Cell], cells: [Cell]) -> List<Cell> {
  var unreached = Set.of(cells), waiting = copy starts
  while waiting.pop() is some(cell) {
    if not unreached.has(cell) { continue }
    _ = unreached.swap_remove(cell)
    for row in cell.row - 1..=cell.row + 1 {
      for column in cell.column - 1..=cell.column + 1 {
        other = Cell { row, column }
        if distance(@center(cell), @center(other)) < 1.01 { waiting.push(other) }
      }
    }
  }

  cells.filter(cell => not unreached.has(cell))
}
