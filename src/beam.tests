// A strip is only wrong if rounding carries a cell across its edge, which a random reach almost
// never shows. So these measure each cell in 64-bit floats, and pick a reach that's a hair off.
import random { Rng }
import ./grid { Cell, TopRow }
import ./ray { Angle, slope_of }

const hair = 1e-7

// One row of a grid, and a beam that goes to the right with one of its flights.
type Crossing { field: Grid, row: Int, top: TopRow, beam: Beam, slope: F64 }

// The row may be next to the launcher, or 65,000 rows above it.
fn Crossing.new(edit rng: Rng, top: TopRow) -> Crossing {
  field = Grid { columns: 2 + rng.below(63), rows: 1 + rng.below(1 << rng.below(17)) }
  low: Angle = rng.below(min(1 << rng.below(16), 90_00))
  high: Angle = min(low + rng.below(1 << rng.below(6)), 89_99)
  angle = [low, high, (low + high) / 2][rng.below(3)]
  Crossing {
    field,
    row: rng.below(field.rows),
    top,
    beam: Beam(slope_of(low), slope_of(high)),
    slope: (F64(angle) / 100.0).to_radians().tan(),
  }
}

fn Crossing.has(self, strip: Strip, column: Int) -> Bool {
  var firsts = [u8(0); 1], ends = [u8(0); 1]
  find_halves(@field, @row, [strip], edit firsts, edit ends)
  firsts[0] <= Cell { row: @row, column }.halves(@top) < ends[0]
}

// Returns how far the cell's nearest mirror images are to the right of the flight, in their row.
fn Crossing.offsets(self, column: Int) -> List<F64> {
  height = 1.0 + F64(0.75).sqrt() * F64(@field.rows - 1 - @row)
  span = F64(@field.columns - 1)
  (flight, cell) = (span / 2.0 + @slope * height, @top.center(Cell { row: @row, column }).x - 0.5)
  wall = 2.0 * span * (flight / (2.0 * span)).round()
  [wall - 2.0 * span, wall, wall + 2.0 * span].flat_map(x => [x - cell - flight, x + cell - flight])
}

// Returns how near the flight comes to the cell, before it's this far above the cell's center.
fn Crossing.closest(self, column: Int, limit: F64) -> F64 {
  distances = @offsets(column).map(offset => {
    rise = min(offset * @slope / (1.0 + @slope * @slope), limit)
    (offset - @slope * rise).hypot(rise)
  })

  distances.min() else panic("a cell has images")
}

fn each_cell(seed: u32, check: fn(Crossing, Int)) {
  var rng = random.new(seed)
  for top in TopRow.all.repeat(100) {
    crossing = Crossing(edit rng, top)
    for column in 0..top.columns_in(crossing.field, crossing.row) { check(crossing, column) }
  }
}

test "a cell that's only just within reach of a flight is passed" (seed: u32) {
  each_cell(seed, (crossing, column) => {
    reach = Reach.of(max(crossing.closest(column, F64.infinity()) + hair, 0.6)) else return
    expect crossing.has(crossing.beam.passed(reach), column)
  })
}

test "a berry doesn't stop a flight that only just gets into the row above" (seed: u32) {
  lowest_corner_above = F64(0.75).sqrt() - F64(1.0 / 3.0).sqrt()
  each_cell(seed, (crossing, column) => {
    reach = Reach.of(min(crossing.closest(column, lowest_corner_above) - hair, 1.0)) else return
    expect not crossing.has(crossing.beam.stopped_by(reach), column)
  })
}

// A straight throw can run along a cell's side, and still land there.
test "a cell is crossed if a flight so much as touches its hexagon" (seed: u32) {
  side_corner = F64(1.0 / 12.0).sqrt()
  each_cell(seed, (crossing, column) => {
    width = max(0.5 + side_corner * crossing.slope, 2.0 * side_corner * crossing.slope)
    if crossing.offsets(column).any(offset => offset.abs() <= width) {
      expect crossing.has(crossing.beam.crossed(), column)
    }
  })
}
