import random
import ./grid { Cell, Side }

fn flooded(within: [Mask], seed_row: Int, seeds: Mask, top: TopRow = :long) -> List<Mask> {
  var reached = List.filled(within.size, u64.max_value())  // What it held mustn't matter.
  flood(edit reached, within, seed_row, seeds, top)
  reached
}

fn cells_of(set: [Mask]) -> List<Cell> {
  List
    .filled_by(64 * set.size, n => Cell { row: n / 64, column: n % 64 })
    .filter(cell => cell_set.has(set, cell))
}

// The plain version visits one cell at a time.
fn plain_flood(within: [Mask], seed_row: Int, seeds: Mask, top: TopRow) -> Set<Cell> {
  allowed = Set.of(cells_of(within))
  var reached = Set<Cell>()
  var waiting = cells_of([seeds]).map(seed => Cell { ..seed, row: seed_row })
  while waiting.pop() is some(cell) {
    if not allowed.has(cell) or reached.has(cell) { continue }
    reached.add(cell)
    for side in Side.all { waiting.push(grid.neighbor(cell, side, top)) }
  }

  reached
}

test fill_runs {
  0b0000_0100, 0b1110_1110 => 0b0000_1110
  0b0100_1010, 0b1110_1110 => 0b1110_1110
  0b0001_0001, 0b1110_1110 => 0
  1 << 63, u64.max_value() => u64.max_value()
  1, u64.max_value()       => u64.max_value()
}

test "a flood doesn't wrap from one wall to the other" {
  expect flooded([1 | (1 << 63), 1 << 62, 1], 0, 1) == [1, 0, 0]
  expect flooded([1 | (1 << 63), 1 << 62, 1], 0, 1 << 63) == [1 << 63, 1 << 62, 0]
}

test "a flood follows a hook back upward" {
  hook: List<Mask> = [0b00001, 0b1001, 0b10001, 0b1111]
  expect flooded(hook, 0, 1) == hook
}

// With half of the cells filled, groups are at their most winding.
test "it reaches the same cells as the plain version" (seed: u32) {
  var rng = random.new(seed)
  within = List.filled_by(1 + rng.below(12), _ => rng.next())
  top = each(TopRow.all)
  seed_row = rng.below(within.size)
  seeds = rng.next() & rng.next() & rng.next() & rng.next()
  expect Set.of(cells_of(flooded(within, seed_row, seeds, top)))
    == plain_flood(within, seed_row, seeds, top)
}

test "a flood follows one strand that winds down and up a tall board" {
  rows = 1001
  var strand = List.filled(rows, u64(0x1111_1111_1111_1111))
  strand[0] |= 0x00e0_e0e0_e0e0_e0e0
  strand[rows - 1] |= 0x0e0e_0e0e_0e0e_0e0e
  expect flooded(strand, 0, 1) == strand

  strand[500] &= ~cell_set.bit(0)
  expect cell_set.count(flooded(strand, 0, 1)) == 500
}
