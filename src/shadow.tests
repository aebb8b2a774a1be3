import random
import ./flight { Flights }

test "no angle is ruled out of the cell that it lands in" (seed: u32, reach: Reach) {
  var rng = random.new(seed)
  field = Grid { columns: 2 + rng.below(63), rows: 1 + rng.below(1 << rng.below(8)) }
  angles = Angles(List.filled_by(300, _ => Angle(rng.below(179_99) - 89_99)))
  (flights, shadows) = (Flights(field, angles, reach), Shadows(field, angles, reach))
  (depth, top) = (rng.below(field.rows), each(TopRow.all))
  occupied = List.filled_by(field.rows, row => {
    if row < depth {
      (rng.next() & rng.next()) >> (64 - top.columns_in(field, row))
    } else {
      0
    }
  })

  for index in 0..angles.size {
    landing = flights.landing(index, occupied, top)
    var targets = cell_set.empty(depth + 1)
    targets[landing.row] = cell_set.bit(landing.column)
    spans = shadows.spans_toward(targets, occupied, top)
    expect spans.any(span => span.first <= index <= span.last)
    for next in 1..spans.size { expect spans[next].first > spans[next - 1].last + 1 }
  }
}
