import random
import ./angles { Angles }
import ./grid { Grid }
import ./ray { Angle, Reach }

// Returns the stop of every flight, from left to right, under a cluster that's full of gaps.
fn stops_on_any_board(seed: u32, reach: Reach) -> (Flights, List<Stop>) {
  var rng = random.new(seed)
  field = Grid { columns: 2 + rng.below(10), rows: 1 + rng.below(12) }
  top = each(TopRow.all)
  step = 10 + rng.below(90)
  angles = Angles(List.filled_by(2 * (85_00 / step) + 1, n => Angle(step * (n - 85_00 / step))))
  occupied = List.filled_by(rng.below(field.rows + 1), row => {
    (rng.next() & (rng.next() | rng.next())) >> (64 - top.columns_in(field, row))
  })

  flights = Flights(field, angles, reach)
  stops = List.filled_by(angles.size, index => Stop(flights, index, occupied, top))
  (flights, stops)
}

// A hint only asks this of a few pairs, so its answer seldom shows a mistake here.
test "every flight between two stops that meet lands where one of them does" (
  seed: u32,
  reach: Reach,
) {
  (_, stops) = stops_on_any_board(seed, reach)
  for left in stops {
    var between = Set<Cell>()
    for right in stops[left.index..] {
      if left.meets(right) {
        expect between.all(cell => cell == left.cell or cell == right.cell)
      }

      expect left.meets(right) == right.meets(left)
      between.add(right.cell)
    }
  }
}

test "when an arc is sure to end at a flight, those before it land alike" (
  seed: u32,
  reach: Reach,
) {
  (flights, stops) = stops_on_any_board(seed, reach)
  turn: Turn = each(-1, 1)
  for inner in stops {
    end = inner.arc_end(flights, turn)
    var index = inner.index + turn, are_alike = true
    while stops.get(index) is some(outer) {
      if inner.ends_at(flights, turn, end, outer) { expect are_alike }
      are_alike = are_alike and outer.cell == inner.cell
      index += turn
    }
  }
}
