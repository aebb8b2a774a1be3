// Accounts for every angle in a hint's search, while flying only a few of them.
import ./board { Board, Color }
import ./cell_set { Mask }
import ./flight { Flights }
import ./hint { Hint, Search }
import ./ray { Image }
import ./settle { MatchSize }
import ./stop { Stop }

type Sweep { flights: read Flights, cluster: [Mask], search: Search }

pub fn best_hint(flights: Flights, board: Board, color: Color, match_size: MatchSize) -> Hint? {
  search = Search(board, color, match_size, flights.angles)
  var sweep = Sweep { flights, cluster: board.cluster(), search }
  sweep.cover(0, flights.angles.size - 1)
  sweep.search.finish(index => flights.landing(index, board.cluster()))
}

// Finds the windows among these angles. Each step goes to the next arc, or else as far as a window
// would have to reach to be the best.
fn Sweep.cover(edit self, first: Size, last: Size) {
  var left = @stop_at(first)
  @search.visit(first, left.cell)
  while left.index < last {
    needed = @search.must_reach(left.index + 1)
    if needed > last { break }
    right = @stop_at(min(max(@arc_end(left) + 1, max(needed, left.index + 1)), last))
    @advance(left, right)
    left = right
  }

  @search.close_window(left.index)
}

// Takes the search from one stop to another. The estimates only choose which flights to try, so a
// poor one costs time and can't change the answer.
fn Sweep.advance(edit self, left: Stop, right: Stop) {
  if right.index == left.index + 1 { return @search.visit(right.index, right.cell) }
  if left.meets(right) or @search.is_hopeless(left.index + 1, right.index - 1) {
    if left.cell == right.cell or @search.is_unchanged_by(right.cell) { return }
  }

  is_hidden = right.distance < left.distance and not right.contact.is_beside(left.contact)
  estimate = if is_hidden { @left_edge(right) } else { @arc_end(left) }
  middle = @stop_at(
    if left.index - 1 <= estimate <= right.index {
      estimate.clamp(left.index + 1, right.index - 1)
    } else {
      (left.index + right.index) / 2
    }
  )
  @advance(left, middle)
  @advance(middle, right)
}

fn Sweep.stop_at(self, index: Size) -> Stop {
  ray = @flights.ray(index)
  contact = @flights.first_contact(index, ray, @cluster)
  cell = contact.landing(ray)
  landing = ray.image_of(cell, contact.distance)
  Stop {
    index,
    distance: contact.distance,
    cell,
    landing,
    contact: if contact.cell.row < 0 {
      Image { ..landing, row: -1 }
    } else {
      ray.image_of(contact.cell, contact.distance)
    },
  }
}

// Estimates the last flight that stops on the same arc.
fn Sweep.arc_end(self, stop: Stop) -> Int {
  @turned(stop, stop.turn_to_arc_end(@flights.ray(stop.index), @flights.reach))
}

// Estimates the last flight that passes to the left of this stop's berry.
fn Sweep.left_edge(self, stop: Stop) -> Int {
  @turned(stop, stop.turn_to_left_edge(@flights.ray(stop.index), @flights.reach))
}

inline fn Sweep.turned(self, stop: Stop, turn: F64) -> Int {
  aim = @flights.angles.at(stop.index) + turn.floor().to_int_clamped(-180_00, 180_00)
  index = @flights.angles.nearest(aim)
  index - Int(@flights.angles.at(index) > aim)
}
