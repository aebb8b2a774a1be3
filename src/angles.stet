// The angles that a game allows, and which of them each aim of the player's selects.
import ./ray { Angle }

// There are fewer than 18,000 different angles.
pub type Index = Int where 0 <= it < 180_00

// They're in order from left to right, with no repeats.
pub type Angles {
  pub readonly size: Index,
  pub readonly first: Angle,
  pub readonly last: Angle,
  values: List<ShortAngle>,
  even_step: Step?,
} where first <= last and size == values.size and size > 0

type ShortAngle = i16 where -90_00 < it < 90_00

// To round a distance to a number of steps, add `rounding`, multiply by `inverse` and drop 32 bits.
type Step { rounding: u16, inverse: Int where 0 < it <= 1 << 32 }

// Some neighboring angles, by their indexes.
pub data Span { first: Index, last: Index }

pub simd fn Angles.new(allowed: [Angle]) -> Angles {
  require allowed.size > 0

  var values = allowed.map(angle => ShortAngle(angle))
  var even_step = step_of(values)
  if even_step is none {
    values.sort()
    values.dedup()
    even_step = step_of(values)
  }

  Angles { size: values.size, first: values[0], last: values[values.size - 1], values, even_step }
}

pub inline fn Angles.at(self, index: Index) -> Angle { @values[index] }

// Returns the index of the nearest angle. A tie goes to the left.
pub inline fn Angles.nearest(self, aim: Int) -> Index {
  within = aim.clamp(@first, @last)
  step = @even_step else return nearest_by_search(@values, within)
  ((within - @first + step.rounding) * step.inverse) >> 32
}

// Returns how many of the angles are at this aim or to its left.
pub inline fn Angles.count_up_to(self, aim: Int) -> Index {
  index = @nearest(aim)
  index + Int(@at(index) <= aim)
}

// Of the angles from `first` to `last`, returns the index of the one that an aim can stray furthest
// from and still select one of them, and how far that is. A tie goes to the straighter angle.
pub fn Angles.safest(self, first: Index, last: Index) -> (Int, Int) {
  require first <= last < @size

  (leftmost, rightmost) = (@first_aim(first), @last_aim(last))
  left = @nearest((leftmost + rightmost) >> 1)
  right = min(left + 1, last)
  left_margin = min(@at(left) - leftmost, rightmost - @at(left))
  right_margin = min(@at(right) - leftmost, rightmost - @at(right))
  if (right_margin, -@at(right).abs()) > (left_margin, -@at(left).abs()) {
    (right, right_margin)
  } else {
    (left, left_margin)
  }
}

// Returns the leftmost aim that selects this angle, without going past the first angle.
pub inline fn Angles.first_aim(self, index: Index) -> Int {
  if index == 0 { @first } else { ((@at(index - 1) + @at(index)) >> 1) + 1 }
}

// Returns the rightmost aim that selects this angle, without going past the last angle.
pub inline fn Angles.last_aim(self, index: Index) -> Int {
  if index + 1 < @size { (@at(index) + @at(index + 1)) >> 1 } else { @last }
}

fn nearest_by_search(values: [ShortAngle], aim: Angle) -> Index {
  right = values.partition_point(angle => angle < aim)
  right - Int(right > 0 and 2 * aim <= values[right - 1] + values[right])
}

// Returns the step from each angle to the next, if they rise evenly.
inline fn step_of(values: [ShortAngle]) -> Step? {
  require values.size > 0

  size: i16 = if values.size == 1 { 1 } else { values[1] - values[0] }
  var differences: i16 = 0
  for index in 1..values.size { differences |= (values[index] - values[index - 1]) ^ size }
  if size <= 0 or differences != 0 { return none }
  Step { rounding: u16((size - 1) / 2), inverse: (1 << 32).ceil_div(size) }
}
