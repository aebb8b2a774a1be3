// The angles that a game allows, and which of them each aim of the player's selects.
import ./ray { Angle }

// They're in order from left to right, with no repeats.
pub type Angles {
  pub readonly size: Int where 0 < it < 180_00,
  first: Angle,
  last: Angle,
  spacing: Spacing,
} where first <= last

// Evenly spaced angles need no list.
type Spacing = even(Step) | listed(List<Angle>)

// To divide by a step's size, multiply by its inverse and drop 32 bits.
type Step { size: Int where 0 < it < 180_00, inverse: Int where 0 < it <= 1 << 32 }

// Some neighboring angles, by their indexes.
pub data Span { first: Int, last: Int }

pub fn Angles.new(allowed: [Angle]) -> Angles {
  require allowed.size > 0

  if even_step(allowed) is some(step) {
    return Angles {
      size: allowed.size,
      first: allowed[0],
      last: allowed[allowed.size - 1],
      spacing: :even(step),
    }
  }

  var values = allowed.sorted()
  values.dedup()
  (size, first, last) = (values.size, values[0], values[values.size - 1])
  spacing: Spacing = if even_step(values) is some(step) { :even(step) } else { :listed(values) }
  Angles { size, first, last, spacing }
}

pub inline fn Angles.at(self, index: Int) -> Angle {
  require 0 <= index < @size

  match @spacing {
    :even(step) => @first + index * step.size
    :listed(values) => values[index]
  }
}

// Returns the index of the nearest angle. A tie goes to the left.
pub inline fn Angles.nearest(self, aim: Int) -> Int {
  within = aim.clamp(@first, @last)
  match @spacing {
    :even(step) => ((within - @first + (step.size - 1) / 2) * step.inverse) >> 32
    :listed(values) => {
      right = values.partition_point(angle => angle < within)
      right - Int(right > 0 and 2 * within <= values[right - 1] + values[right])
    }
  }
}

// Returns how many of the angles are at this aim or to its left.
pub inline fn Angles.count_up_to(self, aim: Int) -> Int {
  index = @nearest(aim)
  index + Int(@at(index) <= aim)
}

// Of the angles from `first` to `last`, returns the index of the one that an aim can stray furthest
// from and still select one of them, and how far that is. A tie goes to the straighter angle.
pub fn Angles.safest(self, first: Int, last: Int) -> (Int, Int) {
  require 0 <= first <= last < @size

  (leftmost, rightmost) = (@first_aim(first), @last_aim(last))
  left = @nearest((leftmost + rightmost) >> 1)
  right = min(left + 1, last)
  left_margin = min(@at(left) - leftmost, rightmost - @at(left))
  right_margin = min(@at(right) - leftmost, rightmost - @at(right))
  if (right_margin, -@at(right).abs()) > (left_margin, -@at(left).abs()) {
    (right, right_margin)
  } else {
    (left, left_margin)
  }
}

// Returns the leftmost aim that selects this angle, without going past the first angle.
pub inline fn Angles.first_aim(self, index: Int) -> Int {
  if index == 0 { @first } else { @last_aim(index - 1) + 1 }
}

// Returns the rightmost aim that selects this angle, without going past the last angle.
pub inline fn Angles.last_aim(self, index: Int) -> Int {
  (@at(index) + @at(min(index + 1, @size - 1))) >> 1
}

// Returns the step from each angle to the next, if they rise evenly.
simd fn even_step(values: [Angle]) -> Step? {
  require values.size > 0

  size = if values.size == 1 { 1 } else { values[1] - values[0] }
  var differences = 0
  for index in 1..values.size { differences |= (values[index] - values[index - 1]) ^ size }
  if size <= 0 or differences != 0 { return none }
  Step { size, inverse: (1 << 32).ceil_div(size) }
}
