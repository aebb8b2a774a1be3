// The angles that a game allows, and which of them each aim of the player's selects.
part proofs/angles

import ./ray { Angle }

// There are fewer than 18,000 different angles.
pub type Index = Int where 0 <= it < 180_00

pub type Angles {
  pub readonly size: Index,
  pub readonly first: Angle,
  pub readonly last: Angle,
  values: List<ShortAngle>,
  even_step: Step?,
} where first <= last and size == values.size and size > 0
  claim are_rising(@values) and @first == @values[0] and @last == @values[@size - 1]
  claim if @even_step is some(step) { are_even(@values, step) }

// They're in order from left to right, with no repeats.
spec fn are_rising(values: [ShortAngle]) -> Bool {
  every right in 0..values.size {
    every left in 0..right { values[left] < values[right] }
  }
}

spec fn are_even(values: [ShortAngle], step: Step) -> Bool {
  every index in 0..values.size { values[index] == values[0] + index * step.size }
}

type ShortAngle = i16 where -90_00 < it < 90_00

// To round a distance to a number of steps, add `rounding`, multiply by `inverse` and drop 32 bits.
type Step { size: Int where 0 < it < 180_00, rounding: u16, inverse: Int where 0 < it <= 1 << 32 }
  claim @rounding == (@size - 1) / 2 and 0 <= @inverse * @size - (1 << 32) < @size

// Some neighboring angles, by their indexes.
pub data Span { first: Index, last: Index }

pub spec fn Span.size(self) -> Int { max(@last - @first + 1, 0) }

pub spec fn Span.is_within(self, angle_count: Int) -> Bool { @first <= @last < angle_count }

pub simd fn Angles.new(allowed: [Angle]) -> Angles {
  require allowed.size > 0
  claim never panics
  claim every angle: Angle { allowed.has(angle) == result.has(angle) }

  var values = allowed.map(angle => ShortAngle(angle))
  var even_step = step_of(values)
  if even_step is none {
    values.sort()
    values.dedup()
    even_step = step_of(values)
  }

  proof rising_values_spread(values)
  Angles { size: values.size, first: values[0], last: values[values.size - 1], values, even_step }
}

pub spec fn Angles.has(self, angle: Int) -> Bool { @values.any(value => value == angle) }

// The angle is allowed, and none is nearer to the aim, or as near and further left.
pub spec fn Angles.is_nearest(self, angle: Int, aim: Int) -> Bool {
  @has(angle) and every other in @values {
    ((angle - aim).abs(), angle) <= ((other - aim).abs(), Int(other))
  }
}

pub inline fn Angles.at(self, index: Index) -> Angle {
  require index < @size

  @values[index]
}

// Returns the index of the nearest angle. A tie goes to the left.
pub inline fn Angles.nearest(self, aim: Int) -> Index {
  claim never panics
  claim result < @size and @first_aim(result) <= aim.clamp(@first, @last) <= @last_aim(result)
  claim @is_nearest(@at(result), aim)

  within = aim.clamp(@first, @last)
  step = @even_step else return nearest_by_search(@values, within)
  proof inverse_divides(within - @first + step.rounding, step)
  ((within - @first + step.rounding) * step.inverse) >> 32
}

// Returns how many of the angles are at this aim or to its left.
pub inline fn Angles.count_up_to(self, aim: Int) -> Index {
  claim never panics
  claim result <= @size

  index = @nearest(aim)
  index + Int(@at(index) <= aim)
}

// Of the angles from `first` to `last`, returns the index of the one that an aim can stray furthest
// from and still select one of them, and how far that is. A tie goes to the straighter angle.
pub fn Angles.safest(self, first: Index, last: Index) -> (Int, Int) {
  require first <= last < @size
  claim never panics
  claim first <= result.0 <= last and result.1 == @margin_of(result.0, first, last) >= 0
  claim every other in first..=last { @margin_of(other, first, last) <= result.1 }

  (leftmost, rightmost) = (@first_aim(first), @last_aim(last))
  left = @nearest((leftmost + rightmost) >> 1)
  right = min(left + 1, last)
  left_margin = min(@at(left) - leftmost, rightmost - @at(left))
  right_margin = min(@at(right) - leftmost, rightmost - @at(right))
  if (right_margin, -@at(right).abs()) > (left_margin, -@at(left).abs()) {
    (right, right_margin)
  } else {
    (left, left_margin)
  }
}

// How far an aim can stray from this angle, and still select one from `first` to `last`.
pub spec fn Angles.margin_of(self, index: Index, first: Index, last: Index) -> Int {
  min(@at(index) - @first_aim(first), @last_aim(last) - @at(index))
}

// This checks `margin_of` from the player's side: each aim within the margin selects one of those
// angles, and an aim that's one step further selects another, or is past the outermost.
pub proof fn margin_is_exact(angles: Angles, index: Index, first: Index, last: Index, aim: Int) {
  require first <= index <= last < angles.size

  spec margin = angles.margin_of(index, first, last)
  claim if (aim - angles.at(index)).abs() <= margin { angles.selects(aim, first, last) }
  claim not angles.selects(angles.at(index) - margin - 1, first, last)
    or not angles.selects(angles.at(index) + margin + 1, first, last)
}

spec fn Angles.selects(self, aim: Int, first: Index, last: Index) -> Bool {
  @first <= aim <= @last and first <= @nearest(aim) <= last
}

// Returns the leftmost aim that selects this angle, without going past the first angle.
pub inline fn Angles.first_aim(self, index: Index) -> Int {
  require index < @size

  if index == 0 { @first } else { ((@at(index - 1) + @at(index)) >> 1) + 1 }
}

// Returns the rightmost aim that selects this angle, without going past the last angle.
pub inline fn Angles.last_aim(self, index: Index) -> Int {
  require index < @size

  if index + 1 < @size { (@at(index) + @at(index + 1)) >> 1 } else { @last }
}

fn nearest_by_search(values: [ShortAngle], aim: Angle) -> Index {
  proved require 0 < values.size < 180_00 and aim <= values[values.size - 1]
  claim never panics

  right = values.partition_point(angle => angle < aim)
  right - Int(right > 0 and 2 * aim <= values[right - 1] + values[right])
}

// Returns the step from each angle to the next, if they rise evenly.
inline fn step_of(values: [ShortAngle]) -> Step? {
  require values.size > 0
  claim if result is some(step) { are_even(values, step) and are_rising(values) }

  size: i16 = if values.size == 1 { 1 } else { values[1] - values[0] }
  var differences: i16 = 0
  for index in 1..values.size {
    invariant differences != 0 or every done in 0..index { values[done] == values[0] + done * size }

    // Without this, the proof is lost in some programs that add the package.
    proof no_difference(differences, values[index] - values[index - 1], size)

    // The prover doesn't always multiply this out by itself.
    prove index * size == (index - 1) * size + size
    differences |= (values[index] - values[index - 1]) ^ size
  }

  if size <= 0 or differences != 0 { return none }
  Step { size, rounding: u16((size - 1) / 2), inverse: (1 << 32).ceil_div(size) }
}
