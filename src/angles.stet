// The angles that a game allows, and which of them each aim of the player's selects.
import ./ray { Angle }

// They're in order from left to right, with no repeats.
pub type Angles { pub readonly size: Size, values: List<Angle> }
  where size == values.size and size > 0

pub fn Angles.new(allowed: [Angle]) -> Angles {
  require allowed.size > 0

  var values = allowed.sorted()
  values.dedup()
  Angles { size: values.size, values }
}

pub fn Angles.at(self, index: Int) -> Angle { @values[index] }

// Returns the index of the nearest angle. A tie goes to the left.
pub fn Angles.nearest(self, aim: Int) -> Int {
  right = @values.partition_point(angle => angle < aim)
  if right > 0 and (right == @values.size or aim <= @last_aim(right - 1)) {
    right - 1
  } else {
    right
  }
}

// Of the angles from `first` to `last`, returns the index of the one that an aim can stray furthest
// from and still select one of them, and how far that is. A tie goes to the straighter angle.
pub fn Angles.safest(self, first: Int, last: Int) -> (Int, Int) {
  require 0 <= first <= last < @values.size

  leftmost = if first == 0 { @values[0] } else { @last_aim(first - 1) + 1 }
  rightmost = @last_aim(last)
  var best = first, widest = -1
  for index in first..=last {
    angle = @values[index]
    margin = min(angle - leftmost, rightmost - angle)
    if margin > widest or (margin == widest and angle.abs() < @values[best].abs()) {
      (best, widest) = (index, margin)
    }
  }

  (best, widest)
}

// Returns the rightmost aim that selects this angle, without going past the last angle.
fn Angles.last_aim(self, index: Int) -> Int {
  angle = @values[index]
  next = @values.get(index + 1) else return angle
  (angle + next).floor_div(2)
}
