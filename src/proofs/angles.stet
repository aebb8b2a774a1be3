// The arithmetic behind the claims on angles.
part of angles

proof fn rising_values_spread(values: [ShortAngle]) {
  require are_rising(values)
  claim every index in 0..values.size { values[index] >= values[0] + index }
}

proof fn inverse_divides(distance: Int, step: Step) {
  require 0 <= distance < 1 << 15

  spec steps = (distance * step.inverse) >> 32
  claim steps * step.size <= distance < (steps + 1) * step.size
}

proof fn no_difference(differences: i16, step: i16, size: i16) {
  claim (differences | (step ^ size) == 0) == (differences == 0 and step == size) by bits
}
