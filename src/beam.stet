// Neighboring flights pass nearly the same cells, so their masks are worked out together.
import ./grid { Grid }
import ./ray { Reach }

// Masks are worked out in 32-bit floats. These margins are wider than their rounding, both near the
// launcher and in proportion far from it, so a mask only ever errs on the safe side.
const margin: F32 = 0.001
const slope_margin: F32 = 0.000_002

// A cell is a hexagon. Its side corners are this far above and below its center, and its top and
// bottom twice as far. It's rounded up.
const corner_height: F32 = 0.2888

// A fan of flights. A slope is how far a flight goes to the right as it rises by one diameter, and
// theirs are all within `spread` of `slope`.
pub type Beam { slope: F32, spread: F32 }

// A band through the board's mirror images. At a height h above the launcher, its middle is
// `offset + slope * h` to the right, and it reaches `radius + growth * h` to each side of that.
pub type Strip { slope: F32, offset: F32 = 0.0, radius: F32, growth: F32 }

// Takes the slopes of its leftmost and rightmost flights.
pub inline fn Beam.new(low: F32, high: F32) -> Beam {
  Beam {
    slope: (low + high) / 2.0,
    spread: (high - low) / 2.0 + slope_margin * (low.abs() + high.abs()),
  }
}

// This holds the center of each cell that any of the flights comes within reach of.
pub inline fn Beam.passed(self, reach: Reach) -> Strip {
  radius = F32(reach) * length_of(@slope.abs() + @spread)
  Strip { slope: @slope, radius: radius + margin, growth: @spread }
}

// This holds the center of each cell that any of the flights goes through.
pub inline fn Beam.crossed(self) -> Strip {
  drift = corner_height * (@slope.abs() + @spread)
  Strip { slope: @slope, radius: max(0.5, drift) + drift + margin, growth: @spread }
}

// A berry whose center is in here stops all of the flights before they're as high as any part of a
// cell in the row above. It's for a beam that goes to the right.
pub inline fn Beam.stopped_by(self, reach: Reach) -> Strip {
  (radius, slope) = (F32(reach), max(@slope - @spread, 0.0))
  ceiling = F32(grid.row_height) - 2.0 * corner_height
  left = radius * length_of(slope)

  // A flight would graze a berry on its right too high up, so that one has to be nearer.
  grazes_low = radius * slope <= ceiling * length_of(slope)
  right = if grazes_low {
    left
  } else {
    (radius * radius - ceiling * ceiling).sqrt() + slope * ceiling
  }

  Strip {
    slope: @slope,
    offset: (right - left) / 2.0,
    radius: (right + left) / 2.0 - margin,
    growth: -@spread,
  }
}

// Returns how far a flight goes as it rises by one diameter.
inline fn length_of(slope: F32) -> F32 { (1.0 + slope * slope).sqrt() }

// Finds the first center in a row that's in each strip, and the one after the last. They're in half
// cells, as `Cell.halves` is, so they serve whether the row is long or short. One range covers any
// number of bounces, since no mirror image is nearer to a point than the cell itself is.
pub simd fn find_halves(
  field: Grid,
  row: Size,
  strips: [Strip],
  edit firsts: [u8],
  edit ends: [u8],
) {
  require strips.size <= firsts.size, strips.size <= ends.size

  height = F32(1.0 + grid.row_height * F64(field.rows - 1 - row))
  span = F32(field.columns - 1)
  periods_per_diameter = 0.5 / span
  for index, strip in strips {
    unfolded = 0.5 * span + strip.offset + strip.slope * height
    periods = (unfolded * periods_per_diameter).round_half_even()
    middle = (unfolded - 2.0 * span * periods).abs()
    radius = strip.radius + strip.growth * height
    firsts[index] = halves_from(middle - radius)
    ends[index] = halves_from(middle + radius)
  }
}

inline fn halves_from(position: F32) -> u8 { u8((2.0 * position).ceil().to_int_clamped(0, 127)) }
