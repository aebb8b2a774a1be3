// Neighboring flights pass nearly the same cells, so their masks are worked out together.
import ./angles { Angles }
import ./grid { Grid }
import ./ray { Angle, slope_of }

// Masks are worked out in 32-bit floats. These margins are far wider than their rounding, both near
// the launcher and in proportion far from it, so a mask never leaves out a cell.
const margin: F32 = 0.001
const slope_margin: F32 = 0.000_002

// A fan of flights. A slope is how far a flight goes to the right as it rises by one diameter, and
// theirs are all within `spread` of `slope`.
pub data Beam { slope: F32, spread: F32 }

pub fn Beam.new(leftmost: Angle, rightmost: Angle) -> Beam {
  (low, high) = (F32(slope_of(leftmost)), F32(slope_of(rightmost)))
  Beam {
    slope: (low + high) / 2.0,
    spread: (high - low) / 2.0 + slope_margin * (low.abs() + high.abs()),
  }
}

// Returns the least shift that turns each angle's index into one of this many beams.
pub fn shift_for(angles: Angles, most_beams: Int) -> Int {
  u64((angles.size - 1) / most_beams).bit_width()
}

pub fn split(angles: Angles, shift: Int) -> List<Beam> {
  List.filled_by(angles.size.ceil_div(1 << shift), beam => {
    Beam(angles.at(beam << shift), angles.at(min((beam + 1) << shift, angles.size) - 1))
  })
}

// Returns how far along a row, at most, a flight is within reach to each side of where it crosses.
pub inline fn Beam.widest_reach(self, reach: F64) -> F32 {
  slope = @slope.abs() + @spread
  F32(reach) * (1.0 + slope * slope).sqrt() + margin
}

// Where a row is, as the beams need it.
pub type Row { pub readonly height: F32, indent: F32, span: F32, periods_per_diameter: F32 }

pub inline fn Row.new(field: Grid, row: Int) -> Row {
  span = F32(field.columns - 1)
  Row {
    height: F32(1.0 + grid.row_height * F64(field.rows - 1 - row)),
    indent: 0.5 * F32(row & 1),
    span,
    periods_per_diameter: 0.5 / span,
  }
}

// Returns the first column within `radius` of where a slope crosses the row, and the one after the
// last. One range covers any number of bounces, since no mirror image is nearer than the cell.
pub inline fn Row.columns_near(self, slope: F32, radius: F32) -> (u8, u8) {
  unfolded = 0.5 * @span + slope * @height
  periods = (unfolded * @periods_per_diameter).round_half_even()
  crossing = (unfolded - 2.0 * @span * periods).abs() - @indent
  (column_from(crossing - radius), column_from(crossing + radius))
}

inline fn column_from(position: F32) -> u8 { u8(position.ceil().to_int_clamped(0, 64)) }
