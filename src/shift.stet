// Moves a longitude a whole turn east or west, for an outline that goes past ±180.

part of quadkey

spec fn is_shift(degrees: F64) -> Bool { degrees == 0.0 or degrees == 360.0 or degrees == -360.0 }

// This is `longitude + shift`. That doesn't round if the longitude comes round the world, but the
// prover can't follow why, so there it's added up in whole numbers.
inline fn shifted(longitude: F64, shift: F64) -> F64 {
  claim if -360.0 <= longitude <= 360.0 and is_shift(shift) { not result.is_nan() }

  if shift != 0.0 and comes_round(longitude, shift) {
    exact_sum(longitude, shift)
  } else {
    longitude + shift
  }
}

fn comes_round(longitude: F64, shift: F64) -> Bool {
  (shift == -360.0 and 180.0 <= longitude <= 360.0)
    or (shift == 360.0 and -360.0 <= longitude <= -180.0)
}

// Adds in units of the last digit of 180. That of 360 is worth two of them.
fn exact_sum(longitude: F64, shift: F64) -> F64 {
  claim if comes_round(longitude, shift) {
    not result.is_nan() and whole(result) == whole(longitude) + whole(shift)
  }

  scale = if exponent_of(longitude) == exponent_of_360 { 2 } else { 1 }
  units = scale * digits_of(longitude) + 2 * digits_of(shift)
  proof if comes_round(longitude, shift) {
    prove exponent_of_180 <= exponent_of(longitude) <= exponent_of_360
      and exponent_of(shift) == exponent_of_360 by bits
    prove -(1 << 53) < units < 1 << 53 by bits
    shift_of_sum(exponent_of_180, exponent_of(longitude) - exponent_of_180)
    prove 1 << (exponent_of(longitude) - exponent_of_180) == scale
    prove whole(longitude) == scale * digits_of(longitude) * (1 << exponent_of_180)
    prove whole(shift) == 2 * digits_of(shift) * (1 << exponent_of_180)
  }

  float_of(units)
}
