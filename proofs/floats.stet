// What floats have in common with the whole numbers that stand for them: their order, and how
// little is lost by dropping their last bits.

part of quadkey

spec fn compare_alike(a: F64, b: F64, whole_a: Int, whole_b: Int) -> Bool {
  (a < b) == (whole_a < whole_b) and (a > b) == (whole_a > whole_b)
}

proof fn larger_float_is_larger(a: F64, b: F64) {
  require a < b
  claim whole(a) < whole(b)

  spec (low, high) = (exponent_of(a), exponent_of(b))

  // Digits only start with a 0 at the lowest exponent, so a higher one settles it.
  prove (low == high and digits_of(a) < digits_of(b))
    or (low < high and digits_of(b) >= 1 << 52)
    or (low > high and digits_of(a) <= -(1 << 52)) by bits
}

proof fn order_is_kept(a: F64, b: F64) {
  require not a.is_nan(), not b.is_nan()
  claim compare_alike(a, b, whole(a), whole(b))

  if a < b { larger_float_is_larger(a, b) } else if b < a { larger_float_is_larger(b, a) }
}

proof fn shift_keeps_order(longitude: F64, shift: F64, side: F64) {
  require -360.0 <= longitude <= 360.0, is_shift(shift), -180.0 <= side <= 180.0
  claim compare_alike(shifted(longitude, shift), side, whole(longitude) + whole(shift), whole(side))

  if shift == 0.0 {
    order_is_kept(longitude, side)
  } else if comes_round(longitude, shift) {
    order_is_kept(exact_sum(longitude, shift), side)
  } else {
    stays_beyond(longitude, shift, side)
  }
}

// A longitude that doesn't come round is moved beyond every side, whether or not it's rounded.
proof fn stays_beyond(longitude: F64, shift: F64, side: F64) {
  require (shift == 360.0 and -180.0 < longitude <= 360.0)
    or (shift == -360.0 and -360.0 <= longitude < 180.0)
  require -180.0 <= side <= 180.0
  claim if shift > 0.0 { longitude + shift > side } else { longitude + shift < side }
  claim if shift > 0.0 {
    whole(longitude) + whole(shift) > whole(side)
  } else {
    whole(longitude) + whole(shift) < whole(side)
  }

  prove whole(-180.0) == -whole(180.0) and whole(-360.0) == -whole(360.0)

  // The longitude is past one limit, so a whole turn takes it past the other.
  if shift > 0.0 {
    order_is_kept(longitude, -180.0)
    order_is_kept(side, 180.0)
  } else {
    order_is_kept(longitude, 180.0)
    order_is_kept(side, -180.0)
  }
}

// How far out a product can be, if each factor is out by at most two units.
proof fn rough_product(a: Int, b: Int, exact_a: Int, exact_b: Int) {
  spec unit = rough_unit()

  require (exact_a - a * unit).abs() <= 2 * unit, (exact_b - b * unit).abs() <= 2 * unit

  claim (exact_a * exact_b - a * b * unit * unit).abs()
    <= (2 * (a.abs() + b.abs()) + 4) * unit * unit

  (error_a, error_b) = (exact_a - a * unit, exact_b - b * unit)
  prove (a * error_b).abs() <= 2 * a.abs() * unit
  prove (b * error_a).abs() <= 2 * b.abs() * unit
  prove (error_a * error_b).abs() <= 4 * unit * unit
}

// Dividing a total by 2^count moves its remainder into the part that's been dropped, which is still
// worth less than 1.
proof fn drop_bits(total: Int, kept: Int, dropped: Int, exponent: Int, count: Int) {
  require exponent >= 0, count >= 0, 0 <= dropped < 1 << exponent

  spec remainder = total - kept * (1 << count)

  require 0 <= remainder < 1 << count

  claim total * (1 << exponent) == kept * (1 << (exponent + count)) + remainder * (1 << exponent)
  claim 0 <= dropped + remainder * (1 << exponent) < 1 << (exponent + count)
  claim (remainder * (1 << exponent) > 0) == (remainder > 0)
}
