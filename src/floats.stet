// Turns floats into whole numbers and back. A region's arithmetic is done on those.

part of quadkey

// A finite float is its digits times 2 to the power of its exponent, times 2^-1074.
fn digits_of(number: F64) -> Int {
  claim -(1 << 53) < result < 1 << 53

  bits = number.bits()
  fraction = Int(bits & ((1 << 52) - 1))
  magnitude = if (bits >> 52) & 0x7ff == 0 { fraction } else { (1 << 52) + fraction }
  if bits >> 63 == 1 { -magnitude } else { magnitude }
}

fn exponent_of(number: F64) -> Int { max(Int((number.bits() >> 52) & 0x7ff) - 1, 0) }

// Every finite float is a whole multiple of the smallest one. This is that multiple.
spec fn whole(number: F64) -> Int { digits_of(number) * (1 << exponent_of(number)) }

// The exponents of the floats from 128 up to 256, whose last digit is worth 2^-45, and of those
// from 256 up to 512, whose last digit is worth 2^-44.
const exponent_of_180 = exponent_of(180.0)
const exponent_of_360 = exponent_of(360.0)

// A u64 has this many more bits than a float has digits.
const spare_bits = 64 - 53

// Takes a number in units of 2^-45, which is the last digit of 180.
fn float_of(units: Int) -> F64 {
  require -(1 << 55) < units < 1 << 55

  spec fits = -(1 << 53) < units < 1 << 53
  claim if fits {
    not result.is_nan() and whole(result) == units * (1 << exponent_of_180)
  }

  if units == 0 { return 0.0 }
  magnitude = u64(units.abs())
  zeros = Int(magnitude.leading_zeros())
  sign_bit: u64 = if units < 0 { 1 << 63 } else { 0 }

  // Each place that the digits move up to fill a float lowers the exponent by one. Their leading 1
  // carries into the exponent's field, which holds one more than `exponent_of` gives.
  digits = (magnitude <<% zeros) >> spare_bits
  exponent = exponent_of_180 - (zeros - spare_bits)
  number = F64.from_bits(sign_bit + (u64(exponent) << 52) + digits)
  proof if fits {
    prove zeros >= spare_bits
      and not number.is_nan()
      and exponent_of(number) == exponent
      and digits_of(number) == units << (zeros - spare_bits) by bits
    shift_of_sum(zeros - spare_bits, exponent)
  }

  number
}

// The number in units of 2^-44, which is the last digit of 360, rounded down. It's none if the
// number is 512 or more from 0.
inline fn rough(number: F64) -> Int? {
  claim if result is some(units) {
    -(1 << 53) <= units < 1 << 53 and 0 <= whole(number) - units * rough_unit() < rough_unit()
  }

  count = exponent_of_360 - exponent_of(number)
  if count < 0 { return none }
  units = digits_of(number) >> min(count, 63)
  proof drop_bits(digits_of(number), units, 0, exponent_of(number), count)
  units
}

spec fn rough_unit() -> Int { 1 << exponent_of_360 }
