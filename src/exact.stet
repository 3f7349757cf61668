// The sign of a sum of products of floats, with no rounding. It needs no heap and no recursion, as
// big integers would, so the proofs of a walk can tell that a region's test always returns.

part of quadkey

// This is `digits` times 2 to the power of `exponent`, in units of the smallest possible product.
type Product { digits: i128, exponent: Int }
  where -(1 << 106) <= digits <= 1 << 106 and 0 <= exponent <= 4096

fn Product.new(a: F64, b: F64) -> Product {
  claim result.value() == whole(a) * whole(b)

  Product {
    digits: i128(digits_of(a)) * i128(digits_of(b)),
    exponent: exponent_of(a) + exponent_of(b),
  }
}

fn Product.negated(self) -> Product {
  claim result.value() == -@value()

  Product { digits: -@digits, exponent: @exponent }
}

// A finite float is its digits times 2 to the power of its exponent, times 2^-1074.
fn digits_of(number: F64) -> Int {
  claim -(1 << 53) < result < 1 << 53

  bits = number.bits()
  fraction = Int(bits & ((1 << 52) - 1))
  magnitude = if (bits >> 52) & 0x7ff == 0 { fraction } else { (1 << 52) + fraction }
  if bits >> 63 == 1 { -magnitude } else { magnitude }
}

fn exponent_of(number: F64) -> Int { max(Int((number.bits() >> 52) & 0x7ff) - 1, 0) }

// This is `longitude + shift`. That doesn't round if the longitude comes round the world, but the
// prover can't follow why, so there it's added up in whole numbers.
inline fn shifted(longitude: F64, shift: F64) -> F64 {
  claim if -360.0 <= longitude <= 360.0 and is_shift(shift) { not result.is_nan() }

  if shift != 0.0 and comes_round(longitude, shift) {
    exact_sum(longitude, shift)
  } else {
    longitude + shift
  }
}

fn comes_round(longitude: F64, shift: F64) -> Bool {
  (shift == -360.0 and 180.0 <= longitude <= 360.0)
    or (shift == 360.0 and -360.0 <= longitude <= -180.0)
}

fn exact_sum(longitude: F64, shift: F64) -> F64 {
  claim if comes_round(longitude, shift) {
    not result.is_nan() and whole(result) == whole(longitude) + whole(shift)
  }

  scale = if exponent_of(longitude) == 1030 { 2 } else { 1 }
  units = scale * digits_of(longitude) + 2 * digits_of(shift)
  proof if comes_round(longitude, shift) {
    prove 1029 <= exponent_of(longitude) <= 1030 and exponent_of(shift) == 1030 by bits
    prove -(1 << 53) < units < 1 << 53 by bits
    shift_of_sum(1029, exponent_of(longitude) - 1029)
    prove 1 << (exponent_of(longitude) - 1029) == scale
    prove whole(longitude) == scale * digits_of(longitude) * (1 << 1029)
    prove whole(shift) == 2 * digits_of(shift) * (1 << 1029)
  }

  float_of(units)
}

// Takes a number in units of 2^-45.
fn float_of(units: Int) -> F64 {
  require -(1 << 55) < units < 1 << 55

  spec fits = -(1 << 53) < units < 1 << 53
  claim if fits { not result.is_nan() and whole(result) == units * (1 << 1029) }

  if units == 0 { return 0.0 }
  magnitude = u64(units.abs())
  zeros = Int(magnitude.leading_zeros())
  sign_bit: u64 = if units < 0 { 1 << 63 } else { 0 }
  number = F64.from_bits(sign_bit + (u64(1040 - zeros) << 52) + ((magnitude <<% zeros) >> 11))
  proof if fits {
    prove zeros >= 11
      and not number.is_nan()
      and exponent_of(number) == 1040 - zeros
      and digits_of(number) == units << (zeros - 11) by bits
    shift_of_sum(zeros - 11, 1040 - zeros)
  }

  number
}

// The number in units of 2^-44, rounded down, or none if it's 512 or more from 0.
inline fn rough(number: F64) -> Int? {
  claim if result is some(units) {
    -(1 << 53) <= units < 1 << 53 and 0 <= whole(number) - units * rough_unit() < rough_unit()
  }

  count = 1030 - exponent_of(number)
  if count < 0 { return none }
  units = digits_of(number) >> min(count, 63)
  proof drop_bits(digits_of(number), units, 0, exponent_of(number), count)
  units
}

spec fn rough_unit() -> Int { 1 << 1030 }

// How far out a product can be, if each factor is out by at most two units.
proof fn rough_product(a: Int, b: Int, exact_a: Int, exact_b: Int) {
  spec unit = rough_unit()

  require (exact_a - a * unit).abs() <= 2 * unit, (exact_b - b * unit).abs() <= 2 * unit

  claim (exact_a * exact_b - a * b * unit * unit).abs()
    <= (2 * (a.abs() + b.abs()) + 4) * unit * unit

  (error_a, error_b) = (exact_a - a * unit, exact_b - b * unit)
  prove (a * error_b).abs() <= 2 * a.abs() * unit
  prove (b * error_a).abs() <= 2 * b.abs() * unit
  prove (error_a * error_b).abs() <= 4 * unit * unit
}

// Returns -1, 0 or 1. It adds from the lowest exponent up, and drops the bits that no later product
// can reach. Those are worth less than 1, so they only matter if the rest comes to 0.
fn sign_of_sum(take products: [Product; 8]) -> Int {
  claim result == sign((old products).sum(product => product.value()))

  products.sort_by(product => product.exponent)
  var total: i128 = 0, exponent = 0, has_dropped_bits = false
  spec var dropped = 0
  for at, product in products {
    invariant -at * (1 << 106) <= total <= at * (1 << 106)
    invariant exponent == if at == 0 { 0 } else { products[at - 1].exponent }
    invariant products[..at].sum(done => done.value()) == total * (1 << exponent) + dropped
    invariant 0 <= dropped < 1 << exponent and has_dropped_bits == (dropped > 0)

    (kept, is_exact) = shift_down(total, product.exponent - exponent)
    proof drop_bits(total, kept, dropped, exponent, product.exponent - exponent)
    spec dropped += (total - kept * (1 << (product.exponent - exponent))) * (1 << exponent)
    if not is_exact { has_dropped_bits = true }
    total = kept + product.digits
    exponent = product.exponent
  }

  if total < 0 { -1 } else if total > 0 or has_dropped_bits { 1 } else { 0 }
}

// Divides by 2^count, rounding down, and says whether that left no remainder.
fn shift_down(number: i128, count: Int) -> (i128, Bool) {
  require count >= 0, -(1 << 110) <= number < 1 << 110
  claim 0 <= number - result.0 * (1 << count) < 1 << count
  claim result.1 == (number == result.0 * (1 << count))
  claim min(number, 0) <= result.0 <= max(number, 0)

  if count > 110 {
    proof shift_of_sum(110, count - 110)
    return (if number < 0 { -1 } else { 0 }, number == 0)
  }

  kept = number >> count
  (kept, kept << count == number)
}

proof fn drop_bits(total: Int, kept: Int, dropped: Int, exponent: Int, count: Int) {
  require exponent >= 0, count >= 0, 0 <= dropped < 1 << exponent

  spec remainder = total - kept * (1 << count)

  require 0 <= remainder < 1 << count

  claim total * (1 << exponent) == kept * (1 << (exponent + count)) + remainder * (1 << exponent)
  claim 0 <= dropped + remainder * (1 << exponent) < 1 << (exponent + count)
  claim (remainder * (1 << exponent) > 0) == (remainder > 0)
}

spec fn Product.value(self) -> Int { @digits * (1 << @exponent) }

// Every finite float is a whole multiple of the smallest one. This is that multiple.
spec fn whole(number: F64) -> Int { digits_of(number) * (1 << exponent_of(number)) }

spec fn sign(number: Int) -> Int {
  if number < 0 { -1 } else if number > 0 { 1 } else { 0 }
}
