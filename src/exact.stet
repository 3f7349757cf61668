// The sign of a sum of products of floats, with no rounding. It needs no heap and no recursion, as
// big integers would, so the proofs of a walk can tell that a region's test always returns.

part of quadkey

// This is `digits` times 2 to the power of `exponent`, in units of the smallest possible product.
type Product { digits: i128, exponent: Int }
  where -(1 << 106) <= digits <= 1 << 106 and 0 <= exponent <= 4096

fn Product.new(a: F64, b: F64) -> Product {
  Product {
    digits: i128(digits_of(a)) * i128(digits_of(b)),
    exponent: exponent_of(a) + exponent_of(b),
  }
}

// A finite float is its digits times 2 to the power of its exponent, times 2^-1074.
fn digits_of(number: F64) -> Int {
  claim -(1 << 53) < result < 1 << 53

  fraction = Int(number.bits() & ((1 << 52) - 1))
  magnitude = if number.abs() < F64.smallest_normal() { fraction } else { (1 << 52) + fraction }
  if number < 0.0 { -magnitude } else { magnitude }
}

fn exponent_of(number: F64) -> Int { max(Int((number.bits() >> 52) & 0x7ff) - 1, 0) }

// Returns -1, 0 or 1. It adds from the lowest exponent up, and drops the bits that no later product
// can reach. Those are worth less than 1, so they only matter if the rest comes to 0.
fn sign_of_sum(take products: [Product; 8]) -> Int {
  products.sort_by(product => product.exponent)
  var total: i128 = 0, exponent = 0, has_dropped_bits = false
  for at, product in products {
    invariant -at * (1 << 106) <= total <= at * (1 << 106)

    gap = min(product.exponent - exponent, 120)
    if total & ((i128(1) << gap) - 1) != 0 { has_dropped_bits = true }
    total = (total >> gap) + product.digits
    exponent = product.exponent
  }

  if total < 0 { -1 } else if total > 0 or has_dropped_bits { 1 } else { 0 }
}
