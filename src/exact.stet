// The sign of a sum of products of floats, with no rounding. It needs no heap and no recursion, as
// big integers would, so the proofs of a walk can tell that a region's test always returns.

part of quadkey

// This is `digits` times 2 to the power of `exponent`, in units of the smallest possible product.
type Product { digits: i128, exponent: Int }
  where -(1 << 106) <= digits <= 1 << 106 and 0 <= exponent <= 4096

fn Product.new(a: F64, b: F64) -> Product {
  claim result.value() == whole(a) * whole(b)

  Product {
    digits: i128(digits_of(a)) * i128(digits_of(b)),
    exponent: exponent_of(a) + exponent_of(b),
  }
}

fn Product.negated(self) -> Product {
  claim result.value() == -@value()

  Product { digits: -@digits, exponent: @exponent }
}

// Returns -1, 0 or 1. It adds from the lowest exponent up, and drops the bits that no later product
// can reach. Those are worth less than 1, so they only matter if the rest comes to 0.
fn sign_of_sum(take products: [Product; 8]) -> Int {
  claim result == sign((old products).sum(product => product.value()))

  products.sort_by(product => product.exponent)
  var total: i128 = 0, exponent = 0, has_dropped_bits = false
  spec var dropped = 0
  for at, product in products {
    invariant -at * (1 << 106) <= total <= at * (1 << 106)
    invariant exponent == if at == 0 { 0 } else { products[at - 1].exponent }
    invariant products[..at].sum(done => done.value()) == total * (1 << exponent) + dropped
    invariant 0 <= dropped < 1 << exponent and has_dropped_bits == (dropped > 0)

    (kept, is_exact) = shift_down(total, product.exponent - exponent)
    proof drop_bits(total, kept, dropped, exponent, product.exponent - exponent)
    spec dropped += (total - kept * (1 << (product.exponent - exponent))) * (1 << exponent)
    if not is_exact { has_dropped_bits = true }
    total = kept + product.digits
    exponent = product.exponent
  }

  if total < 0 { -1 } else if total > 0 or has_dropped_bits { 1 } else { 0 }
}

// Divides by 2^count, rounding down, and says whether that left no remainder.
fn shift_down(number: i128, count: Int) -> (i128, Bool) {
  require count >= 0, -(1 << 110) <= number < 1 << 110
  claim 0 <= number - result.0 * (1 << count) < 1 << count
  claim result.1 == (number == result.0 * (1 << count))
  claim min(number, 0) <= result.0 <= max(number, 0)

  if count > 110 {
    proof shift_of_sum(110, count - 110)
    return (if number < 0 { -1 } else { 0 }, number == 0)
  }

  kept = number >> count
  (kept, kept << count == number)
}

spec fn Product.value(self) -> Int { @digits * (1 << @exponent) }

spec fn sign(number: Int) -> Int {
  if number < 0 { -1 } else if number > 0 { 1 } else { 0 }
}
