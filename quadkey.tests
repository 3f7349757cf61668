// Checks what regions take floats to be.

import big { Integer }

// This is `whole`, which only proofs can call.
fn multiple(number: F64) -> Integer { Integer.from_int(digits_of(number)).shl(exponent_of(number)) }

test "a float is its digits times 2 to the power of its exponent, times 2^-1074" (bits: u64) {
  for number in [F64.from_bits(bits), -F64.from_bits(bits), F64.from_bits(bits >> 11), 360.0] {
    if number.is_finite() {
      expect F64(digits_of(number)).ldexp(exponent_of(number) - 1074) == number
    }
  }
}

test "a longitude that comes round is exact, or else stays beyond 180" (steps: u64, scale: u8) {
  distance = F64(steps >> 11).ldexp(-45 - Int(scale) % 54)
  for longitude in [180.0 + distance, 180.0 - distance, 360.0 - distance, distance, -distance] {
    if longitude > 360.0 { continue }
    for (from, shift) in [(longitude, -360.0), (-longitude, 360.0)] {
      expect shifted(from, shift) == from + shift
      if longitude >= 180.0 {
        expect multiple(from + shift) == multiple(from).add(multiple(shift))
      } else {
        expect (from + shift).abs() > 180.0
      }
    }
  }
}

expect (180.0).nextafter(0.0) - 360.0 < -180.0
