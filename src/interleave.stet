// Weaves two numbers' bits into one number (a Morton code), and takes them apart again.

part of quadkey

// The column's bits go in the even places and the row's in the odd ones, so each pair of bits is
// one digit of a quadkey.
fn interleave(column: u32, row: u32) -> u64 {
  claim every bit in 0..32 {
    (result >> (2 * bit)) & 1 == (column >> bit) & 1
      and (result >> (2 * bit + 1)) & 1 == (row >> bit) & 1
  }

  claim even_bits(result) == column and even_bits(result >> 1) == row

  spread(column) | (spread(row) << 1)
}

// Puts a zero above each bit.
fn spread(number: u32) -> u64 {
  var bits = u64(number)
  bits = (bits | (bits <<% 16)) & 0x0000_ffff_0000_ffff
  bits = (bits | (bits <<% 8)) & 0x00ff_00ff_00ff_00ff
  bits = (bits | (bits <<% 4)) & 0x0f0f_0f0f_0f0f_0f0f
  bits = (bits | (bits <<% 2)) & 0x3333_3333_3333_3333
  (bits | (bits <<% 1)) & 0x5555_5555_5555_5555
}

// Packs together the bits in the even places, which undoes `spread`.
fn even_bits(code: u64) -> u32 {
  var bits = code & 0x5555_5555_5555_5555
  bits = (bits | (bits >> 1)) & 0x3333_3333_3333_3333
  bits = (bits | (bits >> 2)) & 0x0f0f_0f0f_0f0f_0f0f
  bits = (bits | (bits >> 4)) & 0x00ff_00ff_00ff_00ff
  bits = (bits | (bits >> 8)) & 0x0000_ffff_0000_ffff
  u32.wrap(bits | (bits >> 16))
}
