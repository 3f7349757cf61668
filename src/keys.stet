// Writes and reads quadkeys. Each digit picks a quarter of the tile that the digits before it name:
//
//   0 1
//   2 3

part of quadkey

// `too_long` has the key's size, and `bad_digit` the offset of the first wrong byte.
pub type BadQuadkey = too_long(Size) | bad_digit(Size)

BadQuadkey is Shown {
  fn text(self) -> Text {
    match self {
      :too_long(size) => "the quadkey has {size} bytes, and the limit is {max_zoom}"
      :bad_digit(at) => "byte {at} of the quadkey isn't a digit from 0 to 3"
    }
  }
}

// The world's quadkey is empty.
pub fn Tile.quadkey(self) -> Text {
  claim result.size == @zoom
  claim every at in 0..@zoom { result[at] == '0' + @digit(at) }

  var key = ""
  key.reserve(@zoom)
  for at in 0..@zoom { key.push(Ascii('0' + @digit(at))) }
  key
}

pub fn Tile.from_quadkey(key: Str) -> Tile fails BadQuadkey {
  claim succeeds == (key.size <= 31 and every byte in key.bytes { '0' <= byte <= '3' })
  claim if succeeds {
    result.zoom == key.size and every at in 0..key.size { key[at] == '0' + result.digit(at) }
  }

  claim if fails :bad_digit(at) {
    at < key.size and key[at] is not '0'..='3' and every i in 0..at { key[i] is '0'..='3' }
  }

  if key.size > max_zoom { fail :too_long(key.size) }
  var tile = Tile.world()
  for at, byte in key.bytes {
    invariant tile.zoom == at and every done in 0..at { key[done] == '0' + tile.digit(done) }

    if byte is not '0'..='3' { fail :bad_digit(at) }
    tile = tile.child(byte - '0')
  }

  tile
}

// The quadkey's digit at an offset, or 0 past its end.
fn Tile.digit(self, at: Int) -> Digit {
  require 0 <= at < max_zoom

  Int((@path >> (2 * (max_zoom - 1 - at))) & 3)
}
