import quadkey { Tile, max_zoom }
import ./helpers { Pick }

// The example in Bing Maps' description of its tile system.
expect Tile(3, 3, 5).quadkey() == "213"
expect Tile.from_quadkey("213") == Tile(3, 3, 5)

expect Tile.world().quadkey() == ""
expect Tile.from_quadkey("") == Tile.world()

test "the corners of the world, at every zoom" {
  zoom = each(0..=max_zoom)
  last = (1 << zoom) - 1
  for (digit, column, row) in [("0", 0, 0), ("1", last, 0), ("2", 0, last), ("3", last, last)] {
    expect Tile(zoom, column, row).quadkey() == digit.repeat(zoom)
    expect Tile.from_quadkey(digit.repeat(zoom)) == Tile(zoom, column, row)
  }
}

test "a quadkey matches one that's made a bit at a time" (pick: Pick) {
  var key = ""
  for bit in reverse 0..pick.zoom {
    key.add_int((pick.column() >> bit) % 2 + 2 * ((pick.row() >> bit) % 2))
  }

  expect pick.tile().quadkey() == key
  expect Tile.from_quadkey(key) == pick.tile()
}

test "a bad quadkey is refused, with the reason" {
  expect Tile.from_quadkey("0".repeat(32)) fails :too_long(32)
  expect Tile.from_quadkey("0124") fails :bad_digit(3)
  expect Tile.from_quadkey("/") fails :bad_digit(0)
  expect Tile.from_quadkey("12 ") fails :bad_digit(2)
  expect Tile.from_quadkey("1é") fails :bad_digit(1)
}

test "tiles sort as their quadkeys do" (picks: List<Pick>) {
  tiles = picks.map(pick => pick.tile())
  expect tiles.sorted().map(tile => tile.quadkey()) == tiles.map(tile => tile.quadkey()).sorted()
}

test "a tile comes after its ancestors, and before their later siblings" {
  keys = ["", "0", "00", "003", "01", "1", "2", "20", "33"]
  expect keys.map(key => Tile.from_quadkey(key)).is_sorted()
}
