import quadkey { Tile, max_zoom }
import ./helpers { Pick }

test "a tile keeps its coordinates" (pick: Pick) {
  expect "{pick.tile()}" == "{pick.zoom}/{pick.column()}/{pick.row()}"
}

test "the map ends at column and row 2^zoom - 1" {
  zoom = each(0..=max_zoom)
  last = (1 << zoom) - 1
  expect "{Tile(zoom, last, last)}" == "{zoom}/{last}/{last}"
  for outside in [Int.min_value(), -1, last + 1, 1 << 32, Int.max_value()] {
    expect Tile(zoom, outside, 0) fails :column(column) and column == outside
    expect Tile(zoom, 0, outside) fails :row(row) and row == outside
  }
}

test "a zoom past either limit is refused" {
  expect Tile(-1, 0, 0) fails :zoom(-1)
  expect Tile(32, 0, 0) fails :zoom(32)
}

test "the pyramid has a top and a bottom" {
  expect Tile.world() == Tile(0, 0, 0) and Tile.world().parent() is none
  expect Tile(31, 5, 9).children() is none
}

test "children go across and then down" {
  expect Tile(2, 1, 2).children() == [Tile(3, 2, 4), Tile(3, 3, 4), Tile(3, 2, 5), Tile(3, 3, 5)]
  expect Tile(3, 3, 5).parent() == Tile(2, 1, 2)
}

test "a tile contains itself and what's below it" {
  tile = Tile(2, 1, 2)
  expect tile.contains(tile) and tile.contains(Tile(4, 4, 8)) and tile.contains(Tile(4, 7, 11))
  expect not tile.contains(Tile(4, 8, 11)) and not tile.contains(Tile(4, 7, 12))
  expect not Tile(1, 0, 0).contains(Tile.world())
}

test "tiles are keys of a Map, however they're named" {
  keys = ["", "0", "00", "2", "20", "213"]
  var names = Map.of(keys, key => (Tile.from_quadkey(key), copy key))
  expect names.size == 6

  names[Tile(3, 3, 5)] = "3/3/5"
  expect names.size == 6
  expect names.values() == ["", "0", "00", "2", "20", "3/3/5"]
}
