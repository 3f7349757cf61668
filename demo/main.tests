import system { FakeLog, FakeStdout }

test "the walk finds the tiles that asking about each one finds" {
  sicily = Region.from_polygons([[coast]])
  root = Tile.from_quadkey("122")
  var expected = List<Tile>()
  for column in root.column() << 7..(root.column() + 1) << 7 {
    for row in root.row() << 7..(root.row() + 1) << 7 {
      tile = Tile(10, column, row)
      if sicily.coverage(tile.bounds()) != :empty { expected.push(tile) }
    }
  }

  tiles = Pyramid { shallowest: 10, deepest: 10 }.tiles(bounds => sicily.coverage(bounds))
  expect tiles == expected.sorted()
  expect tiles.has(Tile.at_point(10, 14.9934, 37.7510))
}

test "the demo runs to its end" {
  var stdout = FakeStdout.new()
  code = with Console = edit stdout, Log = FakeLog.new() { main() }
  expect code == 0
  expect stdout.out.ends_with("Etna is in tile 12/2218/1583, whose quadkey is 122010303232\n")
}
