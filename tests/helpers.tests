import quadkey { Bounds, Point, Pyramid, Region, Tile, Zoom }

// Three numbers that choose a tile, since a test can't be given a Tile itself.
pub data Pick { zoom: Zoom, across: u32, down: u32 }

pub fn Pick.column(self) -> Int { Int(@across) % (1 << @zoom) }
pub fn Pick.row(self) -> Int { Int(@down) % (1 << @zoom) }
pub fn Pick.tile(self) -> Tile { Tile(@zoom, @column(), @row()) }

pub fn key_of(bounds: Bounds) -> Text {
  (Tile.enclosing(bounds) else panic("the test was given bounds that aren't a tile's")).quadkey()
}

pub fn rectangle(west: F64, south: F64, east: F64, north: F64) -> List<Point> {
  [(west, south), (east, south), (east, north), (west, north)]
}

// What a walk of the region gives, as in "0 partial, 1 full".
pub fn walked(region: Region, shallowest: Zoom, deepest: Zoom) -> Text {
  var walk = Pyramid { shallowest, deepest }.walk(), found = List<Text>()
  while walk.next(bounds => region.coverage(bounds)) is some((tile, coverage)) {
    found.push("{if tile.zoom == 0 { "world" } else { tile.quadkey() }} {coverage}")
  }

  found.join(", ")
}
