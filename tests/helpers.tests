import quadkey { Bounds, Coverage, Point, Pyramid, Region, Tile, Walk, Zoom }

// Three numbers that choose a tile, since a test can't be given a Tile itself.
pub data Pick { zoom: Zoom, across: u32, down: u32 }

pub fn Pick.column(self) -> Int { Int(@across) % (1 << @zoom) }
pub fn Pick.row(self) -> Int { Int(@down) % (1 << @zoom) }
pub fn Pick.tile(self) -> Tile { Tile(@zoom, @column(), @row()) }

pub fn key_of(bounds: Bounds) -> Text {
  (Tile.enclosing(bounds) else panic("the test was given bounds that aren't a tile's")).quadkey()
}

pub fn rectangle(west: F64, south: F64, east: F64, north: F64) -> List<Point> {
  [(west, south), (east, south), (east, north), (west, north)]
}

// All that the walk has left to give.
pub fn collect(take walk: Walk, test: readonly fn(Bounds) -> Coverage) -> List<(Tile, Coverage)> {
  var found = List<(Tile, Coverage)>()
  while walk.next(test) is some(item) { found.push(item) }
  found
}

// The same, with each tile as its quadkey.
pub fn collect_keys(walk: Walk, test: readonly fn(Bounds) -> Coverage) -> List<(Text, Coverage)> {
  collect(walk, test).map(((tile, coverage)) => (tile.quadkey(), coverage))
}

// What a walk of the region gives, as in "0 partial, 1 full".
pub fn walked(region: Region, shallowest: Zoom, deepest: Zoom) -> Text {
  found = collect_keys(Pyramid { shallowest, deepest }.walk(), bounds => region.coverage(bounds))
  found
    .map(((key, coverage)) => "{if key.is_empty() { "world" } else { key }} {coverage}")
    .join(", ")
}
