import quadkey { Bounds, Tile, Zoom }

// Three numbers that choose a tile, since a test can't be given a Tile itself.
pub data Pick { zoom: Zoom, across: u32, down: u32 }

pub fn Pick.column(self) -> Int { Int(@across) % (1 << @zoom) }
pub fn Pick.row(self) -> Int { Int(@down) % (1 << @zoom) }
pub fn Pick.tile(self) -> Tile { Tile(@zoom, @column(), @row()) }

pub fn key_of(bounds: Bounds) -> Text {
  (Tile.enclosing(bounds) else panic("the test was given bounds that aren't a tile's")).quadkey()
}
