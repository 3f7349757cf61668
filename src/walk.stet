// Walks a pyramid of tiles in quadkey order, guided by the caller's coverage test.

part of quadkey

// How much of a tile is in the caller's region. A tile that's partial or full is accepted.
pub type Coverage = empty | partial | full

// The tiles that a walk chooses from: those in `root` whose zooms are from `shallowest` to
// `deepest`, including both.
pub data Pyramid { deepest: Zoom, shallowest: Zoom = 0, root: Tile = Tile.world() }
  where shallowest <= deepest

pub fn Pyramid.has(self, tile: Tile) -> Bool {
  @root.contains(tile) and @shallowest <= tile.zoom <= @deepest
}

// Lists the tiles that the test accepts, in quadkey order. If they may not fit in memory, use
// `walk`.
pub fn Pyramid.tiles<E>(self, test: readonly fn(Bounds) -> Coverage fails E) -> List<Tile> fails E {
  var walk = @walk(), tiles = List<Tile>()
  while walk.next(test) is some((tile, _)) { tiles.push(tile) }
  tiles
}

// A walk that's in progress. It needs no stack, since a tile's path says which tile comes after it.
pub type Walk {
  pyramid: Pyramid,
  // The next tile to look at, or none at the end.
  position: Tile?,
  // The latest tile that the test called full.
  last_full: Tile?,
}

pub fn Pyramid.walk(self) -> Walk {
  Walk {
    pyramid: self,
    position: if @root.zoom <= @deepest { @root } else { none },
    last_full: none,
  }
}

// Returns the next tile that's accepted, and whether it's partial or full. Pass the same test each
// time. It's asked about the root, and about the children of each tile that it calls partial, even
// above `shallowest`. If it fails, the walk stays at that tile, and the next call asks again.
pub fn Walk.next<E>(edit self, test: readonly fn(Bounds) -> Coverage fails E) -> (Tile, Coverage)?
    fails E {
  while @position is some(tile) {
    coverage = @coverage_of(tile, test)
    if coverage != :empty and tile.zoom < @pyramid.deepest {
      @position = tile.child(0)
    } else {
      @position = tile.after_subtree(@pyramid.root)
    }

    if coverage != :empty and tile.zoom >= @pyramid.shallowest { return (tile, coverage) }
  }

  none
}

fn Walk.coverage_of<E>(
  edit self,
  tile: Tile,
  test: readonly fn(Bounds) -> Coverage fails E,
) -> Coverage fails E {
  if @last_full is some(full) and full.contains(tile) { return :full }
  coverage = test(tile.bounds())
  if coverage == :full { @last_full = tile }
  coverage
}

// Returns the first tile in `root` that comes after this one and all that's below it. The addition
// carries past any 3s at the end of the quadkey, and the zeros that they leave are dropped.
fn Tile.after_subtree(self, root: Tile) -> Tile? {
  path = @path + span(@zoom)
  if path >= root.path + span(root.zoom) { return none }
  Tile { path, zoom: max_zoom - path.trailing_zeros() / 2 }
}

// The coverage test for a region that's a box, as in `pyramid.tiles(tile => box.coverage(tile))`.
pub fn Bounds.coverage(self, tile: Bounds) -> Coverage {
  if @contains(tile) { :full } else if @overlaps(tile) { :partial } else { :empty }
}
