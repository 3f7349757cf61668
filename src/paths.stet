// Arithmetic on tiles' paths, which finds the tile that comes after a whole subtree.

part of quadkey

// Returns the first tile in `root` that comes after this one and all that's below it. The addition
// carries past any 3s at the end of the quadkey, and the zeros that they leave are dropped.
//
// With a `proved require` here, an importer's `must terminate` couldn't show that a walk ends.
fn Tile.after_subtree(self, root: Tile) -> Tile? {
  claim if root.contains(self) and result is some(next) {
    root.contains(next) and next.zoom <= @zoom and next.path > @path
  }

  claim every other: Tile {
    if root.contains(other) and self < other and not @contains(other) {
      result is some(next) and next <= other
    }
  }

  claim if result is some(next) {
    every above: Tile {
      if above.is_above(next) { above.is_above(self) }
    }
  }

  proof contains_by_paths(self)
  proof contains_by_paths(root)
  if @end() >= root.end() { return none }
  proof what_is_above_the_next(self)
  largest_tile_at(@end())
}

// The path that comes just after the last one in this tile. That's `path + span(zoom)`, written so
// that its limit follows from Tile's `where` alone, which an importer's `must not panic` can see.
fn Tile.end(self) -> u64 {
  claim @path < result <= span(0) by bits
  claim result & (span(@zoom) - 1) == 0 by bits

  (@path | (span(@zoom) - 1)) + 1
}

// Of the tiles that start at this path, the one with the shortest quadkey.
fn largest_tile_at(path: u64) -> Tile {
  require 0 < path < span(0)
  claim result.path == path
  claim every zoom in 0..=max_zoom {
    if path & (span(zoom) - 1) == 0 { result.zoom <= zoom }
  } by bits

  Tile { path, zoom: max_zoom - path.trailing_zeros() / 2 }
}
