// What a coverage test answers, and the test for a region that's a box.

part of quadkey

// How much of a tile is in the caller's region. A tile that's partial or full is accepted.
pub type Coverage = empty | partial | full

// The coverage test for a region that's a box, as in `pyramid.tiles(tile => box.coverage(tile))`.
pub fn Bounds.coverage(self, tile: Bounds) -> Coverage {
  claim if tile.has_area() {
    (result == :full) == every point: Point {
      if tile.has_point(point) { @has_point(point) }
    }
  }

  claim if @has_area() and tile.has_area() {
    (result == :empty) == not @intersection(tile).has_area()
  }

  if @contains(tile) { :full } else if @overlaps(tile) { :partial } else { :empty }
}
