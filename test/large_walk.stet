// Walks far more tiles than a list could hold cheaply, and counts them against plain arithmetic.

import quadkey { Bounds, Pyramid, Tile, Zoom }

// How many tiles of this zoom there are between the box's corners.
fn tiles_in(box: Bounds, zoom: Zoom) -> Int {
  northwest = Tile.at_point(zoom, box.west, box.north)
  southeast = Tile.at_point(zoom, box.east, box.south)
  (southeast.column() - northwest.column() + 1) * (southeast.row() - northwest.row() + 1)
}

fn check_walk(box: Bounds, deepest: Zoom) {
  var counts = List.filled(deepest + 1, 0), previous: Tile? = none
  var walk = Pyramid { deepest }.walk()
  while walk.next(tile => box.coverage(tile)) is some((tile, _)) {
    if previous is some(earlier) and earlier >= tile { panic("{tile} came after {earlier}") }
    previous = tile
    counts[tile.zoom] += 1
  }

  for zoom, count in counts {
    if count != tiles_in(box, zoom) { panic("zoom {zoom} of {box} has {count} tiles") }
  }

  Console.print("{counts.sum().with_commas()} tiles in {box}, down to zoom {deepest}")
}

fn main() {
  // France, down to its streets.
  check_walk(Bounds(-5.2, 41.3, 9.6, 51.1), 18)

  // A few fields that the equator and the prime meridian both cross, at the deepest zoom.
  check_walk(Bounds(-0.0007, -0.0006, 0.0005, 0.0008), 31)
}
