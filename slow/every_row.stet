// Checks that each of the 2^31 rows of the deepest zoom has its south side below its north side.
// Every other tile's sides are among those, so no tile is flat or upside down. The proofs can't
// show that, since they don't follow rounding through sinh and atan. An optimized build takes under
// a minute.

import quadkey { Tile, max_zoom }

fn main() -> u8 {
  for row in 0..1 << max_zoom {
    tile = Tile(max_zoom, 0, row)
    bounds = tile.bounds()
    if not (bounds.south < bounds.north) {
      Log.line("{tile} has the bounds {bounds}")
      return 1
    }
  }

  Console.print("every row's south is below its north")
  0
}
