// Checks that each of the 2^31 rows of the deepest zoom has its south side below its north side.
// That's `deepest_rows_have_height` in proved.stet, which the laws about boxes suppose. It's only
// quick in an optimized build, so test/every_row.sh makes one.

import parallel
import quadkey { Tile, max_zoom }

const batch_size = 1 << 20

data FlatRow { row: Int }

fn check_rows(from: Int, to: Int) {
  for row in from..to {
    bounds = Tile(max_zoom, 0, row).bounds()
    if not (bounds.south < bounds.north) { fail FlatRow { row } }
  }
}

fn main() {
  parallel.each_index((1 << max_zoom) / batch_size, batch => {
    check_rows(batch * batch_size, (batch + 1) * batch_size)
  })

  Console.print("every row's south is below its north")
}
