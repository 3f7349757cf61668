#!/bin/sh
# A program that mustn't panic or loop forever can make a region in each way, and walk it.
. test/support/project.sh
start_project

cat > main.stet <<'END'
must not panic
must terminate

import local/quadkey { Pyramid, Region }

fn print_size(region: Region) {
  Console.print("{Pyramid { deepest: 3 }.tiles(bounds => region.coverage(bounds)).size}")
}

fn main() {
  [text] = Env.args() else return
  degrees = F64(text.size)
  print_size(Region.from_sides(degrees, 0.0, 1.0, 1.0))
  print_size(Region.from_polygons([[List.filled_by(text.size, i => (F64(i), degrees))]]))
  print_size(Region.from_geojson(text) catch e { return Log.line("{e}") })
}
END
stet prove main.stet
