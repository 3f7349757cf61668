#!/bin/sh
# Uses regions from a project of its own.
. test/support/project.sh

# README.md's example of a region prints what its comment says.
readme_block Regions stet > main.stet
echo '{"type":"Polygon","coordinates":[[[177,-19],[182,-19],[182,-16],[177,-16]]]}' > fiji.geojson
stet run main.stet > printed
printf '200\n311\n' | diff - printed

# A program that mustn't panic or loop forever can make a region in each way, and walk it.
cat > main.stet <<'END'
must not panic
must terminate

import local/quadkey { Pyramid, Region }

fn print_size(region: Region) {
  Console.print("{Pyramid { deepest: 3 }.tiles(bounds => region.coverage(bounds)).size}")
}

fn main() {
  [text] = Env.args() else return
  degrees = F64(text.size)
  print_size(Region.from_sides(degrees, 0.0, 1.0, 1.0))
  print_size(Region.from_polygons([[List.filled_by(text.size, i => (F64(i), degrees))]]))
  print_size(Region.from_geojson(text) catch e { return Log.line("{e}") })
}
END
stet prove main.stet
