#!/bin/sh
# A program that mustn't panic or loop forever can go on after any tile, or none.
. test/support/project.sh
start_project

cat > main.stet <<'END'
must not panic
must terminate

import local/quadkey { Bounds, Pyramid, Tile, Zoom }

fn main() {
  [key] = Env.args() else return
  zoom = Zoom.of(key.size) else return
  after = some(Tile.from_quadkey(key.utf8_lossy())) catch _ { none }
  box = Bounds(-1.0, 0.0, F64(zoom), 1.0)
  pyramid = Pyramid { deepest: zoom }
  Console.print("{pyramid.tiles(bounds => box.coverage(bounds), after).size}")

  var walk = pyramid.walk(after)
  while walk.next(bounds => box.coverage(bounds)) is some((tile, _)) {
    decreases walk.distance_left()

    Console.print("{tile}")
  }
}
END
stet prove main.stet
