#!/bin/sh
# Uses tiles and walks from programs that mustn't panic or loop forever.
. test/support/project.sh
start_project

# A program that mustn't panic can walk, under a test that reads a file and fails in its own way.
cat > main.stet <<'END'
must not panic

import io
import local/quadkey { Bounds, Coverage, Pyramid }

data NoAnswer { path: Text }

fn read_coverage(_: Bounds) -> Coverage {
  Coverage.from_name(io.read_text("answer")) else fail NoAnswer { path: "answer" }
}

fn main() { Console.print("{Pyramid { deepest: 2 }.tiles(read_coverage).size}") }
END
stet needs main.stet --fix
stet prove main.stet
printf full > answer
test "$(stet run main.stet)" = 21

# A program that must terminate can walk.
cat > main.stet <<'END'
must terminate

import local/quadkey { Pyramid }

fn main() { Console.print("{Pyramid { deepest: 2 }.tiles(_ => :full).size}") }
END
stet prove main.stet

# The package's own proofs don't show what an importer's can see. So this program demands all that
# README.md promises, and calls each public function with arguments that the prover doesn't know.
cat > main.stet <<'END'
must not panic
must terminate

import local/quadkey { Bounds, Coverage, Pyramid, Tile, Zoom }

fn mirror_coverage(zoom: Zoom, bounds: Bounds) -> Coverage {
  corner = Tile.at_point(zoom, bounds.west, bounds.north)
  mirrored = Tile(zoom, corner.row(), corner.column())
  tile = Tile.enclosing(bounds) else return :empty
  if tile.contains(mirrored) or bounds.overlaps(mirrored.bounds()) { :partial } else { :empty }
}

fn main() {
  zoom = Zoom.of(Env.args().size) else return
  pyramid = Pyramid { deepest: zoom, root: Tile.world() }
  for tile in pyramid.tiles(bounds => mirror_coverage(zoom, bounds)) {
    Console.print("{Tile.from_quadkey(tile.quadkey())} {tile.bounds()} {pyramid.has(tile)}")
    Console.print("{tile.parent() is none} {tile.children() is none}")
  }

  box = Bounds(-1.0, 0.0, F64(zoom), 1.0)
  var walk = pyramid.walk()
  while walk.next(bounds => box.coverage(bounds)) is some((tile, _)) {
    decreases walk.distance_left()

    Console.print("{box.contains(tile.bounds())}")
  }
}
END
stet prove main.stet
