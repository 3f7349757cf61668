#!/bin/sh
# Stops a job and goes on, from a project of its own. It's apart from importer.sh so that the two
# run at once.
set -eu

package=$PWD
project=$(mktemp -d)
trap 'rm -rf "$project"' EXIT
cd "$project"
cp "$package/package.stet" .
stet add "$package" local/quadkey

# README.md's job prints what its comment says, and its runs together have each tile once.
sed -n '/^## Going on/,/^## Regions$/p' "$package/README.md" | sed -n '/^```stet$/,/^```$/p' \
  | grep -v '^```' > main.stet
stet build main.stet --dev -o job
for size in 50 50 37 0; do
  ./job > part
  test "$(wc -l < part)" -eq $size
  cat part >> parts
done
LC_ALL=C sort -c -u parts

# A program that mustn't panic or loop forever can go on after any tile, or none.
cat > main.stet <<'END'
must not panic
must terminate

import local/quadkey { Bounds, Pyramid, Tile, Zoom }

fn main() {
  [key] = Env.args() else return
  zoom = Zoom.of(key.size) else return
  after = some(Tile.from_quadkey(key.utf8_lossy())) catch _ { none }
  box = Bounds(-1.0, 0.0, F64(zoom), 1.0)
  pyramid = Pyramid { deepest: zoom }
  Console.print("{pyramid.tiles(bounds => box.coverage(bounds), after).size}")

  var walk = pyramid.walk(after)
  while walk.next(bounds => box.coverage(bounds)) is some((tile, _)) {
    decreases walk.distance_left()

    Console.print("{tile}")
  }
}
END
stet prove main.stet
