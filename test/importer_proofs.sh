#!/bin/sh
# An importer can prove things about walks of its own, in the words of the package's claims.
. test/support/project.sh
start_project

cat > main.stet <<'END'
must not panic
must terminate

import local/quadkey {
  Bounds, Coverage, Pyramid, Tile, Walk, accepts, answer, is_consistent, verdict,
}

// Under a test that never contradicts itself, a loop can speak of the test's own answers.
fn accepted(pyramid: Pyramid, test: readonly fn(Bounds) -> Coverage) -> List<Tile> {
  claim if is_consistent(test) {
    every tile: Tile { result.has(tile) == (pyramid.has(tile) and accepts(test, tile)) }
  }

  var walk = pyramid.walk(), tiles = List<Tile>()
  while walk.next(test) is some((found, coverage)) {
    invariant walk.agrees_with(test)
    invariant if is_consistent(test) {
      every tile: Tile {
        tiles.has(tile) == (pyramid.has(tile) and accepts(test, tile) and walk.has_passed(tile))
      }
    }

    decreases walk.distance_left()

    prove if is_consistent(test) { answer(test, found) == coverage }
    tiles.push(found)
  }

  tiles
}

// Under any other, it speaks of verdicts.
fn given(pyramid: Pyramid, test: readonly fn(Bounds) -> Coverage) -> List<Tile> {
  claim every tile: Tile { result.has(tile) == pyramid.gives(test, tile) }

  var walk = pyramid.walk(), tiles = List<Tile>()
  while walk.next(test) is some((found, coverage)) {
    invariant walk.is_sound_for(test)
    invariant every tile: Tile {
      tiles.has(tile) == (pyramid.gives(test, tile) and walk.has_passed(tile))
    }

    decreases walk.distance_left()

    prove verdict(test, pyramid.root, found) == coverage
    tiles.push(found)
  }

  tiles
}

data Failure { code: Int }

// A step keeps each half of being sound, even if the test fails in the importer's own way.
fn step(edit walk: Walk, test: readonly fn(Bounds) -> Coverage fails Failure) fails Failure {
  claim if (old walk).agrees_with(test) { walk.agrees_with(test) }
  claim if (old walk).came_down_by(test) { walk.came_down_by(test) }

  _ = walk.next(test)
}

fn main() {
  pyramid = Pyramid { deepest: 2 }
  box = Bounds(0.0, 0.0, 1.0, F64(Env.args().size))
  _ = accepted(pyramid, bounds => box.coverage(bounds))
  _ = given(pyramid, bounds => box.coverage(bounds))

  var walk = pyramid.walk()
  step(edit walk, bounds => if box.overlaps(bounds) { :partial } else { fail Failure { code: 1 } })
}
END
stet prove main.stet
