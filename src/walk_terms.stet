// The terms that the claims in walk.stet are written in. An importer's claims can use them too.

part of quadkey

// What the test says about a tile when it's asked about that tile alone, or none if it fails.
pub spec fn answer<E>(test: readonly fn(Bounds) -> Coverage fails E, tile: Tile) -> Coverage? {
  some(test(tile.bounds())) catch _ { none }
}

pub spec fn accepts<E>(test: readonly fn(Bounds) -> Coverage fails E, tile: Tile) -> Bool {
  answer(test, tile) == :partial or answer(test, tile) == :full
}

// What a walk from the root takes a tile to be. That's the test's answer, unless it calls a tile on
// the way down empty or full, and then the first such answer stands.
pub spec fn verdict<E>(
  test: readonly fn(Bounds) -> Coverage fails E,
  root: Tile,
  tile: Tile,
) -> Coverage? {
  decreases tile.zoom

  // So what's claimed of verdicts holds for the answers of a test that never contradicts itself.
  claim if is_consistent(test) { result == answer(test, tile) }

  if tile.zoom <= root.zoom { return answer(test, tile) }
  above = verdict(test, root, tile.ancestor(tile.zoom - 1))
  if above is some(:empty | :full) { above } else { answer(test, tile) }
}

// The tile is one of an unbroken walk's, whether or not the test contradicts itself.
pub spec fn Pyramid.gives<E>(
  self,
  test: readonly fn(Bounds) -> Coverage fails E,
  tile: Tile,
) -> Bool {
  @has(tile) and verdict(test, @root, tile) is some(:partial | :full)
}

// The test never contradicts itself: an empty tile's children are empty, and a full tile's are
// full.
pub spec fn is_consistent<E>(test: readonly fn(Bounds) -> Coverage fails E) -> Bool {
  every tile: Tile {
    if tile.parent() is some(parent) and answer(test, parent) is some(:empty | :full) {
      answer(test, tile) == answer(test, parent)
    }
  }
}

// The tile is in the root, and the test calls each tile partial on the way down to it.
pub spec fn needs_asking<E>(
  test: readonly fn(Bounds) -> Coverage fails E,
  root: Tile,
  tile: Tile,
) -> Bool {
  root.contains(tile) and every above: Tile {
    if root.contains(above) and above.is_above(tile) { answer(test, above) == :partial }
  }
}

// Whether this tile comes after the saved one. Every tile does if none was saved.
pub spec fn Tile.is_after(self, saved: Tile?) -> Bool {
  if saved is some(tile) { tile < self } else { true }
}

spec fn Tile.is_above(self, other: Tile) -> Bool { @contains(other) and @zoom < other.zoom }

// The walk won't give this tile from now on.
pub spec fn Walk.has_passed(self, tile: Tile) -> Bool {
  @cursor.has_passed(tile) or not tile.is_after(@saved)
}

spec fn Walk.has_passed_since(self, before: Walk, tile: Tile) -> Bool {
  @has_passed(tile) and not before.has_passed(tile)
}

// It's the same walk, and has only moved forward.
spec fn Walk.has_moved_on_from(self, before: Walk) -> Bool {
  @cursor.pyramid == before.cursor.pyramid
    and (@saved is none or @saved == before.saved)
    and every tile: Tile {
      if before.has_passed(tile) { @has_passed(tile) }
    }
}

// A number that each move makes smaller, which shows that a walk ends.
pub spec fn Walk.distance_left(self) -> Int { @cursor.distance_left() }

// A walk doesn't hold its test, so a caller could change tests halfway. This is what a claim about
// the tiles that it gives has to suppose, and it's the invariant to write in a loop over `next`. A
// new walk is sound for every test, and `next` keeps it sound for the one that it's given.
//
// It has two halves, which are about the walk's memory and its place. A test that never contradicts
// itself needs only the first, since its answer for a tile doesn't depend on the way there.
pub spec fn Walk.is_sound_for<E>(self, test: readonly fn(Bounds) -> Coverage fails E) -> Bool {
  @agrees_with(test) and (@came_down_by(test) or is_consistent(test))
}

// The half about its memory: if the walk remembers a full tile, this test calls that tile full.
pub spec fn Walk.agrees_with<E>(self, test: readonly fn(Bounds) -> Coverage fails E) -> Bool {
  full = @last_full else return true
  @cursor.pyramid.root.contains(full) and answer(test, full) == :full
}

// The half about its place: this test lets the walk go below each tile that's above it. Only a
// claim about what the walk asks needs this by itself.
pub spec fn Walk.came_down_by<E>(self, test: readonly fn(Bounds) -> Coverage fails E) -> Bool {
  every above: Tile {
    if @cursor.position is some(tile)
        and @cursor.pyramid.root.contains(above)
        and above.is_above(tile) {
      @goes_below(test, above)
    }
  }
}

spec fn Walk.goes_below<E>(
  self,
  test: readonly fn(Bounds) -> Coverage fails E,
  tile: Tile,
) -> Bool {
  answer(test, tile) == :partial or (@last_full is some(full) and full.contains(tile))
}

// Each half that held before still does, so a walk that was sound still is.
spec fn Walk.stays_true_to<E>(
  self,
  test: readonly fn(Bounds) -> Coverage fails E,
  before: Walk,
) -> Bool {
  (not before.agrees_with(test) or @agrees_with(test))
    and (not before.came_down_by(test) or @came_down_by(test))
}
