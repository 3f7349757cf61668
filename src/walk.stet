// Walks a pyramid of tiles in quadkey order, guided by the caller's coverage test.

part of quadkey

// The tiles that a walk chooses from: those in `root` whose zooms are from `shallowest` to
// `deepest`, including both.
pub data Pyramid { deepest: Zoom, shallowest: Zoom = 0, root: Tile = Tile.world() }
  where shallowest <= deepest

pub fn Pyramid.has(self, tile: Tile) -> Bool {
  @root.contains(tile) and @shallowest <= tile.zoom <= @deepest
}

// Lists the tiles that the test accepts, in quadkey order. If they may not fit in memory, use
// `walk`, which also says what `after` does.
pub fn Pyramid.tiles<E>(
  self,
  test: readonly fn(Bounds) -> Coverage fails E,
  after: Tile? = none,
) -> List<Tile> fails E {
  claim if succeeds {
    every i in 1..result.size { result[i - 1] < result[i] }
  }

  claim if succeeds {
    every tile in result { @has(tile) and tile.is_after(after) }
  }

  claim if succeeds {
    every tile: Tile {
      result.has(tile) == (@gives(test, tile) and tile.is_after(after))
    }
  }

  claim if succeeds and is_consistent(test) {
    every tile: Tile {
      result.has(tile) == (@has(tile) and tile.is_after(after) and accepts(test, tile))
    }
  }

  // The test isn't asked about anything below a tile that it calls empty or full.
  claim before ask(tile, _) { needs_asking(test, @root, tile) } except [test]
  claim before ask(tile, _) { tile.zoom <= @deepest } except [test]
  claim never uses Tile.bounds except [ask, test]

  // Of the tiles that are done, it's only asked about the saved one and those above it.
  claim before ask(tile, _) {
    if after is some(saved) { saved < tile or tile.contains(saved) }
  } except [test]

  var walk = @walk(after), tiles = List<Tile>()
  while walk.next(test) is some((tile, _)) {
    invariant walk.came_down_by(test) and walk.agrees_with(test)
    invariant walk.saved is none or walk.saved == after
    invariant every done in tiles {
      @has(done) and done.is_after(after) and walk.has_passed(done)
    }

    invariant every other: Tile {
      if not other.is_after(after) { walk.has_passed(other) }
    }

    invariant every other: Tile {
      tiles.has(other) == (@gives(test, other) and other.is_after(after) and walk.has_passed(other))
    }

    decreases walk.distance_left()

    tiles.push(tile)
  }

  tiles
}

// A walk that's in progress. It needs no stack, since a tile's path says which tile comes after it.
pub type Walk {
  cursor: Cursor,
  // The latest tile that the test called full.
  last_full: Tile?,
  // The tile that the walk goes on after, until the cursor has passed it.
  saved: Tile?,
}

// With `after`, the walk gives just the tiles that come after that one in quadkey order. It may be
// any tile, whether or not the walk would give it.
pub fn Pyramid.walk(self, after: Tile? = none) -> Walk {
  claim result.cursor.pyramid == self and result.saved == after and result.last_full is none
  claim every tile: Tile {
    if @has(tile) { result.has_passed(tile) == not tile.is_after(after) }
  }

  position = if @root.zoom <= @deepest { some(@root) } else { none }
  Walk { cursor: Cursor { pyramid: self, position }, last_full: none, saved: after }
}

// Returns the next tile that's accepted, and whether it's partial or full. Pass the same test each
// time. It's asked about the root, and about the children of each tile that it calls partial, even
// above `shallowest`. If it fails, the walk stays at that tile, and the next call asks again.
pub fn Walk.next<E>(edit self, test: readonly fn(Bounds) -> Coverage fails E) -> (Tile, Coverage)?
    fails E {
  spec before = old self
  spec pyramid = before.cursor.pyramid
  claim @has_moved_on_from(before) and @stays_true_to(test, before)

  // It only gives no tile at the end, or at a tile where the test fails.
  claim if fails or result is none {
    if @cursor.position is some(tile) { fails and answer(test, tile) is none } else { succeeds }
  }

  // The tile that it gives is one that this call passed, and comes with its verdict.
  claim if succeeds and result is some((tile, _)) {
    pyramid.has(tile)
      and @has_passed_since(before, tile)
      and @distance_left() < before.distance_left()
  }

  claim if succeeds and before.is_sound_for(test) and result is some((tile, coverage)) {
    coverage != :empty and verdict(test, pyramid.root, tile) == coverage
  }

  // It passes no other tile that it should give, even if it then fails.
  claim every tile: Tile {
    if before.is_sound_for(test) and pyramid.gives(test, tile) and @has_passed_since(before, tile) {
      succeeds and result is some((found, _)) and found == tile
    }
  }

  // What it asks the test is limited as in `tiles`.
  claim before ask(tile, _) {
    if (old self).came_down_by(test) { needs_asking(test, (old self).cursor.pyramid.root, tile) }
  } except [test]

  claim before ask(tile, _) { tile.zoom <= (old self).cursor.pyramid.deepest } except [test]
  claim never uses Tile.bounds except [ask, test]
  claim before ask(tile, _) {
    if (old self).has_passed(tile) { (old @saved) is some(saved) and tile.contains(saved) }
  } except [test]

  if @saved is some(saved) { @catch_up(saved, test) }
  while @cursor.position is some(tile) {
    invariant @stays_true_to(test, before)
    invariant if before.is_sound_for(test) {
      every other: Tile {
        if @cursor.pyramid.gives(test, other) and @has_passed(other) { before.has_passed(other) }
      }
    }

    decreases @distance_left()

    coverage = @coverage_of(tile, test)
    proof verdict_holds_below(test, pyramid.root, tile)
    @cursor.move_on(coverage != :empty)
    if coverage != :empty and tile.zoom >= @cursor.pyramid.shallowest { return (tile, coverage) }
  }

  none
}

// Passes the saved tile and all that come before it, in at most four moves for each zoom. It has to
// ask about the tiles on the way down, since an answer of empty or full there decides what follows.
fn Walk.catch_up<E>(edit self, saved: Tile, test: readonly fn(Bounds) -> Coverage fails E) fails E {
  spec before = old self
  claim @cursor.pyramid == before.cursor.pyramid and @distance_left() <= before.distance_left()
  claim @stays_true_to(test, before)
  claim every tile: Tile {
    if before.cursor.has_passed(tile) { @cursor.has_passed(tile) }
  }

  claim if succeeds {
    @saved is none and @cursor.has_passed(saved)
  } else {
    @saved == before.saved and @cursor.position is some(tile) and answer(test, tile) is none
  }

  claim if before.is_sound_for(test) {
    every tile: Tile {
      if @cursor.pyramid.gives(test, tile) and @cursor.has_passed(tile) {
        before.cursor.has_passed(tile) or tile <= saved
      }
    }
  }

  while @cursor.position is some(tile) and tile <= saved {
    invariant @stays_true_to(test, before)

    // Nothing that the walk still has to give is skipped.
    invariant if before.is_sound_for(test) {
      every other: Tile {
        if @cursor.pyramid.gives(test, other) and @cursor.has_passed(other) {
          before.cursor.has_passed(other) or other <= saved
        }
      }
    }

    decreases @distance_left()

    proof contains_by_paths(tile)
    proof verdict_holds_below(test, @cursor.pyramid.root, tile)
    goes_down = tile.contains(saved) and @coverage_of(tile, test) != :empty
    @cursor.move_on(goes_down)
  }

  @saved = none
}

fn Walk.coverage_of<E>(
  edit self,
  tile: Tile,
  test: readonly fn(Bounds) -> Coverage fails E,
) -> Coverage fails E {
  claim @cursor == old @cursor and @saved == old @saved
  spec root = (old @cursor).pyramid.root
  claim if @cursor.position == tile { @stays_true_to(test, old self) }
  claim if fails {
    answer(test, tile) is none
  } else if (old self).is_sound_for(test) and @cursor.position == tile {
    verdict(test, root, tile) == result
  }

  claim if succeeds
      and result != :empty
      and (old self).came_down_by(test)
      and @cursor.position == tile {
    @goes_below(test, tile)
  }

  proof what_is_above_contains(tile)
  if @last_full is some(full) and full.contains(tile) {
    proof asked_answer_stands(test, root, full)
    proof verdict_holds_below(test, root, full)
    proof what_is_inside_is_below(full, tile)
    return :full
  }

  proof asked_answer_stands(test, root, tile)
  coverage = ask(tile, test)
  if coverage == :full { @last_full = tile }
  coverage
}

// Every call of the test has to go through here, since a claim can only name a function's calls. So
// `tiles` and `next` claim that nothing else in them works out a tile's bounds.
fn ask<E>(tile: Tile, test: readonly fn(Bounds) -> Coverage fails E) -> Coverage fails E {
  test(tile.bounds())
}
