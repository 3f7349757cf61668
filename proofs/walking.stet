// The lemmas that the walk's proof uses.

part of quadkey

// No tile comes between a tile and its first child.
proof fn first_child_is_next(tile: Tile, root: Tile) {
  require tile.zoom < max_zoom, root.contains(tile)
  claim tile.child(0).path == tile.path and root.contains(tile.child(0)) by bits
}

// A verdict of empty or full holds at every depth below the tile.
proof fn verdict_holds_below<E>(
  test: readonly fn(Bounds) -> Coverage fails E,
  root: Tile,
  top: Tile,
) {
  claim every tile: Tile {
    if root.contains(top)
        and verdict(test, root, top) is some(:empty | :full)
        and top.contains(tile) {
      verdict(test, root, tile) == verdict(test, root, top)
    }
  } by {
    verdict_holds_at(test, root, top, tile)
  }
}

proof fn verdict_holds_at<E>(
  test: readonly fn(Bounds) -> Coverage fails E,
  root: Tile,
  top: Tile,
  tile: Tile,
) {
  require root.contains(top), verdict(test, root, top) is some(:empty | :full), top.contains(tile)
  decreases tile.zoom
  claim verdict(test, root, tile) == verdict(test, root, top)

  if tile.zoom == top.zoom {
    prove tile == top by bits
  } else {
    parent = tile.ancestor(tile.zoom - 1)
    prove top.contains(parent) by bits
    verdict_holds_at(test, root, top, parent)
  }
}

// A tile that the test reaches by answering partial all the way down has its answer as its verdict.
proof fn asked_answer_stands<E>(
  test: readonly fn(Bounds) -> Coverage fails E,
  root: Tile,
  tile: Tile,
) {
  decreases tile.zoom
  claim if needs_asking(test, root, tile) { verdict(test, root, tile) == answer(test, tile) }

  if tile.zoom > root.zoom and needs_asking(test, root, tile) {
    parent = tile.ancestor(tile.zoom - 1)
    prove root.contains(parent) and parent.is_above(tile) by bits
    what_is_inside_is_below(parent, tile)
    prove needs_asking(test, root, parent)
    asked_answer_stands(test, root, parent)
  }
}

// What's above a tile is above all that's in it.
proof fn what_is_inside_is_below(top: Tile, tile: Tile) {
  require top.contains(tile)
  claim every above: Tile {
    if above.is_above(top) { above.is_above(tile) }
  } by {
    prove above.contains(tile) by bits
  }
}

// What's below a tile is one run of paths.
proof fn contains_by_paths(tile: Tile) {
  claim every other: Tile {
    tile.contains(other) == (other.zoom >= tile.zoom and tile.path <= other.path < tile.end())
  } by {
    prove tile.contains(other)
      == (other.zoom >= tile.zoom and tile.path <= other.path < tile.end()) by bits
  }

  claim every other: Tile {
    if tile.path < other.path < tile.end() { other.zoom > tile.zoom }
  } by {
    prove not (tile.path < other.path < tile.end()) or other.zoom > tile.zoom by bits
  }
}

// Whatever contains one of a tile's ancestors contains the tile.
proof fn what_is_above_contains(tile: Tile) {
  claim every top: Tile {
    every above: Tile {
      if top.contains(above) and above.is_above(tile) { top.contains(tile) }
    }
  } by {
    prove top.contains(tile) by bits
  }
}

// Moving down adds one ancestor.
proof fn what_is_above_a_child(tile: Tile) {
  require tile.zoom < max_zoom
  claim every above: Tile {
    if above.is_above(tile.child(0)) { above.is_above(tile) or above == tile }
  } by {
    prove above.contains(tile) by bits
    prove above.zoom < tile.zoom or above == tile by bits
  }
}

// Moving past a subtree adds none.
proof fn what_is_above_the_next(tile: Tile) {
  require tile.end() < span(0)
  claim every above: Tile {
    if above.is_above(largest_tile_at(tile.end())) { above.is_above(tile) }
  } by {
    contains_by_paths(above)

    // No larger tile starts where the next one does, so this one starts earlier.
    prove above.path < tile.end() < above.end()
    contains_by_paths(tile)
  }
}

// A test that always gives one answer lists the whole pyramid, or none of it. This call also has
// `stet prove` build a walk from quadkey.stet alone, or it would list the loops' steps as not
// built.
internal fn tiles_under_one_answer(pyramid: Pyramid, coverage: Coverage) -> List<Tile> {
  claim every tile: Tile {
    result.has(tile) == (pyramid.has(tile) and coverage != :empty)
  }

  pyramid.tiles(_ => coverage)
}
