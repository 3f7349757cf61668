// A walk's place in its pyramid, and how it moves on.

part of quadkey

// Where a walk is. Its claim holds whatever the test does, so long as none of its methods is given
// the test or has a `proved require` for a walk to meet.
type Cursor {
  pyramid: Pyramid,
  // The next tile to look at, or none at the end.
  position: Tile?,
}
  claim if @position is some(tile) {
    @pyramid.root.contains(tile) and tile.zoom <= @pyramid.deepest
  }

// Passes the tile that the walk is at. If that isn't accepted, it passes all that's below it too.
fn Cursor.move_on(edit self, is_accepted: Bool) {
  claim @pyramid == old @pyramid
  claim every other: Tile {
    if (old self).has_passed(other) { @has_passed(other) }
  }

  claim if old @position is some(tile) {
    @has_passed(tile) and @distance_left() < (old self).distance_left()
  }

  claim if old @position is some(tile) {
    every other: Tile {
      if @pyramid.has(other) and @has_passed(other) and not (old self).has_passed(other) {
        other == tile or (not is_accepted and tile.contains(other))
      }
    }
  }

  claim if old @position is some(tile) and @position is some(next) {
    every above: Tile {
      if above.is_above(next) { above.is_above(tile) or (is_accepted and above == tile) }
    }
  }

  tile = @position else return
  if is_accepted and tile.zoom < @pyramid.deepest {
    // The first child comes straight after the tile, which is its one new ancestor.
    proof first_child_is_next(tile, @pyramid.root)
    proof what_is_above_a_child(tile)
    @position = tile.child(0)
  } else {
    @position = tile.after_subtree(@pyramid.root)
  }
}

spec fn Cursor.has_passed(self, tile: Tile) -> Bool {
  if @position is some(position) { tile < position } else { true }
}

spec fn Cursor.distance_left(self) -> Int {
  claim result >= 0

  tile = @position else return 0
  (Int(span(0)) - Int(tile.path)) * (max_zoom + 1) - tile.zoom
}
