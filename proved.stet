// The laws that relate several of the package's calls. Nothing imports this file.

import ./quadkey { Tile }

// A tile's coordinates name it, and no other.
pub proof fn coordinates_lead_back(tile: Tile) {
  claim Tile.new(tile.zoom, tile.column(), tile.row()) == tile
}

// Every tile but the world is one of its parent's four children.
pub proof fn tile_is_a_child_of_its_parent(tile: Tile) {
  require tile.zoom > 0

  claim tile.parent() is some(parent) and parent.children() is some(children) and children.has(tile)
}

// A tile is the parent of each of its children.
pub proof fn children_know_their_parent(tile: Tile) {
  claim if tile.children() is some(children) {
    every child in children { child.parent() == tile }
  }
}

// A tile's quadkey is as long as its zoom, and leads back to it.
pub proof fn quadkey_leads_back(tile: Tile) {
  claim tile.quadkey().size == tile.zoom
  claim Tile.from_quadkey(tile.quadkey()) == tile
}

// A key that's accepted is its tile's quadkey, so no tile has two.
pub proof fn key_leads_back(key: Str) {
  claim if Tile.from_quadkey(key) returns tile { tile.quadkey() == key }
}

// Each digit is a bit of the column plus twice that bit of the row, from the highest bit down.
pub proof fn digits_interleave_the_coordinates(tile: Tile, at: Int) {
  require 0 <= at < tile.zoom

  spec bit = tile.zoom - 1 - at
  claim tile.quadkey()[at] == '0' + ((tile.column() >> bit) & 1) + 2 * ((tile.row() >> bit) & 1)
}
