// The laws that relate several of the package's calls. Nothing imports this file.

import ./quadkey { Tile }

// A tile's coordinates name it, and no other.
pub proof fn coordinates_lead_back(tile: Tile) {
  claim Tile.new(tile.zoom, tile.column(), tile.row()) == tile
}

// Every tile but the world is one of its parent's four children.
pub proof fn tile_is_a_child_of_its_parent(tile: Tile) {
  require tile.zoom > 0

  claim tile.parent() is some(parent) and parent.children() is some(children) and children.has(tile)
}

// A tile is the parent of each of its children.
pub proof fn children_know_their_parent(tile: Tile) {
  claim if tile.children() is some(children) {
    every child in children { child.parent() == tile }
  }
}
