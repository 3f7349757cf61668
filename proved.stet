// The laws that relate several of the package's calls. Nothing imports this file, so quadkey.stet's
// `must` lines don't cover it.

must be proved

import ./quadkey {
  Bounds, Coverage, Point, Pyramid, Region, Tile, accepts, answer, is_consistent, max_zoom, verdict,
}

// A tile's coordinates name it, and no other.
pub proof fn coordinates_lead_back(tile: Tile) {
  claim Tile.new(tile.zoom, tile.column(), tile.row()) == tile
}

// Every tile but the world is one of its parent's four children.
pub proof fn tile_is_a_child_of_its_parent(tile: Tile) {
  require tile.zoom > 0

  claim tile.parent() is some(parent) and parent.children() is some(children) and children.has(tile)
}

// A tile is the parent of each of its children.
pub proof fn children_know_their_parent(tile: Tile) {
  claim if tile.children() is some(children) {
    every child in children { child.parent() == tile }
  }
}

// A tile's quadkey is as long as its zoom, and leads back to it.
pub proof fn quadkey_leads_back(tile: Tile) {
  claim tile.quadkey().size == tile.zoom
  claim Tile.from_quadkey(tile.quadkey()) == tile
}

// A key that's accepted is its tile's quadkey, so no tile has two.
pub proof fn key_leads_back(key: Str) {
  claim if Tile.from_quadkey(key) returns tile { tile.quadkey() == key }
}

// Each digit is a bit of the column plus twice that bit of the row, from the highest bit down.
pub proof fn digits_interleave_the_coordinates(tile: Tile, at: Int) {
  require 0 <= at < tile.zoom

  spec bit = tile.zoom - 1 - at
  claim tile.quadkey()[at] == '0' + ((tile.column() >> bit) & 1) + 2 * ((tile.row() >> bit) & 1)
}

// The four children's bounds are the parent's, cut along one meridian and one parallel. Sides that
// meet are the same float, bit for bit.
pub proof fn children_cover_their_parent(tile: Tile) {
  claim if tile.children() is some(children) {
    whole = tile.bounds()
    meridian = children[0].bounds().east
    parallel = children[0].bounds().south
    has_sides(children[0].bounds(), whole.west, parallel, meridian, whole.north)
      and has_sides(children[1].bounds(), meridian, parallel, whole.east, whole.north)
      and has_sides(children[2].bounds(), whole.west, whole.south, meridian, parallel)
      and has_sides(children[3].bounds(), meridian, whole.south, whole.east, parallel)
  }
}

spec fn has_sides(bounds: Bounds, west: F64, south: F64, east: F64, north: F64) -> Bool {
  identical((bounds.west, bounds.south, bounds.east, bounds.north), (west, south, east, north))
}

// Tiles that are side by side have no gap or overlap, even if their parents differ.
pub proof fn neighbors_meet(a: Tile, b: Tile) {
  require a.zoom == b.zoom

  claim if b.column() == a.column() + 1 { identical(a.bounds().east, b.bounds().west) }
  claim if b.row() == a.row() + 1 { identical(a.bounds().south, b.bounds().north) }
}

// Every tile has some width. So the meridian that cuts a parent is strictly inside it.
pub proof fn west_is_before_east(tile: Tile) { claim tile.bounds().west < tile.bounds().east }

// The order of tiles is the order of their quadkeys as text.
pub proof fn tiles_sort_as_their_quadkeys(a: Tile, b: Tile) {
  claim (a < b) == (a.quadkey() < b.quadkey())

  quadkey.keys_sort_alike_from(a, b, 0)
}

// No hole is left in a region: a tile that has a point from inside a box is never called empty.
pub proof fn box_loses_no_point(box: Bounds, tile: Bounds, point: Point) {
  require tile.has_area(), tile.has_point(point)
  require box.west < point.0 < box.east, box.south < point.1 < box.north

  claim box.coverage(tile) != :empty
}

// The prover can't follow rounding through sinh and atan, so the laws below suppose this, and
// checks/every_row.stet checks it for each row.
pub spec fn deepest_rows_have_height() -> Bool {
  every tile: Tile {
    if tile.zoom == max_zoom and tile.column() == 0 { tile.bounds().south < tile.bounds().north }
  }
}

// No tile is flat or upside down. So the parallel that cuts a parent is strictly inside it.
pub proof fn every_tile_has_area(tile: Tile) {
  require deepest_rows_have_height()
  decreases max_zoom - tile.zoom
  claim tile.bounds().has_area()

  west_is_before_east(tile)
  if tile.children() is some(children) {
    children_cover_their_parent(tile)
    every_tile_has_area(children[0])
    every_tile_has_area(children[2])
  } else {
    first = Tile(max_zoom, 0, tile.row())
    prove first.bounds().south < first.bounds().north
  }
}

// A tile's bounds are inside its parent's.
pub proof fn tile_is_inside_its_parent(tile: Tile) {
  require deepest_rows_have_height()

  claim if tile.parent() is some(parent) { parent.bounds().contains(tile.bounds()) }

  if tile.parent() is some(parent) and parent.children() is some(children) {
    children_cover_their_parent(parent)
    every_tile_has_area(children[0])
    every_tile_has_area(children[3])
  }
}

// A box's coverage test never contradicts itself.
pub proof fn box_is_consistent(box: Bounds) {
  require deepest_rows_have_height()

  claim is_consistent(bounds => box.coverage(bounds))

  prove every tile: Tile {
    tile.bounds().has_area()
      and if tile.parent() is some(parent) { parent.bounds().contains(tile.bounds()) } else { true }
  } by {
    every_tile_has_area(tile)
    tile_is_inside_its_parent(tile)
  }
}

// README.md's example: a walk of a box gives exactly the tiles that share some area with it.
pub fn tiles_of_a_box(pyramid: Pyramid, box: Bounds) -> List<Tile> {
  claim if deepest_rows_have_height() and box.has_area() {
    every tile: Tile {
      result.has(tile) == (pyramid.has(tile) and box.intersection(tile.bounds()).has_area())
    }
  }

  prove if deepest_rows_have_height() { is_consistent(bounds => box.coverage(bounds)) } by {
    box_is_consistent(box)
  }

  prove every tile: Tile {
    if deepest_rows_have_height() { tile.bounds().has_area() }
  } by {
    every_tile_has_area(tile)
  }

  pyramid.tiles(bounds => box.coverage(bounds))
}

// A region's coverage test never contradicts itself.
pub proof fn region_is_consistent(region: Region) {
  require deepest_rows_have_height()

  claim is_consistent(bounds => region.coverage(bounds))

  prove every tile: Tile {
    if tile.parent() is some(parent) and region.coverage(parent.bounds()) != :partial {
      region.coverage(tile.bounds()) == region.coverage(parent.bounds())
    }
  } by {
    if tile.parent() is some(parent) {
      every_tile_has_area(tile)
      tile_is_inside_its_parent(tile)
      quadkey.answer_holds_inside(region, parent.bounds(), tile.bounds())
    }
  }
}

// So a walk of a region gives exactly the tiles that asking about each alone would accept.
pub fn tiles_of_a_region(pyramid: Pyramid, region: Region) -> List<Tile> {
  claim if deepest_rows_have_height() {
    every tile: Tile {
      result.has(tile) == (pyramid.has(tile) and region.coverage(tile.bounds()) != :empty)
    }
  }

  prove if deepest_rows_have_height() { is_consistent(bounds => region.coverage(bounds)) } by {
    region_is_consistent(region)
  }

  pyramid.tiles(bounds => region.coverage(bounds))
}

// A walk is generic, so its claims are only proved for the kinds of test that something passes it.
// These two pass it every test that can't fail, and every test that can. Without the second,
// nothing would be proved about failures, and `stet prove` would still pass.
pub fn tiles_under_any_test(pyramid: Pyramid, test: readonly fn(Bounds) -> Coverage) -> List<Tile> {
  claim if is_consistent(test) {
    every tile: Tile {
      result.has(tile) == (pyramid.has(tile) and accepts(test, tile))
    }
  }

  pyramid.tiles(test)
}

pub data Failure { reason: Text }

pub fn tiles_under_any_failing_test(
  pyramid: Pyramid,
  test: readonly fn(Bounds) -> Coverage fails Failure,
) -> List<Tile> fails Failure {
  claim if succeeds and is_consistent(test) {
    every tile: Tile {
      result.has(tile) == (pyramid.has(tile) and accepts(test, tile))
    }
  }

  claim if fails {
    any tile: Tile { answer(test, tile) is none }
  }

  pyramid.tiles(test)
}

// A job that takes some tiles, stops, and goes on with nothing but its last tile, any number of
// times. Its parts together are the unbroken walk, whether or not the test contradicts itself.
pub fn job_in_parts(
  pyramid: Pyramid,
  test: readonly fn(Bounds) -> Coverage,
  part_sizes: [Size],
) -> List<Tile> {
  claim if pyramid.tiles(test) returns unbroken { result == unbroken }

  var done = List<Tile>()
  for size in part_sizes {
    var walk = pyramid.walk(after: done.last())
    for _ in 0..size {
      invariant is_start_of_walk(pyramid, test, done)
      invariant every tile: Tile {
        if pyramid.gives(test, tile) { walk.has_passed(tile) == not tile.is_after(done.last()) }
      }

      (found, coverage) = walk.next(test) else break
      prove verdict(test, pyramid.root, found) == coverage

      prove every tile: Tile {
        if pyramid.gives(test, tile) { walk.has_passed(tile) == (tile <= found) }
      }

      done.push(found)
    }
  }

  all = done + pyramid.tiles(test, after: done.last())
  proof same_tiles_in_order(all, pyramid.tiles(test))
  all
}

// The list is the unbroken walk, as far as its own last tile.
spec fn is_start_of_walk(
  pyramid: Pyramid,
  test: readonly fn(Bounds) -> Coverage,
  done: [Tile],
) -> Bool {
  (every i in 1..done.size { done[i - 1] < done[i] }) and every tile: Tile {
    done.has(tile) == (pyramid.gives(test, tile) and not tile.is_after(done.last()))
  }
}

proof fn same_tiles_in_order(a: [Tile], b: [Tile]) {
  require every i in 1..a.size { a[i - 1] < a[i] }
  require every i in 1..b.size { b[i - 1] < b[i] }
  require every tile: Tile { a.has(tile) == b.has(tile) }
  claim a == b

  same_members_sorted(a, b, (x, y) => x < y)
}
