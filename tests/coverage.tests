import quadkey { Bounds, Coverage, Pyramid, Tile, max_latitude }
import ./helpers { Pick, collect }

type Side = west | south | east | north

// Moves one side to the next float, outward or inward.
fn nudged(box: Bounds, side: Side, is_outward: Bool) -> Bounds {
  far = if is_outward { 1000.0 } else { -1000.0 }
  match side {
    :west => Bounds(box.west.nextafter(-far), box.south, box.east, box.north)
    :south => Bounds(box.west, box.south.nextafter(-far), box.east, box.north)
    :east => Bounds(box.west, box.south, box.east.nextafter(far), box.north)
    :north => Bounds(box.west, box.south, box.east, box.north.nextafter(far))
  }
}

// The tile beyond a side, unless that's the edge of the world.
fn neighbor(tile: Tile, side: Side) -> Tile? {
  (across, down) = match side {
    :west => (-1, 0)
    :south => (0, 1)
    :east => (1, 0)
    :north => (0, -1)
  }

  some(Tile(tile.zoom, tile.column() + across, tile.row() + down)) catch _ { none }
}

// What a walk under the box's test gives at one zoom.
fn found_at(box: Bounds, tile: Tile) -> List<(Tile, Coverage)> {
  pyramid = Pyramid { shallowest: tile.zoom, deepest: tile.zoom }
  collect(pyramid.walk(), bounds => box.coverage(bounds))
}

test "a box that's exactly a tile fills it, and leaves its neighbors empty" (pick: Pick) {
  tile = pick.tile()
  expect found_at(tile.bounds(), tile) == [(tile, :full)]
}

test "a box that's one float short of a tile's side doesn't fill it" (pick: Pick) {
  tile = pick.tile()
  for side in Side.all {
    expect found_at(nudged(tile.bounds(), side, false), tile) == [(tile, :partial)]
  }
}

test "a box that's one float past a tile's side takes in its neighbor" (pick: Pick) {
  tile = pick.tile()
  for side in Side.all {
    beyond = neighbor(tile, side) else continue
    var expected: List<(Tile, Coverage)> = [(tile, :full), (beyond, :partial)]
    expected.sort_by(item => item.0)
    expect found_at(nudged(tile.bounds(), side, true), tile) == expected
  }
}

test "a box may reach the poles, where there are no tiles" {
  world = Tile.world()
  expect Bounds(-180.0, -90.0, 180.0, 90.0).coverage(world.bounds()) == :full
  expect Bounds(-180.0, max_latitude, 180.0, 90.0).coverage(world.bounds()) == :empty
  expect Bounds(-180.0, -90.0, 180.0, -max_latitude).coverage(world.bounds()) == :empty
}

test "a box with the map's edge rounded outward is in no tile, and fills them all" {
  box = Bounds(-180.0, -85.051129, 180.0, 85.051129)
  expect Tile.enclosing(box) is none
  expect Tile.at_point(2, 0.0, 85.051129) fails :latitude(_)

  found = collect(Pyramid { deepest: 2 }.walk(), bounds => box.coverage(bounds))
  expect found.map(((_, coverage)) => coverage) == List.filled(21, Coverage.full)
}
