import quadkey { Bounds, Tile, max_latitude, max_zoom }
import ./helpers { Pick }

// Berlin's Brandenburg Gate, and Sydney's Opera House.
expect Tile.at_point(17, 13.37771, 52.51628) == Tile(17, 70406, 42987)
expect Tile.at_point(10, 151.2153, -33.8568) == Tile(10, 942, 614)

test "the world's corners are in its corner tiles" {
  zoom = each(0..=max_zoom)
  last = (1 << zoom) - 1
  expect Tile.at_point(zoom, -180.0, max_latitude) == Tile(zoom, 0, 0)
  expect Tile.at_point(zoom, 180.0, max_latitude) == Tile(zoom, last, 0)
  expect Tile.at_point(zoom, -180.0, -max_latitude) == Tile(zoom, 0, last)
  expect Tile.at_point(zoom, 180.0, -max_latitude) == Tile(zoom, last, last)
}

test "a point between tiles goes east and south, whatever the sign of its zeros" {
  expect Tile.at_point(1, each(0.0, -0.0), each(0.0, -0.0)) == Tile(1, 1, 1)
  expect Tile.at_point(1, -1e-300, 1e-300) == Tile(1, 0, 0)
}

test "a tile has its northwest corner, and the last floats before its southeast one" (pick: Pick) {
  tile = pick.tile()
  bounds = tile.bounds()
  expect Tile.at_point(tile.zoom, bounds.west, bounds.north) == tile

  longitude = bounds.east.nextafter(bounds.west)
  latitude = bounds.south.nextafter(bounds.north)
  expect Tile.at_point(tile.zoom, longitude, latitude) == tile
}

test "a point that's off the map is refused" {
  for degrees in [F64(180).nextafter(181.0), F64(-180).nextafter(-181.0), F64.nan()] {
    expect Tile.at_point(3, degrees, 0.0) fails :longitude(_)
  }

  for degrees in [max_latitude.nextafter(90.0), -90.0, F64.infinity(), F64.nan()] {
    expect Tile.at_point(3, 0.0, degrees) fails :latitude(_)
  }
}

test "a tile's bounds lead back to it" (pick: Pick) {
  expect Tile.enclosing(pick.tile().bounds()) == pick.tile()
}

test "a box is enclosed by the smallest tile that has it all" {
  expect Tile.enclosing(Bounds(-9.1, 53.2, -8.8, 53.3)) == Tile(10, 486, 332)
  expect Tile.enclosing(Bounds(-0.001, 51.0, 0.001, 51.001)) == Tile.world()
  expect Tile.enclosing(Bounds(0.0, -1e-12, 1e-12, 0.0)) == Tile(31, 1 << 30, 1 << 30)
  expect Tile.enclosing(Bounds(10.0, 80.0, 11.0, 86.0)) is none
}
