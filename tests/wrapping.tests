// Regions that go past longitude 180, as rings or as four sides.

import quadkey { BadRegion, Bounds, Region }
import ./helpers { rectangle, walked }

test "what lies past longitude 180 comes round on the other side" {
  for region in [
    Region.from_polygons([[rectangle(177.0, -19.0, 182.0, -16.0)]]),
    Region.from_polygons([[rectangle(-183.0, -19.0, -178.0, -16.0)]]),
    Region.from_sides(177.0, -19.0, -178.0, -16.0),
  ] {
    expect walked(region, 0, 3)
      == "world partial, 2 partial, 20 partial, 200 partial, 3 partial, 31 partial, 311 partial"
  }
}

test "one float past longitude 180 is enough to come round, in either direction" {
  past = (180.0).nextafter(360.0)
  expect walked(Region.from_polygons([[rectangle(170.0, 1.0, past, 2.0)]]), 1, 1)
    == "0 partial, 1 partial"
  expect walked(Region.from_polygons([[rectangle(-past, 1.0, -170.0, 2.0)]]), 1, 1)
    == "0 partial, 1 partial"
}

test "an edge from 179 to -179 crosses the prime meridian" {
  region = Region.from_polygons([[rectangle(179.0, 0.0, -179.0, 10.0)]])
  expect region.coverage(Bounds(-1.0, 1.0, 1.0, 2.0)) == :full
  expect region.coverage(Bounds(179.0, 1.0, 180.0, 2.0)) == :empty
}

test "what comes round is a polygon of its own, and no hole in the rest" {
  twice_round = Region.from_polygons([[rectangle(-360.0, -90.0, 360.0, 90.0)]])
  expect walked(twice_round, 0, 0) == "world full"

  // These two parts only cover the tiles of the western half together.
  once_round = Region.from_polygons([[rectangle(-90.0, -90.0, 270.0, 90.0)]])
  expect walked(once_round, 1, 1) == "0 partial, 1 full, 2 partial, 3 full"
}

test "an edge isn't tilted by coming round" {
  // From 90, the edge would go through (270, 0), which comes round to -90. Subtracting 360 from the
  // float before 90 would round it to -270, and lose the sliver that it makes.
  corner = Bounds(-100.0, 0.0, -90.0, 10.0)
  for (west, expected) in [(90.0, "empty"), ((90.0).nextafter(0.0), "partial")] {
    region = Region.from_polygons([[[(west, -40.0), (360.0, 20.0), (360.0, -40.0)]]])
    expect region.coverage(corner).name == expected
  }
}

test "sides that cross longitude 180 are two boxes, either of which can fill a tile" {
  expect walked(Region.from_sides(90.0, 0.0, -90.0, 70.0), 2, 2)
    == "00 partial, 02 full, 11 partial, 13 full"
}

test "sides may start or end on longitude 180, by either of its names" {
  expect walked(Region.from_sides(180.0, 0.0, 0.0, 90.0), 1, 1) == "0 full"
  expect walked(Region.from_sides(0.0, 0.0, -180.0, 90.0), 1, 1) == "1 full"
  expect walked(Region.from_sides(-180.0, -90.0, 180.0, 90.0), 0, 0) == "world full"
}

test "sides with no area are refused" {
  expect Region.from_sides(180.0, 0.0, -180.0, 10.0) fails BadRegion { problem: :no_area, .. }
  expect Region.from_sides(5.0, 0.0, 5.0, 10.0) fails BadRegion { problem: :no_area, .. }
  expect Region.from_sides(0.0, 5.0, 10.0, 5.0) fails BadRegion { problem: :no_area, .. }
  expect Region.from_sides(170.0, 5.0, -170.0, 4.0) fails BadRegion { problem: :no_area, .. }
}

test "a side that's out of range or not finite is refused by name" {
  scale = each(1.001, -1.001, F64.infinity(), F64.nan())
  expect Region.from_sides(180.0 * scale, 0.0, 1.0, 1.0) fails BadRegion { path: "west", .. }
  expect Region.from_sides(0.0, 90.0 * scale, 1.0, 1.0) fails BadRegion { path: "south", .. }
  expect Region.from_sides(0.0, 0.0, 180.0 * scale, 1.0) fails BadRegion { path: "east", .. }
  expect Region.from_sides(0.0, 0.0, 1.0, 90.0 * scale) fails BadRegion { path: "north", .. }
}
