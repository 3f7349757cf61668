import quadkey { Bounds, Region, Tile, max_latitude }
import ./helpers { rectangle }

fn refusal<E: Shown>(call: fn() fails E) -> Text {
  call() catch e { return "{e}" }
  "accepted"
}

test "a refusal names what was wrong" {
  expect refusal(() => _ = Tile(32, 1, 2)) == "zoom 32 isn't from 0 to 31"
  expect refusal(() => _ = Tile(3, 8, 2)) == "column 8 is off the map at that zoom"
  expect refusal(() => _ = Tile(3, 1, 9)) == "row 9 is off the map at that zoom"
  expect refusal(() => _ = Tile.from_quadkey("1".repeat(40)))
    == "the quadkey has 40 bytes, and the limit is 31"
  expect refusal(() => _ = Tile.from_quadkey("0123012x5"))
    == "byte 7 of the quadkey isn't a digit from 0 to 3"
  expect refusal(() => _ = Tile.at_point(3, 181.0, 2.0)) == "longitude 181 isn't from -180 to 180"
  expect refusal(() => _ = Tile.at_point(3, 1.0, 86.0))
    == "latitude 86 isn't from -{max_latitude} to {max_latitude}"
  expect refusal(() => _ = Bounds(0.0, 0.0, 1.0, 91.0)).contains("a latitude isn't from -90 to 90")
  expect refusal(() => _ = Bounds(0.0, 1.0, 1.0, 1.0)).starts_with("the bounds have no area")
  expect refusal(() => _ = Bounds(170.0, 0.0, -170.0, 1.0)).contains("crosses longitude 180")
}

test "a region's refusal says what's wrong and where" {
  square = rectangle(0.0, 0.0, 1.0, 1.0)
  expect refusal(() => _ = Region.from_polygons([[square], [rectangle(0.0, 0.0, 1.0, 91.0)]]))
    == "polygons[1][0][2]: latitude 91 isn't from -90 to 90"
  expect refusal(() => _ = Region.from_polygons([[square, rectangle(0.0, 0.0, 360.5, 1.0)]]))
    == "polygons[0][1][1]: longitude 360.5 isn't from -360 to 360"
  expect refusal(() => _ = Region.from_polygons([[square, square, []], [square]]))
    == "polygons[0][2]: the ring has fewer than three different points"
  expect refusal(() => _ = Region.from_polygons([[square], []]))
    == "polygons[1]: the polygon has no rings"
  expect refusal(() => _ = Region.from_polygons([])) == "the region has no polygons"
  expect refusal(() => _ = Region.from_sides(177.0, -19.0, 182.0, -16.0))
    == "east: longitude 182 isn't from -180 to 180"
  expect refusal(() => _ = Region.from_sides(5.0, 0.0, 5.0, 1.0))
    .starts_with("the sides have no area")
}
