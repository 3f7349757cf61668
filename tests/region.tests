import quadkey { BadRegion, Bounds, Coverage, Point, Region, Tile }
import ./helpers { rectangle, walked }

fn of_ring(ring: List<Point>) -> Region { Region.from_polygons([[ring]]) }

fn answers(region: Region, keys: [Str]) -> List<Coverage> {
  keys.map(key => region.coverage(Tile.from_quadkey(key).bounds()))
}

test "a tile whose corner is only touched is left out, however the ring is written" {
  ring: List<Point> = [(-40.0, -40.0), (40.0, 40.0), (40.0, -40.0)]
  for written in [ring, ring.reversed(), ring + [ring[0]], ring.flat_map(point => [point, point])] {
    expect walked(of_ring(written), 1, 1) == "1 partial, 2 partial, 3 partial"
  }
}

test "a sliver that one float makes is enough for a tile" {
  region = of_ring([(-40.0, -40.0), (40.0, 40.00000000000001), (40.0, -40.0)])
  expect walked(region, 1, 1) == "0 partial, 1 partial, 2 partial, 3 partial"
}

test "so is one whose area is too small for a float" {
  tiny = F64.from_bits(1)
  touching = of_ring([(-tiny, -tiny), (tiny, tiny), (tiny, -tiny)])
  expect walked(touching, 1, 1) == "1 partial, 2 partial, 3 partial"

  entering = of_ring([(-tiny, -tiny), (tiny, 2.0 * tiny), (tiny, -tiny)])
  expect walked(entering, 1, 1) == "0 partial, 1 partial, 2 partial, 3 partial"
}

test "an inner ring is a lake, and another polygon can be an island in it" {
  land: List<List<Point>> = [
    rectangle(-90.0, -70.0, 90.0, 70.0),
    rectangle(-45.0, -45.0, 45.0, 45.0),
  ]
  keys = ["122", "132", "123", "120"]
  expect answers(Region.from_polygons([land]), keys) == [:empty, :empty, :full, :partial]

  with_island = Region.from_polygons([land, [[(10.0, 10.0), (20.0, 10.0), (20.0, 20.0)]]])
  expect answers(with_island, keys) == [:partial, :empty, :full, :partial]
}

test "a tile is only full if one polygon has all of it" {
  left = rectangle(0.0, 0.0, 50.0, 70.0)
  right = rectangle(40.0, 0.0, 90.0, 70.0)
  keys = ["12", "120", "121", "122", "123"]
  expect answers(Region.from_polygons([[left], [right]]), keys)
    == [:partial, :full, :full, :full, :full]
  expect answers(Region.from_polygons([[left, right]]), keys) == List.filled(5, Coverage.partial)
}

test "what a ring goes round twice is outside it" {
  star = of_ring([(0.0, 50.0), (30.0, -40.0), (-48.0, 15.0), (48.0, 15.0), (-30.0, -40.0)])
  expect star.coverage(Bounds(-1.0, -1.0, 1.0, 1.0)) == :empty
  expect star.coverage(Bounds(-1.0, 20.0, 1.0, 22.0)) == :full
}

test "a ring along one line has no area, but makes the tiles that it passes through partial" {
  expect walked(of_ring([(-1.0, -1.0), (0.0, 0.0), (1.0, 1.0)]), 1, 1) == "1 partial, 2 partial"
  expect walked(of_ring([(-1.0, 0.0), (0.0, 0.0), (1.0, 0.0)]), 0, 1) == "world partial"
}

test "a region that's north of the map has no tiles, but answers for other bounds" {
  region = of_ring([(0.0, 86.0), (10.0, 86.0), (10.0, 89.0)])
  expect walked(region, 0, 31) == ""
  expect region.coverage(Bounds(8.0, 86.5, 9.0, 87.0)) == :full
}

test "a ring needs three different points" {
  a = (0.0, 0.0)
  b = (1.0, 1.0)
  rings: List<List<Point>> = [[], [a], [a, a, a], [a, b, a], [a, b, a, b], [a, b, (-0.0, 0.0)]]
  for ring in rings {
    expect of_ring(ring) fails BadRegion { problem: :too_few_points, .. }
  }

  expect of_ring([a, a, b, a, (0.0, 1.0)]) succeeds
}

test "a number that's out of range or not finite is refused" {
  sign = each(1.0, -1.0)
  expect of_ring(rectangle(0.0, 0.0, sign * 360.0, sign * 90.0)) succeeds
  for longitude in [360.5, (360.0).nextafter(400.0), F64.infinity(), F64.nan()] {
    expect of_ring(rectangle(0.0, 0.0, sign * longitude, 1.0)) fails BadRegion {
      problem: :ring_longitude(_),
      ..,
    }
  }

  for latitude in [(90.0).nextafter(100.0), F64.infinity(), F64.nan()] {
    expect of_ring(rectangle(0.0, 0.0, 1.0, sign * latitude)) fails BadRegion {
      problem: :latitude(_),
      ..,
    }
  }
}
