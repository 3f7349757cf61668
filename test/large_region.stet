// Makes regions of 200,000 points, and walks each to zoom 16.

import json
import math { tau }
import quadkey { Point, Pyramid, Region }
import random

const point_count = 200_000

// Each takes a second or two. This leaves room for a busy machine, but not for trying every edge.
const time_limit = 60s

fn coast() -> List<Point> {
  List.filled_by(point_count, i => {
    a = tau * F64(i) / F64(point_count)
    r = 4.0 + 0.5 * (17.0 * a).sin() + 0.05 * (411.0 * a).sin() + 0.005 * (9001.0 * a).sin()
    (2.0 + r * a.cos(), 46.0 + r * a.sin())
  })
}

// They're about 10 km across, and come in no order. No two are in one tile of zoom 12.
fn islands() -> List<List<Point>> {
  var rings = List.filled_by(10_000, island => List.filled_by(20, i => {
    a = tau * F64(i) / 20.0
    r = if i % 2 == 0 { 0.05 } else { 0.04 }
    (F64(island % 100) * 0.7 + r * a.cos(), F64(island / 100) * 0.5 + r * a.sin())
  }))

  var rng = random.new(1)
  rng.shuffle(edit rings)
  rings
}

// How many tiles there are at each zoom from 12 to 16.
fn count_tiles(region: Region) -> [Int; 5] {
  var counts = [0; 5], walk = Pyramid { shallowest: 12, deepest: 16 }.walk()
  while walk.next(bounds => region.coverage(bounds)) is some((tile, _)) {
    counts[tile.zoom - 12] += 1
  }

  counts
}

fn check<E>(name: Str, expected: [Int; 5], make: fn() -> Region fails E) fails E {
  start = Clock.monotonic()
  counts = count_tiles(make())
  time = Clock.monotonic() - start
  Console.print("{name}: {counts.sum().with_commas()} tiles in {time}")
  if counts != expected { panic("{name} has {counts} tiles, and not {expected}") }
  if time > time_limit { panic("{name} is too slow") }
}

fn main() {
  coast_counts = [10_018, 39_223, 154_676, 612_742, 2_438_173]
  check("a coast", coast_counts, () => Region.from_polygons([[coast()]]))

  text = `{"type":"Polygon","coordinates":[` + json.encode(coast()) + "]}"
  check("the coast as GeoJSON", coast_counts, () => Region.from_geojson(text))

  var island_counts = [0; 5]
  for ring in islands() {
    for at, count in count_tiles(Region.from_polygons([[ring]])) { island_counts[at] += count }
  }

  check("islands", island_counts, () => Region.from_polygons(islands().map(ring => [ring])))
  check("the islands as one polygon", island_counts, () => Region.from_polygons([islands()]))
}
