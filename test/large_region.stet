// Makes regions of 200,000 points whose outlines lie apart, and walks each to zoom 16.

import json
import quadkey { Pyramid, Region }
import random
import ./support/shapes { Rings, coast, grouped, islands }
import ./support/timing { TimeLimit, count_tiles_while }

const pyramid = Pyramid { shallowest: 12, deepest: 16 }

// No two islands share a tile, so together they have as many tiles as they do one at a time.
fn count_one_at_a_time(rings: Rings) -> [Int; 5] {
  var totals = [0; 5]
  for ring in rings {
    island = Region.from_polygons([[ring]])
    for at, count in count_tiles_while(island, pyramid, () => true) { totals[at] += count }
  }

  totals
}

fn main() {
  limit = TimeLimit.for_this_machine()
  coast_counts = [10_018, 39_223, 154_676, 612_742, 2_438_173]
  limit.check_counts("a coast", pyramid, coast_counts, () => Region.from_polygons([[coast()]]))

  text = `{"type":"Polygon","coordinates":[` + json.encode(coast()) + "]}"
  limit.check_counts("the coast as GeoJSON", pyramid, coast_counts, () => Region.from_geojson(text))

  var rings = islands(), rng = random.new(1)
  rng.shuffle(edit rings)
  counts = count_one_at_a_time(rings)
  limit.check_counts("islands", pyramid, counts, () => Region.from_polygons(grouped(rings, 1)))
  limit.check_counts("islands as one polygon", pyramid, counts, () => Region.from_polygons([rings]))
}
