// Makes and walks regions in which many outlines come near the same tiles.

import ./timed { comb, corridors, count_tiles, grouped, islands, spiral }

data WrongCounts { name: Text, counts: List<Int> }

fn check(name: Str, polygons: [timed.Rings], expected: [Int], limit: Duration) {
  (shallowest, deepest) = if expected.size == 1 { (14, 14) } else { (12, 16) }
  counts = count_tiles(name, polygons, shallowest, deepest, limit)
  if counts != expected { fail WrongCounts { name, counts } }
}

fn main() {
  limit = timed.time_limit()
  check("corridors", grouped(corridors(), 1), [1_597_622], limit)
  check("corridors as one polygon", [corridors()], [1_597_622], limit)

  island_counts = [43_730, 96_728, 260_716, 811_277, 2_801_745]
  check("islands in tens", grouped(islands(), 10), island_counts, limit)
  check("a slanted comb", [[comb()]], [9_346, 36_891, 146_117, 582_486, 2_324_127], limit)
  check("a spiral", [[spiral()]], [10_080, 39_853, 158_456, 631_843, 2_414_388], limit)
}
