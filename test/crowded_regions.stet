// Makes and walks regions in which many outlines come near the same tiles.

import quadkey { Pyramid, Region }
import ./support/shapes { Rings, comb, corridors, grouped, islands, spiral }
import ./support/timing { TimeLimit }

const zoom_14 = Pyramid { shallowest: 14, deepest: 14 }
const zooms_12_to_16 = Pyramid { shallowest: 12, deepest: 16 }

fn check(limit: TimeLimit, name: Str, polygons: [Rings], pyramid: Pyramid, expected: [Int]) {
  limit.check_counts(name, pyramid, expected, () => Region.from_polygons(polygons))
}

fn main() {
  limit = TimeLimit.for_this_machine()
  check(limit, "corridors", grouped(corridors(), 1), zoom_14, [1_597_622])
  check(limit, "corridors as one polygon", [corridors()], zoom_14, [1_597_622])

  island_counts = [43_730, 96_728, 260_716, 811_277, 2_801_745]
  check(limit, "islands in tens", grouped(islands(), 10), zooms_12_to_16, island_counts)

  comb_counts = [9_346, 36_891, 146_117, 582_486, 2_324_127]
  check(limit, "a slanted comb", [[comb()]], zooms_12_to_16, comb_counts)

  spiral_counts = [10_080, 39_853, 158_456, 631_843, 2_414_388]
  check(limit, "a spiral", [[spiral()]], zooms_12_to_16, spiral_counts)
}
