// Plans the seeding of a map cache for an island, whose coast is stored as an outline. It prints
// how many tiles each zoom needs, and draws one zoom.

import quadkey { Point, Pyramid, Region, Tile, Zoom }

// A rough coast of Sicily. The last point joins the first.
const coast: List<Point> = [
  (12.43, 37.80),
  (12.73, 38.18),
  (13.32, 38.22),
  (13.75, 37.97),
  (14.50, 38.05),
  (15.65, 38.27),
  (15.09, 37.48),
  (15.33, 37.02),
  (15.10, 36.65),
  (14.49, 36.79),
  (14.22, 37.07),
  (13.57, 37.25),
  (12.95, 37.57),
  (12.65, 37.56),
]

fn print_counts(region: Region, shallowest: Zoom, deepest: Zoom) {
  var counts = List.filled(deepest + 1, 0)
  var walk = Pyramid { shallowest, deepest }.walk()
  while walk.next(bounds => region.coverage(bounds)) is some((tile, _)) { counts[tile.zoom] += 1 }
  for zoom in shallowest..=deepest {
    Console.print("zoom {zoom}: {counts[zoom].with_commas()} tiles")
  }
}

fn draw(region: Region, zoom: Zoom) {
  tiles = Pyramid { shallowest: zoom, deepest: zoom }.tiles(bounds => region.coverage(bounds))
  west = tiles.map(tile => tile.column()).min() else return
  east = tiles.map(tile => tile.column()).max() else return
  north = tiles.map(tile => tile.row()).min() else return
  south = tiles.map(tile => tile.row()).max() else return
  for row in north..=south {
    var line = ""
    for column in west..=east {
      line.add(if tiles.has(Tile(zoom, column, row)) { "##" } else { "  " })
    }

    Console.print(line.trim_end())
  }
}

fn main() {
  sicily = Region.from_polygons([[coast]])
  print_counts(sicily, 12, 16)
  draw(sicily, 11)

  etna = Tile.at_point(12, 14.9934, 37.7510)
  Console.print("Etna is in tile {etna}, whose quadkey is {etna.quadkey()}")
}
