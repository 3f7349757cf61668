// Plans the seeding of a map cache for an island, whose coast is stored as an outline. It prints
// how many tiles each zoom needs, and draws one zoom.

import quadkey { Bounds, Coverage, Pyramid, Tile, Zoom }

data Point { longitude: F64, latitude: F64 }

// A rough coast of Sicily. The last point joins the first.
const coast: List<(F64, F64)> = [
  (12.43, 37.80),
  (12.73, 38.18),
  (13.32, 38.22),
  (13.75, 37.97),
  (14.50, 38.05),
  (15.65, 38.27),
  (15.09, 37.48),
  (15.33, 37.02),
  (15.10, 36.65),
  (14.49, 36.79),
  (14.22, 37.07),
  (13.57, 37.25),
  (12.95, 37.57),
  (12.65, 37.56),
]

// One straight piece of an outline.
data Edge { start: Point, end: Point }

fn edges_of(outline: [(F64, F64)]) -> List<Edge> {
  points = outline.map(((longitude, latitude)) => Point { longitude, latitude })
  List.filled_by(points.size, i => Edge { start: points[i], end: points[(i + 1) % points.size] })
}

// Positive if the point is to the left of the edge, and negative if it's to the right.
fn Edge.side(self, longitude: F64, latitude: F64) -> F64 {
  (@end.longitude - @start.longitude) * (latitude - @start.latitude)
    - (@end.latitude - @start.latitude) * (longitude - @start.longitude)
}

fn Edge.touches(self, tile: Bounds) -> Bool {
  if max(@start.longitude, @end.longitude) < tile.west { return false }
  if min(@start.longitude, @end.longitude) > tile.east { return false }
  if max(@start.latitude, @end.latitude) < tile.south { return false }
  if min(@start.latitude, @end.latitude) > tile.north { return false }
  sides = [
    @side(tile.west, tile.north),
    @side(tile.east, tile.north),
    @side(tile.west, tile.south),
    @side(tile.east, tile.south),
  ]
  sides.any(side => side <= 0.0) and sides.any(side => side >= 0.0)
}

// Whether a line that goes due east from the point crosses this edge.
fn Edge.is_east_of(self, longitude: F64, latitude: F64) -> Bool {
  if @start.latitude <= latitude < @end.latitude { return @side(longitude, latitude) > 0.0 }
  @end.latitude <= latitude < @start.latitude and @side(longitude, latitude) < 0.0
}

// A tile that the coast doesn't touch is all land or all sea, so one corner decides.
fn coverage(edges: [Edge], tile: Bounds) -> Coverage {
  if edges.any(edge => edge.touches(tile)) { return :partial }
  crossings = edges.count(edge => edge.is_east_of(tile.west, tile.north))
  if crossings % 2 == 1 { :full } else { :empty }
}

fn print_counts(edges: [Edge], shallowest: Zoom, deepest: Zoom) {
  var counts = List.filled(deepest + 1, 0)
  var walk = Pyramid { shallowest, deepest }.walk()
  while walk.next(bounds => coverage(edges, bounds)) is some((tile, _)) { counts[tile.zoom] += 1 }
  for zoom in shallowest..=deepest {
    Console.print("zoom {zoom}: {counts[zoom].with_commas()} tiles")
  }
}

fn draw(edges: [Edge], zoom: Zoom) {
  tiles = Pyramid { shallowest: zoom, deepest: zoom }.tiles(bounds => coverage(edges, bounds))
  west = tiles.map(tile => tile.column()).min() else return
  east = tiles.map(tile => tile.column()).max() else return
  north = tiles.map(tile => tile.row()).min() else return
  south = tiles.map(tile => tile.row()).max() else return
  for row in north..=south {
    var line = ""
    for column in west..=east {
      line.add(if tiles.has(Tile(zoom, column, row)) { "##" } else { "  " })
    }

    Console.print(line.trim_end())
  }
}

fn main() {
  edges = edges_of(coast)
  print_counts(edges, 12, 16)
  draw(edges, 11)

  etna = Tile.at_point(12, 14.9934, 37.7510)
  Console.print("Etna is in tile {etna}, whose quadkey is {etna.quadkey()}")
}
