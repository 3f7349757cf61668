// A region that's made of polygons, and its coverage test.

part of quadkey

pub type Region { polygons: List<Polygon>, index: Index, cells: List<Cell> }
  where index.runs.size == polygons.size
  claim every at, run in @index.runs {
    every item in at..run.end { run.box.surrounds(@polygons[item].index.box()) }
  }

  claim every cell in @cells { cell.is_of(@polygons) }

type Polygon { rings: List<Ring>, index: Index } where index.runs.size == rings.size
  claim every at, run in @index.runs {
    every item in at..run.end { run.box.surrounds(@rings[item].index.box()) }
  }

// The last point repeats the first. The index is of the edges, which go from each point to the
// next.
type Ring { points: List<Point>, shift: F64, index: Index } where index.runs.size == points.size - 1
  claim identical(@points[0], @points[@points.size - 1])
  claim is_shift(@shift) and every point in @points { is_in_range(point) }
  claim every at, run in @index.runs {
    every item in at..run.end { run.box.surrounds(@edge(item).box()) }
  }

// `path` leads to what's wrong, counting from 0. So "polygons[1][0][2]" is the third point of the
// first ring of the second polygon. In GeoJSON it's like "features[7].geometry.coordinates[0][2]",
// and for a side it's that side's name. It's empty if the fault is with the whole input.
pub data BadRegion { path: Text, problem: RegionProblem }

pub type RegionProblem =
  | longitude(F64)
  | ring_longitude(F64)
  | latitude(F64)
  | too_few_points
  | no_rings
  | no_polygons
  | no_area
  | not_geojson(Text)

BadRegion is Shown {
  fn text(self) -> Text {
    reason = match @problem {
      :longitude(degrees) => "longitude {degrees} isn't from -180 to 180"
      :ring_longitude(degrees) => "longitude {degrees} isn't from -360 to 360"
      :latitude(degrees) => "latitude {degrees} isn't from -90 to 90"
      :too_few_points => "the ring has fewer than three different points"
      :no_rings => "the polygon has no rings"
      :no_polygons => "the region has no polygons"
      :no_area => "the sides have no area: west and east meet, or south isn't less than north"
      :not_geojson(complaint) => if @path.is_empty() { "the text {complaint}" } else { complaint }
    }

    if @path.is_empty() { reason } else { "{@path}: {reason}" }
  }
}

// A polygon is a list of rings, and a ring is a list of points. A ring may run either way round,
// and needn't repeat its first point. What lies past ±180 comes round on the other side, as a
// polygon of its own.
pub fn Region.from_polygons(polygons: [List<List<Point>>]) -> Region fails BadRegion {
  claim succeeds == (polygons.size > 0 and are_polygons(polygons))

  for at, rings in polygons {
    check_polygon(rings) catch e { fail BadRegion { ..e, path: "polygons[{at}]{e.path}" } }
  }

  if polygons.is_empty() { fail BadRegion { path: "", problem: :no_polygons } }
  region_of(polygons)
}

// Takes the sides as `Bounds` does. But if west is more than east, the region is the part on each
// side of longitude 180.
pub fn Region.from_sides(west: F64, south: F64, east: F64, north: F64) -> Region fails BadRegion {
  claim succeeds
    == (-180.0 <= west <= 180.0
      and -180.0 <= east <= 180.0
      and -90.0 <= south < north <= 90.0
      and west != east
      and not (west == 180.0 and east == -180.0))

  if not (-180.0 <= west <= 180.0) { fail BadRegion { path: "west", problem: :longitude(west) } }
  if not (-90.0 <= south <= 90.0) { fail BadRegion { path: "south", problem: :latitude(south) } }
  if not (-180.0 <= east <= 180.0) { fail BadRegion { path: "east", problem: :longitude(east) } }
  if not (-90.0 <= north <= 90.0) { fail BadRegion { path: "north", problem: :latitude(north) } }

  var boxes = List<List<List<Point>>>()
  if west < east { boxes.push([rectangle(west, south, east, north)]) }
  if east < west < 180.0 { boxes.push([rectangle(west, south, 180.0, north)]) }
  if -180.0 < east < west { boxes.push([rectangle(-180.0, south, east, north)]) }
  if boxes.is_empty() or north <= south { fail BadRegion { path: "", problem: :no_area } }
  region_of(boxes)
}

fn rectangle(west: F64, south: F64, east: F64, north: F64) -> List<Point> {
  [(west, south), (east, south), (east, north), (west, north)]
}

// A refusal's path starts at the polygon, so the caller has to put the polygon's own before it.
fn check_polygon(rings: [List<Point>]) fails BadRegion {
  claim succeeds == is_polygon(rings)

  if rings.is_empty() { fail BadRegion { path: "", problem: :no_rings } }
  for ring, points in rings {
    for at, point in points {
      if problem_with(point) is some(problem) { fail BadRegion { path: "[{ring}][{at}]", problem } }
    }

    if not has_three_different(points) {
      fail BadRegion { path: "[{ring}]", problem: :too_few_points }
    }
  }
}

fn problem_with(point: Point) -> RegionProblem? {
  if not (-360.0 <= point.0 <= 360.0) { return :ring_longitude(point.0) }
  if not (-90.0 <= point.1 <= 90.0) { return :latitude(point.1) }
  none
}

fn has_three_different(points: [Point]) -> Bool {
  claim if every point in points { is_in_range(point) } {
    result == any a in points {
      any b in points {
        any c in points { a != b and b != c and c != a }
      }
    }
  }

  first = points.first() else return false
  second = points.first_where(point => point != first) else return false
  points.any(point => point != first and point != second)
}

pub spec fn are_polygons(polygons: [List<List<Point>>]) -> Bool {
  every rings in polygons { is_polygon(rings) }
}

pub spec fn is_polygon(rings: [List<Point>]) -> Bool {
  rings.size > 0 and every points in rings { is_ring(points) }
}

pub spec fn is_ring(points: [Point]) -> Bool {
  (every point in points { is_in_range(point) }) and any a in points {
    any b in points {
      any c in points { a != b and b != c and c != a }
    }
  }
}

pub spec fn is_in_range(point: Point) -> Bool {
  -360.0 <= point.0 <= 360.0 and -90.0 <= point.1 <= 90.0
}

spec fn is_shift(degrees: F64) -> Bool { degrees == 0.0 or degrees == 360.0 or degrees == -360.0 }

// A polygon that goes past ±180 has a whole copy on the other side of the world. Neither has to be
// cut, since no bounds go that far.
fn region_of(given: [List<List<Point>>]) -> Region {
  proved require are_polygons(given)

  var polygons = List<Polygon>()
  for rings in given {
    polygons.push(Polygon(rings, 0.0))
    if rings.any(ring => ring.any(point => point.0 > 180.0)) {
      polygons.push(Polygon(rings, -360.0))
    }

    if rings.any(ring => ring.any(point => point.0 < -180.0)) {
      polygons.push(Polygon(rings, 360.0))
    }
  }

  group_nearby(edit polygons, polygon => polygon.index.box())
  index = Index(polygons.map(polygon => polygon.index.box()))
  region = Region { polygons, index, cells: [] }
  cells = region.cut_into_cells()
  Region { ..region, cells }
}

fn Polygon.new(given: [List<Point>], shift: F64) -> Polygon {
  proved require is_polygon(given) and is_shift(shift)

  var rings = given.map(points => Ring(points, shift))
  group_nearby(edit rings, ring => ring.index.box())
  index = Index(rings.map(ring => ring.index.box()))
  Polygon { rings, index }
}

fn Ring.new(given: [Point], shift: F64) -> Ring {
  proved require is_ring(given) and is_shift(shift)

  points = given + [given[0]]
  boxes = List.filled_by(given.size, at => Edge(points[at], points[at + 1], shift).box())
  Ring { points, shift, index: Index(boxes) }
}

fn Ring.edge(self, at: Int) -> Edge {
  require 0 <= at < @points.size - 1

  Edge(@points[at], @points[at + 1], @shift)
}

// The region's coverage test, as in `pyramid.tiles(bounds => region.coverage(bounds))`. Bounds that
// its polygons only cover together are partial.
pub fn Region.coverage(self, bounds: Bounds) -> Coverage {
  claim never panics
  claim terminates
  claim if bounds.has_area() { result == @scanned(bounds) }

  if @look_up(bounds) is some(known) { return known }

  var coverage = Coverage.empty, at = 0
  while @index.runs.get(at) is some(run) {
    invariant 0 <= at <= @polygons.size and coverage != :full

    if run.box.overlaps(bounds) {
      match @polygons[at].coverage(bounds) {
        :full => return :full
        :partial => coverage = :partial
        :empty => {}
      }

      at += 1
    } else {
      prove every item in at..run.end {
        if bounds.has_area() { @polygons[item].scanned(bounds) == :empty }
      } by {
        far_polygon_is_empty(@polygons[item], bounds)
      }

      at = run.end
    }
  }

  coverage
}

// A point is in a polygon if it's in an odd number of its rings.
fn Polygon.coverage(self, bounds: Bounds) -> Coverage {
  claim if bounds.has_area() { result == @scanned(bounds) }

  var is_inside = false, at = 0
  while @index.runs.get(at) is some(run) {
    invariant 0 <= at <= @rings.size
    invariant if bounds.has_area() {
      is_inside == @is_in_odd(bounds, at)
        and every done in 0..at { @rings[done].scanned(bounds) != :partial }
    }

    if run.box.overlaps(bounds) {
      match @rings[at].coverage(bounds) {
        :partial => return :partial
        :full => is_inside = not is_inside
        :empty => {}
      }

      at += 1
    } else {
      proof if bounds.has_area() { skip_rings(self, bounds, at, run.end) }
      at = run.end
    }
  }

  if is_inside { :full } else { :empty }
}

// If no edge passes through the bounds, they're all inside the ring or all outside it, and so one
// ray decides. A run of edges that's away from them is settled by its two ends, however it winds.
fn Ring.coverage(self, bounds: Bounds) -> Coverage {
  claim if bounds.has_area() { result == @scanned(bounds) }

  var is_inside = false, at = 0
  while @index.runs.get(at) is some(run) {
    invariant 0 <= at <= @index.runs.size
    invariant if bounds.has_area() {
      is_inside == @crosses_odd(bounds, at)
        and every done in 0..at { @edge(done).meeting(bounds) != :passes_through }
    }

    if run.box.overlaps(bounds) {
      match @edge(at).meeting(bounds) {
        :passes_through => return :partial
        :crosses_ray => is_inside = not is_inside
        :misses => {}
      }

      at += 1
    } else {
      proof if bounds.has_area() { skip_edges(self, bounds, run.box, at, run.end) }
      if crosses_ray(run.box, @points[at].1, @points[run.end].1, bounds) {
        is_inside = not is_inside
      }

      at = run.end
    }
  }

  if is_inside { :full } else { :empty }
}
