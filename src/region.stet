// Holds a region's polygons once they've been checked, and searches them for its coverage test.

part of quadkey

pub type Region { polygons: List<Polygon>, index: Index, cells: List<Cell> }
  where index.runs.size == polygons.size
  claim every at, run in @index.runs {
    every item in at..run.end { run.box.surrounds(@polygons[item].index.box()) }
  }

  claim every cell in @cells { cell.is_of(@polygons) }

type Polygon { rings: List<Ring>, index: Index } where index.runs.size == rings.size
  claim every at, run in @index.runs {
    every item in at..run.end { run.box.surrounds(@rings[item].index.box()) }
  }

// The last point repeats the first. The index is of the edges, which go from each point to the
// next.
type Ring { points: List<Point>, shift: F64, index: Index } where index.runs.size == points.size - 1
  claim identical(@points[0], @points[@points.size - 1])
  claim is_shift(@shift) and every point in @points { is_in_range(point) }
  claim every at, run in @index.runs {
    every item in at..run.end { run.box.surrounds(@edge(item).box()) }
  }

// A polygon that goes past ±180 has a whole copy on the other side of the world. Neither has to be
// cut, since no bounds go that far.
fn region_of(given: [List<List<Point>>]) -> Region {
  proved require are_polygons(given)

  var polygons = List<Polygon>()
  for rings in given {
    polygons.push(Polygon(rings, 0.0))
    if rings.any(ring => ring.any(point => point.0 > 180.0)) {
      polygons.push(Polygon(rings, -360.0))
    }

    if rings.any(ring => ring.any(point => point.0 < -180.0)) {
      polygons.push(Polygon(rings, 360.0))
    }
  }

  group_nearby(edit polygons, polygon => polygon.index.box())
  index = Index(polygons.map(polygon => polygon.index.box()))
  region = Region { polygons, index, cells: [] }
  cells = region.cut_into_cells()
  Region { ..region, cells }
}

fn Polygon.new(given: [List<Point>], shift: F64) -> Polygon {
  proved require is_polygon(given) and is_shift(shift)

  var rings = given.map(points => Ring(points, shift))
  group_nearby(edit rings, ring => ring.index.box())
  index = Index(rings.map(ring => ring.index.box()))
  Polygon { rings, index }
}

fn Ring.new(given: [Point], shift: F64) -> Ring {
  proved require is_ring(given) and is_shift(shift)

  points = given + [given[0]]
  boxes = List.filled_by(given.size, at => Edge(points[at], points[at + 1], shift).box())
  Ring { points, shift, index: Index(boxes) }
}

fn Ring.edge(self, at: Int) -> Edge {
  require 0 <= at < @points.size - 1

  Edge(@points[at], @points[at + 1], @shift)
}

// The region's coverage test, as in `pyramid.tiles(bounds => region.coverage(bounds))`. Bounds that
// its polygons only cover together are partial.
pub fn Region.coverage(self, bounds: Bounds) -> Coverage {
  claim never panics
  claim terminates
  claim if bounds.has_area() { result == @scanned(bounds) }

  if @look_up(bounds) is some(known) { return known }

  var coverage = Coverage.empty, at = 0
  while @index.runs.get(at) is some(run) {
    invariant 0 <= at <= @polygons.size and coverage != :full

    if run.box.overlaps(bounds) {
      match @polygons[at].coverage(bounds) {
        :full => return :full
        :partial => coverage = :partial
        :empty => {}
      }

      at += 1
    } else {
      prove every item in at..run.end {
        if bounds.has_area() { @polygons[item].scanned(bounds) == :empty }
      } by {
        far_polygon_is_empty(@polygons[item], bounds)
      }

      at = run.end
    }
  }

  coverage
}

// A point is in a polygon if it's in an odd number of its rings.
fn Polygon.coverage(self, bounds: Bounds) -> Coverage {
  claim if bounds.has_area() { result == @scanned(bounds) }

  var is_inside = false, at = 0
  while @index.runs.get(at) is some(run) {
    invariant 0 <= at <= @rings.size
    invariant if bounds.has_area() {
      is_inside == @is_in_odd(bounds, at)
        and every done in 0..at { @rings[done].scanned(bounds) != :partial }
    }

    if run.box.overlaps(bounds) {
      match @rings[at].coverage(bounds) {
        :partial => return :partial
        :full => is_inside = not is_inside
        :empty => {}
      }

      at += 1
    } else {
      proof if bounds.has_area() { skip_rings(self, bounds, at, run.end) }
      at = run.end
    }
  }

  if is_inside { :full } else { :empty }
}

// If no edge passes through the bounds, they're all inside the ring or all outside it, and so one
// ray decides. A run of edges that's away from them is settled by its two ends, however it winds.
fn Ring.coverage(self, bounds: Bounds) -> Coverage {
  claim if bounds.has_area() { result == @scanned(bounds) }

  var is_inside = false, at = 0
  while @index.runs.get(at) is some(run) {
    invariant 0 <= at <= @index.runs.size
    invariant if bounds.has_area() {
      is_inside == @crosses_odd(bounds, at)
        and every done in 0..at { @edge(done).meeting(bounds) != :passes_through }
    }

    if run.box.overlaps(bounds) {
      match @edge(at).meeting(bounds) {
        :passes_through => return :partial
        :crosses_ray => is_inside = not is_inside
        :misses => {}
      }

      at += 1
    } else {
      proof if bounds.has_area() { skip_edges(self, bounds, run.box, at, run.end) }
      if crosses_ray(run.box, @points[at].1, @points[run.end].1, bounds) {
        is_inside = not is_inside
      }

      at = run.end
    }
  }

  if is_inside { :full } else { :empty }
}
