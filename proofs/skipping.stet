// What a region would answer if it tried every edge, and why its indexes may skip what they do.

part of quadkey

pub spec fn Region.scanned(self, bounds: Bounds) -> Coverage { scanned_together(@polygons, bounds) }

spec fn scanned_together(polygons: [Polygon], bounds: Bounds) -> Coverage {
  if any polygon in polygons { polygon.scanned(bounds) == :full } { return :full }
  if any polygon in polygons { polygon.scanned(bounds) == :partial } { :partial } else { :empty }
}

spec fn Polygon.scanned(self, bounds: Bounds) -> Coverage {
  if any ring in @rings { ring.scanned(bounds) == :partial } { return :partial }
  if @is_in_odd(bounds, @rings.size) { :full } else { :empty }
}

// Whether an odd number of the first `count` rings have the bounds inside them.
spec fn Polygon.is_in_odd(self, bounds: Bounds, count: Int) -> Bool {
  0 < count <= @rings.size
    and @is_in_odd(bounds, count - 1) != (@rings[count - 1].scanned(bounds) == :full)
}

spec fn Ring.scanned(self, bounds: Bounds) -> Coverage {
  if any at in 0..@points.size - 1 { @edge(at).meeting(bounds) == :passes_through } {
    return :partial
  }

  if @crosses_odd(bounds, @points.size - 1) { :full } else { :empty }
}

// Whether an odd number of the first `count` edges cross the bounds' ray.
spec fn Ring.crosses_odd(self, bounds: Bounds, count: Int) -> Bool {
  0 < count < @points.size
    and @crosses_odd(bounds, count - 1) != (@edge(count - 1).meeting(bounds) == :crosses_ray)
}

// A run of edges that's away from the bounds is settled by its two ends.
proof fn skip_edges(ring: Ring, bounds: Bounds, box: Bounds, from: Int, to: Int) {
  require bounds.has_area(), not box.overlaps(bounds), 0 <= from <= to < ring.points.size
  require every at in from..to { box.surrounds(ring.edge(at).box()) }
  decreases to
  claim every at in from..to { ring.edge(at).meeting(bounds) != :passes_through }
  claim (ring.crosses_odd(bounds, to) != ring.crosses_odd(bounds, from))
    == crosses_ray(box, ring.points[from].1, ring.points[to].1, bounds)

  if from < to { skip_edges(ring, bounds, box, from, to - 1) }
}

proof fn far_ring_is_empty(ring: Ring, bounds: Bounds) {
  require bounds.has_area(), not ring.index.box().overlaps(bounds)
  claim ring.scanned(bounds) == :empty

  if ring.points.size > 1 {
    skip_edges(ring, bounds, ring.index.box(), 0, ring.points.size - 1)
  }
}

proof fn skip_rings(polygon: Polygon, bounds: Bounds, from: Int, to: Int) {
  require bounds.has_area(), 0 <= from <= to <= polygon.rings.size
  require every at in from..to { not polygon.rings[at].index.box().overlaps(bounds) }
  decreases to
  claim every at in from..to { polygon.rings[at].scanned(bounds) == :empty }
  claim polygon.is_in_odd(bounds, to) == polygon.is_in_odd(bounds, from)

  if from < to {
    skip_rings(polygon, bounds, from, to - 1)
    far_ring_is_empty(polygon.rings[to - 1], bounds)
  }
}

proof fn far_polygon_is_empty(polygon: Polygon, bounds: Bounds) {
  require bounds.has_area(), not polygon.index.box().overlaps(bounds)
  claim polygon.scanned(bounds) == :empty

  skip_rings(polygon, bounds, 0, polygon.rings.size)
}
