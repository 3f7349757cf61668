// A polygon's outline as one list of edges, which answers as its rings do.

part of quadkey

// The first `count` edges.
spec fn Ring.edges(self, count: Int) -> [Edge] {
  claim every edge in result { edge.is_proper() }

  if 0 < count < @points.size { @edges(count - 1) + [@edge(count - 1)] } else { [] }
}

// The edges of the first `count` rings.
spec fn Polygon.edges(self, count: Int) -> [Edge] {
  claim every edge in result { edge.is_proper() }

  if not (0 < count <= @rings.size) { return [] }
  @edges(count - 1) + @rings[count - 1].edges(@rings[count - 1].points.size - 1)
}

spec fn Polygon.outline(self) -> [Edge] { @edges(@rings.size) }

spec fn passing(edges: [Edge], box: Bounds) -> [Edge] {
  edges.filter(edge => edge.meeting(box) == :passes_through)
}

spec fn crossings(edges: [Edge], box: Bounds) -> Int {
  edges.count(edge => edge.meeting(box) == :crosses_ray)
}

proof fn ring_by_edges(ring: Ring, bounds: Bounds, count: Int) {
  require 0 <= count < ring.points.size
  decreases count
  claim (passing(ring.edges(count), bounds).size > 0)
    == any at in 0..count { ring.edge(at).meeting(bounds) == :passes_through }
  claim (crossings(ring.edges(count), bounds) % 2 == 1) == ring.crosses_odd(bounds, count)

  if count > 0 { ring_by_edges(ring, bounds, count - 1) }
}

proof fn rings_by_edges(polygon: Polygon, bounds: Bounds, count: Int) {
  require 0 <= count <= polygon.rings.size
  decreases count
  claim (passing(polygon.edges(count), bounds).size > 0)
    == any at in 0..count { polygon.rings[at].scanned(bounds) == :partial }
  claim if passing(polygon.edges(count), bounds).size == 0 {
    (crossings(polygon.edges(count), bounds) % 2 == 1) == polygon.is_in_odd(bounds, count)
  }

  if count > 0 {
    rings_by_edges(polygon, bounds, count - 1)
    ring_by_edges(polygon.rings[count - 1], bounds, polygon.rings[count - 1].points.size - 1)
  }
}
