// How the answer for an outer box carries over to bounds inside it. Each has a ray, and an edge
// that stays out of the box crosses just one of them if it leads in or out between them. A ring
// leads in as often as out, so only the edges that pass through the box can make the two answers
// differ. If there are none, the answer holds inside, and if there are some, they're all that a
// clip needs.

part of quadkey

spec fn are_nested(outer: Bounds, inner: Bounds) -> Bool {
  outer.is_proper() and inner.has_area() and outer.surrounds(inner)
}

spec fn WholeBox.nests(self, inner: WholeBox) -> Bool {
  @west <= inner.west < inner.east <= @east and @south <= inner.south < inner.north <= @north
}

proof fn boxes_nest(outer: Bounds, inner: Bounds) {
  require inner.has_area(), outer.surrounds(inner)
  claim outer.whole().nests(inner.whole())

  order_is_kept(outer.west, inner.west)
  order_is_kept(inner.east, outer.east)
  order_is_kept(outer.south, inner.south)
  order_is_kept(inner.north, outer.north)
}

// Whether a point is east of the outer box, and between its ray and the inner one's.
spec fn is_between_rays(x: Int, y: Int, outer: WholeBox, inner: WholeBox) -> Bool {
  outer.east <= x and outer.south < y <= inner.south
}

// An edge that stays out of the outer box crosses just one of the two rays when it has just one
// end between them.
proof fn edge_between_rays(edge: WholeEdge, outer: WholeBox, inner: WholeBox) {
  require edge.low_y <= edge.high_y, outer.nests(inner), edge.meeting(outer) != :passes_through
  claim edge.meeting(inner) != :passes_through
  claim ((edge.meeting(outer) == :crosses_ray) != (edge.meeting(inner) == :crosses_ray))
    == (is_between_rays(edge.low_x, edge.low_y, outer, inner)
      != is_between_rays(edge.high_x, edge.high_y, outer, inner))

  prove edge.rightmost(outer)
    <= edge.rightmost(inner)
    <= edge.leftmost(inner)
    <= edge.leftmost(outer)
  prove edge.low_y == edge.high_y or edge.rightmost(inner) < edge.leftmost(inner)

  if outer.south < edge.high_y and edge.low_y < outer.north { edge_beside_box(edge, outer) }
}

// If an edge is level with some of a box, and the box is all on one side of its line, then the edge
// is west or east of it there.
proof fn edge_beside_box(edge: WholeEdge, box: WholeBox) {
  require box.nests(box), box.south < edge.high_y, edge.low_y < box.north, edge.low_y <= edge.high_y
  claim if edge.low_y == edge.high_y and edge.low_x != edge.high_x {
    edge.rightmost(box) < 0 < edge.leftmost(box)
  }

  claim if edge.low_y < edge.high_y and edge.leftmost(box) <= 0 {
    min(edge.low_x, edge.high_x) <= box.west
      and (edge.low_y <= box.south or edge.low_x <= box.west)
      and (edge.high_y >= box.north or edge.high_x <= box.west)
  }

  claim if edge.low_y < edge.high_y and edge.rightmost(box) >= 0 {
    max(edge.low_x, edge.high_x) >= box.east
      and (edge.low_y <= box.south or edge.low_x >= box.east)
      and (edge.high_y >= box.north or edge.high_x >= box.east)
  }
}

spec fn Ring.is_between_rays(self, at: Int, outer: Bounds, inner: Bounds) -> Bool {
  0 <= at < @points.size
    and is_between_rays(
      whole(@points[at].0) + whole(@shift),
      whole(@points[at].1),
      outer.whole(),
      inner.whole(),
    )
}

spec fn leads(edges: [Edge], outer: Bounds, inner: Bounds) -> Int {
  edges.count(edge => edge.leads_between_rays(outer, inner))
}

proof fn edge_leads_alike(edge: Edge, outer: Bounds, inner: Bounds) {
  require edge.is_proper(), are_nested(outer, inner)

  spec ends = edge.whole()

  claim edge.leads_between_rays(outer, inner)
    == (is_between_rays(ends.low_x, ends.low_y, outer.whole(), inner.whole())
      != is_between_rays(ends.high_x, ends.high_y, outer.whole(), inner.whole()))

  order_is_kept(edge.low.1, outer.south)
  order_is_kept(edge.low.1, inner.south)
  order_is_kept(edge.high.1, outer.south)
  order_is_kept(edge.high.1, inner.south)
  shift_keeps_order(edge.low.0, edge.shift, outer.east)
  shift_keeps_order(edge.high.0, edge.shift, outer.east)
}

proof fn edge_outside_box(edge: Edge, outer: Bounds, inner: Bounds) {
  require edge.is_proper(), are_nested(outer, inner), edge.meeting(outer) != :passes_through
  claim edge.meeting(inner) != :passes_through
  claim ((edge.meeting(outer) == :crosses_ray) != (edge.meeting(inner) == :crosses_ray))
    == edge.leads_between_rays(outer, inner)

  edge_meets_alike(edge, inner)
  edge_leads_alike(edge, outer, inner)
  order_is_kept(edge.low.1, edge.high.1)
  boxes_nest(outer, inner)
  edge_between_rays(edge.whole(), outer.whole(), inner.whole())
}

proof fn edges_outside_box(edges: [Edge], outer: Bounds, inner: Bounds) {
  require are_nested(outer, inner), every edge in edges { edge.is_proper() }
  decreases edges.size

  spec kept = passing(edges, outer)

  claim identical(passing(kept, inner), passing(edges, inner))
  claim (crossings(edges, outer) + crossings(kept, inner) + leads(kept, outer, inner)) % 2
    == (crossings(edges, inner) + leads(edges, outer, inner)) % 2

  if edges.last() is some(last) {
    edges_outside_box(edges[..edges.size - 1], outer, inner)
    if last.meeting(outer) != :passes_through { edge_outside_box(last, outer, inner) }
  }
}

proof fn ring_leads(ring: Ring, outer: Bounds, inner: Bounds, count: Int) {
  require are_nested(outer, inner), 0 <= count < ring.points.size
  decreases count
  claim (leads(ring.edges(count), outer, inner) % 2 == 1)
    == (ring.is_between_rays(0, outer, inner) != ring.is_between_rays(count, outer, inner))

  if count > 0 {
    ring_leads(ring, outer, inner, count - 1)
    edge_leads_alike(ring.edge(count - 1), outer, inner)
  }
}

// A ring ends where it starts, so it leads out from between the rays as often as it leads in.
proof fn leads_pair_up(polygon: Polygon, outer: Bounds, inner: Bounds, count: Int) {
  require are_nested(outer, inner), 0 <= count <= polygon.rings.size
  decreases count
  claim leads(polygon.edges(count), outer, inner) % 2 == 0

  if count > 0 {
    leads_pair_up(polygon, outer, inner, count - 1)
    ring_leads(polygon.rings[count - 1], outer, inner, polygon.rings[count - 1].points.size - 1)
  }
}

// No edge passes through the outer bounds, and the outline crosses both rays alike.
proof fn polygon_is_settled(polygon: Polygon, outer: Bounds, inner: Bounds) {
  require are_nested(outer, inner), polygon.scanned(outer) != :partial
  claim polygon.scanned(inner) == polygon.scanned(outer)

  edges_outside_box(polygon.outline(), outer, inner)
  leads_pair_up(polygon, outer, inner, polygon.rings.size)
  rings_by_edges(polygon, outer, polygon.rings.size)
  rings_by_edges(polygon, inner, polygon.rings.size)
}

proof fn polygons_are_settled(polygons: [Polygon], outer: Bounds, inner: Bounds) {
  require are_nested(outer, inner)
  claim every polygon in polygons {
    if polygon.scanned(outer) != :partial { polygon.scanned(inner) == polygon.scanned(outer) }
  } by {
    polygon_is_settled(polygon, outer, inner)
  }

  claim scanned_together(polygons, outer) == :partial
    or scanned_together(polygons, inner) == scanned_together(polygons, outer)
}

pub proof fn answer_holds_inside(region: Region, outer: Bounds, inner: Bounds) {
  require outer.is_proper(), inner.has_area(), outer.contains(inner)
  claim region.coverage(outer) == :partial or region.coverage(inner) == region.coverage(outer)

  polygons_are_settled(region.polygons, outer, inner)
}
