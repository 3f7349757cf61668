// Why a region that calls some bounds empty or full says the same of any bounds inside them. The
// geometry is done in whole multiples of the smallest float, where nothing rounds.

part of quadkey

spec data WholeEdge { low_x: Int, low_y: Int, high_x: Int, high_y: Int }
spec data WholeBox { west: Int, south: Int, east: Int, north: Int }

spec fn Edge.whole(self) -> WholeEdge {
  WholeEdge {
    low_x: whole(@low.0) + whole(@shift),
    low_y: whole(@low.1),
    high_x: whole(@high.0) + whole(@shift),
    high_y: whole(@high.1),
  }
}

spec fn Bounds.whole(self) -> WholeBox {
  WholeBox { west: whole(@west), south: whole(@south), east: whole(@east), north: whole(@north) }
}

// This is positive to the left of the edge's line, and negative to the right.
spec fn WholeEdge.side(self, x: Int, y: Int) -> Int {
  (@high_x - @low_x) * (y - @low_y) - (@high_y - @low_y) * (x - @low_x)
}

spec fn WholeEdge.leftmost(self, box: WholeBox) -> Int {
  @side(box.west, if @low_x < @high_x { box.north } else { box.south })
}

spec fn WholeEdge.rightmost(self, box: WholeBox) -> Int {
  @side(box.east, if @low_x < @high_x { box.south } else { box.north })
}

spec fn WholeEdge.meeting(self, box: WholeBox) -> Meeting {
  if box.north <= @low_y or @high_y <= box.south or max(@low_x, @high_x) <= box.west {
    return :misses
  }

  if min(@low_x, @high_x) < box.east {
    if @leftmost(box) <= 0 { return :misses }
    if @rightmost(box) < 0 { return :passes_through }
  }

  if @low_y <= box.south { :crosses_ray } else { :misses }
}

proof fn edge_box_compares_alike(edge: Edge, bounds: Bounds) {
  require bounds.is_proper(), edge.is_proper()

  spec box = edge.box()
  spec ends = edge.whole()
  spec sides = bounds.whole()

  claim (box.west < bounds.east) == (min(ends.low_x, ends.high_x) < sides.east)
  claim (bounds.east <= box.west) == (sides.east <= min(ends.low_x, ends.high_x))
  claim (bounds.west < box.east) == (sides.west < max(ends.low_x, ends.high_x))

  shift_keeps_order(edge.low.0, edge.shift, bounds.west)
  shift_keeps_order(edge.low.0, edge.shift, bounds.east)
  shift_keeps_order(edge.high.0, edge.shift, bounds.west)
  shift_keeps_order(edge.high.0, edge.shift, bounds.east)
}

proof fn corner_is_on_same_side(edge: Edge, x: F64, y: F64) {
  claim edge.side_of((x, y)) == sign(edge.whole().side(whole(x), whole(y)))
}

proof fn edge_meets_alike(edge: Edge, bounds: Bounds) {
  require bounds.is_proper(), edge.is_proper()
  claim edge.meeting(bounds) == edge.whole().meeting(bounds.whole())

  order_is_kept(edge.low.0, edge.high.0)
  order_is_kept(edge.low.1, edge.high.1)
  order_is_kept(bounds.west, bounds.east)
  order_is_kept(bounds.south, bounds.north)
  order_is_kept(edge.low.1, bounds.south)
  order_is_kept(edge.low.1, bounds.north)
  order_is_kept(edge.high.1, bounds.south)
  edge_box_compares_alike(edge, bounds)

  // These keep the search short. An importer proves this too, and doesn't get proofs/found.
  leans_east = edge.low.0 < edge.high.0
  corner_is_on_same_side(edge, bounds.west, if leans_east { bounds.north } else { bounds.south })
  corner_is_on_same_side(edge, bounds.east, if leans_east { bounds.south } else { bounds.north })
  prove if not edge.box().overlaps(bounds) {
    edge.meeting(bounds) == edge.whole().meeting(bounds.whole())
  }

  prove if edge.box().overlaps(bounds) and leans_east {
    edge.meeting(bounds) == edge.whole().meeting(bounds.whole())
  }
}

// Whether a point is east of the outer box, and between its ray and the inner one's.
spec fn is_between_rays(x: Int, y: Int, outer: WholeBox, inner: WholeBox) -> Bool {
  outer.east <= x and outer.south < y <= inner.south
}

spec fn WholeBox.nests(self, inner: WholeBox) -> Bool {
  @west <= inner.west < inner.east <= @east and @south <= inner.south < inner.north <= @north
}

// An edge that stays out of the outer box crosses just one of the two rays when it has just one
// end between them.
proof fn edge_between_rays(edge: WholeEdge, outer: WholeBox, inner: WholeBox) {
  require edge.low_y <= edge.high_y, outer.nests(inner), edge.meeting(outer) != :passes_through
  claim edge.meeting(inner) != :passes_through
  claim ((edge.meeting(outer) == :crosses_ray) != (edge.meeting(inner) == :crosses_ray))
    == (is_between_rays(edge.low_x, edge.low_y, outer, inner)
      != is_between_rays(edge.high_x, edge.high_y, outer, inner))

  prove edge.rightmost(outer)
    <= edge.rightmost(inner)
    <= edge.leftmost(inner)
    <= edge.leftmost(outer)
  prove edge.low_y == edge.high_y or edge.rightmost(inner) < edge.leftmost(inner)

  if outer.south < edge.high_y and edge.low_y < outer.north { edge_beside_box(edge, outer) }
}

// If an edge is level with some of a box, and the box is all on one side of its line, then the edge
// is west or east of it there.
proof fn edge_beside_box(edge: WholeEdge, box: WholeBox) {
  require box.nests(box), box.south < edge.high_y, edge.low_y < box.north, edge.low_y <= edge.high_y
  claim if edge.low_y == edge.high_y and edge.low_x != edge.high_x {
    edge.rightmost(box) < 0 < edge.leftmost(box)
  }

  claim if edge.low_y < edge.high_y and edge.leftmost(box) <= 0 {
    min(edge.low_x, edge.high_x) <= box.west
      and (edge.low_y <= box.south or edge.low_x <= box.west)
      and (edge.high_y >= box.north or edge.high_x <= box.west)
  }

  claim if edge.low_y < edge.high_y and edge.rightmost(box) >= 0 {
    max(edge.low_x, edge.high_x) >= box.east
      and (edge.low_y <= box.south or edge.low_x >= box.east)
      and (edge.high_y >= box.north or edge.high_x >= box.east)
  }
}

spec fn Ring.is_between_rays(self, at: Int, outer: Bounds, inner: Bounds) -> Bool {
  0 <= at < @points.size
    and is_between_rays(
      whole(@points[at].0) + whole(@shift),
      whole(@points[at].1),
      outer.whole(),
      inner.whole(),
    )
}

// As all bounds are that `Bounds.new` gives.
pub spec fn Bounds.is_proper(self) -> Bool { @has_area() and -180.0 <= @west and @east <= 180.0 }

spec fn are_nested(outer: Bounds, inner: Bounds) -> Bool {
  outer.is_proper() and inner.has_area() and outer.surrounds(inner)
}

proof fn boxes_nest(outer: Bounds, inner: Bounds) {
  require inner.has_area(), outer.surrounds(inner)
  claim outer.whole().nests(inner.whole())

  order_is_kept(outer.west, inner.west)
  order_is_kept(inner.east, outer.east)
  order_is_kept(outer.south, inner.south)
  order_is_kept(inner.north, outer.north)
}

// No edge passes through the outer bounds, and the outline crosses both rays alike.
proof fn polygon_is_settled(polygon: Polygon, outer: Bounds, inner: Bounds) {
  require are_nested(outer, inner), polygon.scanned(outer) != :partial
  claim polygon.scanned(inner) == polygon.scanned(outer)

  edges_outside_clip(polygon.outline(), outer, inner)
  leads_pair_up(polygon, outer, inner, polygon.rings.size)
  rings_by_edges(polygon, outer, polygon.rings.size)
  rings_by_edges(polygon, inner, polygon.rings.size)
}

proof fn polygons_are_settled(polygons: [Polygon], outer: Bounds, inner: Bounds) {
  require are_nested(outer, inner)
  claim every polygon in polygons {
    if polygon.scanned(outer) != :partial { polygon.scanned(inner) == polygon.scanned(outer) }
  } by {
    polygon_is_settled(polygon, outer, inner)
  }

  claim scan(polygons, outer) == :partial or scan(polygons, inner) == scan(polygons, outer)
}

pub proof fn answer_holds_inside(region: Region, outer: Bounds, inner: Bounds) {
  require outer.is_proper(), inner.has_area(), outer.contains(inner)
  claim region.coverage(outer) == :partial or region.coverage(inner) == region.coverage(outer)

  polygons_are_settled(region.polygons, outer, inner)
}
