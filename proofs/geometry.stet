// Edges and boxes in whole multiples of the smallest float, where nothing rounds, and why an edge
// meets some bounds just as it does there.

part of quadkey

// As all bounds are that `Bounds.new` gives.
pub spec fn Bounds.is_proper(self) -> Bool { @has_area() and -180.0 <= @west and @east <= 180.0 }

spec fn Edge.is_proper(self) -> Bool {
  is_in_range(@low) and is_in_range(@high) and is_shift(@shift) and @low.1 <= @high.1
}

spec data WholeEdge { low_x: Int, low_y: Int, high_x: Int, high_y: Int }
spec data WholeBox { west: Int, south: Int, east: Int, north: Int }

spec fn Edge.whole(self) -> WholeEdge {
  WholeEdge {
    low_x: whole(@low.0) + whole(@shift),
    low_y: whole(@low.1),
    high_x: whole(@high.0) + whole(@shift),
    high_y: whole(@high.1),
  }
}

spec fn Bounds.whole(self) -> WholeBox {
  WholeBox { west: whole(@west), south: whole(@south), east: whole(@east), north: whole(@north) }
}

// This is positive to the left of the edge's line, and negative to the right.
spec fn WholeEdge.side(self, x: Int, y: Int) -> Int {
  (@high_x - @low_x) * (y - @low_y) - (@high_y - @low_y) * (x - @low_x)
}

spec fn WholeEdge.leftmost(self, box: WholeBox) -> Int {
  @side(box.west, if @low_x < @high_x { box.north } else { box.south })
}

spec fn WholeEdge.rightmost(self, box: WholeBox) -> Int {
  @side(box.east, if @low_x < @high_x { box.south } else { box.north })
}

spec fn WholeEdge.meeting(self, box: WholeBox) -> Meeting {
  if box.north <= @low_y or @high_y <= box.south or max(@low_x, @high_x) <= box.west {
    return :misses
  }

  if min(@low_x, @high_x) < box.east {
    if @leftmost(box) <= 0 { return :misses }
    if @rightmost(box) < 0 { return :passes_through }
  }

  if @low_y <= box.south { :crosses_ray } else { :misses }
}

proof fn edge_box_compares_alike(edge: Edge, bounds: Bounds) {
  require bounds.is_proper(), edge.is_proper()

  spec box = edge.box()
  spec ends = edge.whole()
  spec sides = bounds.whole()

  claim (box.west < bounds.east) == (min(ends.low_x, ends.high_x) < sides.east)
  claim (bounds.east <= box.west) == (sides.east <= min(ends.low_x, ends.high_x))
  claim (bounds.west < box.east) == (sides.west < max(ends.low_x, ends.high_x))

  shift_keeps_order(edge.low.0, edge.shift, bounds.west)
  shift_keeps_order(edge.low.0, edge.shift, bounds.east)
  shift_keeps_order(edge.high.0, edge.shift, bounds.west)
  shift_keeps_order(edge.high.0, edge.shift, bounds.east)
}

proof fn corner_is_on_same_side(edge: Edge, x: F64, y: F64) {
  claim edge.side_of((x, y)) == sign(edge.whole().side(whole(x), whole(y)))
}

proof fn edge_meets_alike(edge: Edge, bounds: Bounds) {
  require bounds.is_proper(), edge.is_proper()
  claim edge.meeting(bounds) == edge.whole().meeting(bounds.whole())

  order_is_kept(edge.low.0, edge.high.0)
  order_is_kept(edge.low.1, edge.high.1)
  order_is_kept(bounds.west, bounds.east)
  order_is_kept(bounds.south, bounds.north)
  order_is_kept(edge.low.1, bounds.south)
  order_is_kept(edge.low.1, bounds.north)
  order_is_kept(edge.high.1, bounds.south)
  edge_box_compares_alike(edge, bounds)

  // These keep the search short. An importer proves this too, and doesn't get proofs/found.
  leans_east = edge.low.0 < edge.high.0
  corner_is_on_same_side(edge, bounds.west, if leans_east { bounds.north } else { bounds.south })
  corner_is_on_same_side(edge, bounds.east, if leans_east { bounds.south } else { bounds.north })
  prove if not edge.box().overlaps(bounds) {
    edge.meeting(bounds) == edge.whole().meeting(bounds.whole())
  }

  prove if edge.box().overlaps(bounds) and leans_east {
    edge.meeting(bounds) == edge.whole().meeting(bounds.whole())
  }
}
