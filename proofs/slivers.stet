// No sliver is lost: bounds that have any point of a region's outline inside them are never empty.

part of quadkey

// The edge has some length, and the mean of its ends, with these weights, is inside the box.
spec fn WholeEdge.has_point_inside(self, box: WholeBox, low: Int, high: Int) -> Bool {
  (@low_x != @high_x or @low_y != @high_y)
    and low >= 0
    and high >= 0
    and (low + high) * box.west < low * @low_x + high * @high_x < (low + high) * box.east
    and (low + high) * box.south < low * @low_y + high * @high_y < (low + high) * box.north
}

internal proof fn outline_is_never_lost(
  region: Region,
  bounds: Bounds,
  polygon: Int,
  ring: Int,
  at: Int,
  low: Int,
  high: Int,
) {
  require bounds.is_proper()
  require 0 <= polygon < region.polygons.size, 0 <= ring < region.polygons[polygon].rings.size

  spec outline = region.polygons[polygon].rings[ring]

  require 0 <= at < outline.points.size - 1
  require outline.edge(at).whole().has_point_inside(bounds.whole(), low, high)

  claim region.coverage(bounds) != :empty

  edge = outline.edge(at)
  edge_meets_alike(edge, bounds)
  order_is_kept(edge.low.1, edge.high.1)
  point_inside_splits_corners(edge.whole(), bounds.whole(), low, high)
  prove outline.scanned(bounds) == :partial
}

proof fn point_inside_splits_corners(edge: WholeEdge, box: WholeBox, low: Int, high: Int) {
  require edge.low_y <= edge.high_y, edge.has_point_inside(box, low, high)
  claim edge.meeting(box) == :passes_through

  total = low + high
  x = low * edge.low_x + high * edge.high_x
  y = low * edge.low_y + high * edge.high_y
  width = edge.high_x - edge.low_x
  height = edge.high_y - edge.low_y

  // The point is in the edge's own box, so that overlaps this one.
  prove total * edge.low_y <= y <= total * edge.high_y
  prove edge.low_y < box.north and box.south < edge.high_y

  // The same goes from west to east.
  prove total * min(edge.low_x, edge.high_x) <= x <= total * max(edge.low_x, edge.high_x)

  // So the boxes overlap that way too.
  prove min(edge.low_x, edge.high_x) < box.east and box.west < max(edge.low_x, edge.high_x)

  // Measured from the point, which is on the line, one corner is to its left and one to its right.
  left_y = if width > 0 { box.north } else { box.south }
  right_y = if width > 0 { box.south } else { box.north }
  prove total * edge.leftmost(box) == width * (total * left_y - y) - height * (total * box.west - x)
  prove total * edge.rightmost(box)
    == width * (total * right_y - y) - height * (total * box.east - x)
  prove total * edge.rightmost(box) < 0 < total * edge.leftmost(box)
}
