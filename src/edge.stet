// Where one straight edge of an outline lies, compared with some bounds. It's decided exactly.

part of quadkey

// An edge runs from its southern end to its northern one, whichever way its ring goes. It lies
// `shift` degrees east of those points, which is 360 or -360 if it has come round the world. Adding
// that to them could round, and so tilt the edge.
type Edge { low: Point, high: Point, shift: F64 }

fn Edge.new(a: Point, b: Point, shift: F64) -> Edge {
  if a.1 <= b.1 { Edge { low: a, high: b, shift } } else { Edge { low: b, high: a, shift } }
}

// The smallest box around the edge, which may have no area. A shift only rounds a longitude that
// ends up beyond ±180, and it's still beyond, so the box compares exactly with any bounds.
inline fn Edge.box(self) -> Bounds {
  (from, to) = (shifted(@low.0, @shift), shifted(@high.0, @shift))
  Bounds { west: min(from, to), south: @low.1, east: max(from, to), north: @high.1 }
}

// An edge may pass through the inside of some bounds. If it doesn't, it may cross their ray, which
// runs east from inside them. The ray is north of their south side by less than any two numbers
// differ, so it never meets a ring's point, or runs along an edge.
type Meeting = passes_through | crosses_ray | misses

fn Edge.meeting(self, bounds: Bounds) -> Meeting {
  box = @box()
  if not box.overlaps(bounds) {
    return if crosses_ray(box, @low.1, @high.1, bounds) { :crosses_ray } else { :misses }
  }

  // These are the corners that are farthest to the left and to the right of the edge's line.
  leans_east = @low.0 < @high.0
  left = (bounds.west, if leans_east { bounds.north } else { bounds.south })
  right = (bounds.east, if leans_east { bounds.south } else { bounds.north })
  if @side_of(left) <= 0 { return :misses }
  if @side_of(right) < 0 { return :passes_through }
  if straddles_ray(@low.1, @high.1, bounds) { :crosses_ray } else { :misses }
}

// Whether a path from one latitude to another crosses the ray an odd number of times. The path has
// to stay in a box that doesn't overlap the bounds.
fn crosses_ray(box: Bounds, from: F64, to: F64, bounds: Bounds) -> Bool {
  bounds.east <= box.west and straddles_ray(from, to, bounds)
}

fn straddles_ray(from: F64, to: F64, bounds: Bounds) -> Bool {
  (from > bounds.south) != (to > bounds.south)
}

// Returns 1 if the point is to the left of the edge's line, -1 if it's to the right, and 0 if it's
// on it.
fn Edge.side_of(self, point: Point) -> Int {
  claim result == sign(@cross_product(point))

  if @rough_side_of(point) is some(side) { return side }

  // This is the cross product, multiplied out.
  sign_of_sum([
    Product(@low.0, @high.1),
    Product(@high.0, @low.1).negated(),
    Product(@high.0, point.1),
    Product(@low.0, point.1).negated(),
    Product(point.0, @low.1),
    Product(point.0, @high.1).negated(),
    Product(@shift, @high.1),
    Product(@shift, @low.1).negated(),
  ])
}

// Of the edge, and the way from its low end to the point.
spec fn Edge.cross_product(self, point: Point) -> Int {
  width = whole(@high.0) - whole(@low.0)
  height = whole(@high.1) - whole(@low.1)
  across = whole(point.0) - (whole(@low.0) + whole(@shift))
  up = whole(point.1) - whole(@low.1)
  width * up - height * across
}

// Works with rounded numbers, which is several times quicker. It gives none if the point is so near
// the line that the rounding could matter.
inline fn Edge.rough_side_of(self, point: Point) -> Int? {
  claim if result is some(side) { side == sign(@cross_product(point)) }

  (low_x, low_y) = (try rough(@low.0), try rough(@low.1))
  width = (try rough(@high.0)) - low_x
  height = (try rough(@high.1)) - low_y
  across = (try rough(point.0)) - low_x - (try rough(@shift))
  up = (try rough(point.1)) - low_y
  proof rough_product(width, up, whole(@high.0) - whole(@low.0), whole(point.1) - whole(@low.1))
  proof rough_product(
    height,
    across,
    whole(@high.1) - whole(@low.1),
    whole(point.0) - (whole(@low.0) + whole(@shift)),
  )

  product = i128(width) * i128(up) - i128(height) * i128(across)
  error: Int = 2 * (width.abs() + height.abs() + across.abs() + up.abs()) + 8
  if product > error { 1 } else if product < -error { -1 } else { none }
}
