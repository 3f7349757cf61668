// Compares regions with a slow model, which is written from the rules and shares no code with them.
// It clips each edge to the bounds in fractions, and casts its ray north from their very middle.

import big { Integer }
import quadkey { Bounds, Coverage, Point, Pyramid, Region, Tile }
import random { Rng }
import ./helpers { Pick, collect, rectangle }

// Degrees times 2^1127, which is an even number for every float.
fn scaled(degrees: F64) -> Integer {
  (fraction, exponent) = degrees.frexp()
  Integer.from_int(fraction.ldexp(53).to_int() else panic("it isn't finite")).shl(exponent + 1074)
}

fn is_less(a: Integer, b: Integer) -> Bool { a.compare(b) < 0 }

data Fraction { top: Integer, bottom: Integer } where bottom.sign() > 0

fn Fraction.is_below(self, other: Fraction) -> Bool {
  is_less(@top.mul(other.bottom), other.top.mul(@bottom))
}

// One coordinate of an edge's ends, or of the sides of some bounds.
data Span { from: Integer, to: Integer }

fn Span.middle(self) -> Integer { @from.add(@to).shr(1) }

// Whether some point of the edge is strictly between the sides on both axes.
fn passes_through(edge: [Span; 2], bounds: [Span; 2]) -> Bool {
  one = Integer.from_int(1)
  var enters = Fraction { top: Integer.from_int(0), bottom: one }
  var leaves = Fraction { top: one, bottom: one }
  for axis in 0..2 {
    step = edge[axis].to.sub(edge[axis].from)
    low = bounds[axis].from.sub(edge[axis].from)
    high = bounds[axis].to.sub(edge[axis].from)
    if step.is_zero() {
      if low.sign() >= 0 or high.sign() <= 0 { return false }
      continue
    }

    first = Fraction { top: if step.negative { high.neg() } else { low }, bottom: step.abs() }
    last = Fraction { top: if step.negative { low.neg() } else { high }, bottom: step.abs() }
    if enters.is_below(first) { enters = first }
    if last.is_below(leaves) { leaves = last }
  }

  enters.is_below(leaves)
}

fn is_north_of(edge: [Span; 2], x: Integer, y: Integer) -> Bool {
  if is_less(x, edge[0].from) == is_less(x, edge[0].to) { return false }
  run = edge[0].to.sub(edge[0].from)
  rise = edge[1].to.sub(edge[1].from)
  edge[1].from.sub(y).mul(run).add(x.sub(edge[0].from).mul(rise)).sign() == run.sign()
}

fn span(from: F64, to: F64) -> Span { Span { from: scaled(from), to: scaled(to) } }

fn model_coverage(polygons: [List<List<Point>>], bounds: Bounds) -> Coverage {
  var answers = List<Coverage>()
  for turn in [0.0, 360.0, -360.0] {
    across = Span {
      from: scaled(bounds.west).add(scaled(turn)),
      to: scaled(bounds.east).add(scaled(turn)),
    }

    for rings in polygons {
      answers.push(polygon_coverage(rings, [across, span(bounds.south, bounds.north)]))
    }
  }

  if answers.has(:full) { :full } else if answers.has(:partial) { :partial } else { :empty }
}

fn polygon_coverage(rings: [List<Point>], sides: [Span; 2]) -> Coverage {
  var crossings = 0
  for ring in rings {
    for at, to in ring {
      from = ring[(at - 1).floor_mod(ring.size)]
      edge = [span(from.0, to.0), span(from.1, to.1)]
      if passes_through(edge, sides) { return :partial }
      if is_north_of(edge, sides[0].middle(), sides[1].middle()) { crossings += 1 }
    }
  }

  if crossings % 2 == 1 { :full } else { :empty }
}

// Points come from a coarse grid, so that edges often meet corners and run along sides. Most of the
// grids have to be rounded, and some numbers are moved by one float, so that they often
// only seem to.
data Grid { origin: Point, step: Point }

const grids = [
  Grid { origin: (0.0, 0.0), step: (45.0, 22.5) },
  Grid { origin: (0.0, 0.0), step: (0.1, 0.3) },
  Grid { origin: (0.0, 0.0), step: (1e-162, 3e-162) },
  Grid { origin: (0.0, 0.0), step: (5e-324, 5e-324) },
  Grid { origin: (0.0, 0.0), step: (44.9, 1e-320) },
  Grid { origin: (-73.9, 40.7), step: (1e-7, 1e-7) },
  Grid { origin: (151.2, -33.9), step: (3e-14, 7e-15) },
  Grid { origin: (0.0, 0.0), step: (90.0, 22.5) },
  Grid { origin: (180.0, 0.0), step: (44.9, 0.3) },
  Grid { origin: (-180.0, 0.0), step: (44.9, 0.3) },
  Grid { origin: (180.0, -17.0), step: (3e-14, 7e-15) },
]

fn draw_degrees(edit rng: Rng, origin: F64, step: F64) -> F64 {
  degrees = origin + F64(rng.below(9) - 4) * step
  if rng.chance(0.8) { return degrees }
  degrees.nextafter(if rng.chance(0.5) { -90.0 } else { 90.0 })
}

fn Grid.draw_point(self, edit rng: Rng) -> Point {
  (draw_degrees(edit rng, @origin.0, @step.0), draw_degrees(edit rng, @origin.1, @step.1))
}

fn Grid.draw_ring(self, edit rng: Rng) -> List<Point> {
  var ring = List<Point>()
  size = 3 + rng.below(6)
  while ring.size < size {
    point = @draw_point(edit rng)
    if ring.size >= 3 or not ring.has(point) { ring.push(point) }
  }

  ring
}

fn Grid.draw_polygons(self, edit rng: Rng) -> List<List<List<Point>>> {
  List.filled_by(1 + rng.below(2), _ => List.filled_by(1 + rng.below(2), _ => @draw_ring(edit rng)))
}

// Most are small, since large ones are nearly always partial.
fn Grid.draw_bounds(self, edit rng: Rng) -> Bounds {
  loop {
    a = @draw_point(edit rng)
    b = match rng.below(3) {
      0 => @draw_point(edit rng)
      1 => (a.0 + @step.0, a.1 - @step.1)
      else => (a.0.nextafter(400.0), a.1.nextafter(-400.0))
    }

    turn = if a.0 > 180.0 { -360.0 } else if a.0 < -180.0 { 360.0 } else { 0.0 }
    (west, east) = (min(a.0, b.0) + turn, max(a.0, b.0) + turn)
    return Bounds(west, min(a.1, b.1), east, max(a.1, b.1)) catch _ { continue }
  }
}

test "a region answers as the model does" (seed: u32) {
  var rng = random.new(seed)
  for grid in grids {
    polygons = grid.draw_polygons(edit rng)
    region = Region.from_polygons(polygons)
    for _ in 0..12 {
      bounds = grid.draw_bounds(edit rng)
      expect region.coverage(bounds) == model_coverage(polygons, bounds)
    }
  }
}

test "a region answers as the model does when its index skips most of its outline" (seed: u32) {
  var rng = random.new(seed)
  wide = Grid { origin: (180.0, 0.0), step: (4.0, 4.0) }
  small = List.filled_by(1 + rng.below(30), _ => {
    Grid { origin: wide.draw_point(edit rng), step: (1.0, 1.0) }.draw_ring(edit rng)
  })

  // Each point of this ring is near the one before it.
  var winding: List<Point> = [(176.0, -4.0), (184.0, -4.0), (184.0, 4.0)]
  for at in 2..rng.below(100) {
    winding.push(Grid { origin: winding[at], step: (0.5, 0.125) }.draw_point(edit rng))
  }

  shapes: List<List<List<List<Point>>>> = [
    small.map(ring => [ring]),
    [small + [winding]],
    [[winding]],
  ]
  for polygons in shapes {
    region = Region.from_polygons(polygons)
    for _ in 0..8 {
      bounds = Grid { origin: wide.draw_point(edit rng), step: (0.5, 0.5) }.draw_bounds(edit rng)
      expect region.coverage(bounds) == model_coverage(polygons, bounds)
    }
  }
}

test "a region answers as the model does when it's crowded enough to be cut into cells" (
  seed: u32,
) {
  var rng = random.new(seed)
  grid = grids[rng.below(grids.size)]
  rings = List.filled_by(60, _ => grid.draw_ring(edit rng))
  polygons = rings.chunks(20 * (1 + rng.below(3))).map(group => copy group)
  region = Region.from_polygons(polygons)
  for _ in 0..6 {
    bounds = grid.draw_bounds(edit rng)
    expect region.coverage(bounds) == model_coverage(polygons, bounds)
  }
}

test "a region answers as the model does when an edge is within a few floats of a corner" (
  seed: u32,
) {
  var rng = random.new(seed)
  a = (rng.float() * 720.0 - 360.0, rng.float() * 80.0)
  b = (rng.float() * 720.0 - 360.0, rng.float() * -80.0)
  polygons: List<List<List<Point>>> = [[[a, b, (a.0, b.1)]]]
  region = Region.from_polygons(polygons)
  along = rng.float()
  x = (a.0 + along * (b.0 - a.0) + 180.0).floor_mod(360.0) - 180.0
  grid = Grid { origin: (x, a.1 + along * (b.1 - a.1)), step: (3e-14, 1e-14) }
  for _ in 0..30 {
    bounds = grid.draw_bounds(edit rng)
    expect region.coverage(bounds) == model_coverage(polygons, bounds)
  }
}

test "a rectangle answers just as its box does" (seed: u32) {
  var rng = random.new(seed)
  for grid in grids {
    box = grid.draw_bounds(edit rng)
    region = Region.from_polygons([[rectangle(box.west, box.south, box.east, box.north)]])
    of_sides = Region.from_sides(box.west, box.south, box.east, box.north)
    for _ in 0..30 {
      bounds = grid.draw_bounds(edit rng)
      expect region.coverage(bounds) == box.coverage(bounds)
      expect of_sides.coverage(bounds) == box.coverage(bounds)
    }
  }
}

test "a walk of a region gives the tiles that asking about each alone accepts" (
  pick: Pick,
  seed: u32,
) {
  // The outlines are on a grid that has the tile's corners, or comes within a rounding of them.
  root = pick.tile()
  box = root.bounds()
  grid = Grid {
    origin: ((box.west + box.east) / 2.0, (box.south + box.north) / 2.0),
    step: ((box.east - box.west) / 8.0, (box.north - box.south) / 8.0),
  }

  var rng = random.new(seed)
  region = Region.from_polygons(grid.draw_polygons(edit rng))
  pyramid = Pyramid { root, deepest: min(root.zoom + 4, 31) }
  var expected = List<(Tile, Coverage)>()
  for tile in pyramid.tiles(_ => :full) {
    coverage = region.coverage(tile.bounds())
    if coverage != :empty { expected.push((tile, coverage)) }
  }

  expect collect(pyramid.walk(), bounds => region.coverage(bounds)) == expected
}
