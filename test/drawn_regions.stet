// A region of 200,000 points and no long edges is made, and a few million of its tiles are walked,
// in ten seconds. That's so however it's turned, grouped or ordered, and wherever it is. Give this
// a number to draw other regions.

import math { tau }
import quadkey { Point, Pyramid, Region, Zoom }
import random { Rng }
import ./support/shapes { Rings, comb, corridors, grouped, islands, spiral, teeth, there_and_back }
import ./support/timing { TimeLimit }

// Each is walked to the zoom at which it has a few million tiles.
table Kind  | deepest: Zoom {
  corridors | 14
  roads     | 14
  loops     | 14
  islands   | 16
  teeth     | 16
  comb      | 16
  spiral    | 16
}

fn Kind.draw(self, edit rng: Rng) -> Rings {
  match self {
    :corridors => corridors()
    :roads => List.filled_by(2000, _ => road(edit rng))
    :loops => List.filled_by(2000, _ => ring_road(edit rng)).flat_map(sides => sides)
    :islands => islands()
    :teeth => teeth()
    :comb => [comb()]
    :spiral => [spiral()]
  }
}

fn somewhere(edit rng: Rng) -> Point { (40.0 * rng.float(), 24.0 * rng.float()) }

fn step(from: Point, angle: F64, length: F64) -> Point {
  (from.0 + length * angle.cos(), from.1 + length * angle.sin())
}

// It bends, and its points are unevenly spaced.
fn road(edit rng: Rng) -> List<Point> {
  var point = somewhere(edit rng), angle = tau * rng.float()
  points = List.filled_by(50, _ => {
    angle += rng.float() - 0.5
    point = step(point, angle, 0.6 * rng.float())
    point
  })

  there_and_back(points, 0.01)
}

fn ring_road(edit rng: Rng) -> Rings {
  middle = somewhere(edit rng)
  [2.0, 2.01].map(radius => List.filled_by(50, i => step(middle, tau * F64(i) / 50.0, radius)))
}

// Turns the rings about their mean, which it moves to `middle`. Each starts at any of its points,
// and runs either way round.
fn rearranged(rings: Rings, angle: F64, middle: Point, edit rng: Rng) -> Rings {
  all = rings.flat_map(ring => ring)
  mean = (all.sum(point => point.0) / F64(all.size), all.sum(point => point.1) / F64(all.size))
  rings.map(ring => {
    first = rng.below(ring.size)
    var points = (ring[first..] + ring[..first]).map(point => {
      step(step(middle, angle, point.0 - mean.0), angle + tau / 4.0, point.1 - mean.1)
    })

    if rng.chance(0.5) { points.reverse() }
    points
  })
}

fn main() -> u8 {
  var rng = random.new(Env.args().first()?.to_u64() else 1), status: u8 = 0
  limit = TimeLimit.for_this_machine()
  for kind in Kind.all {
    degrees = rng.below(360)
    middle = (F64(rng.below(3) - 1) * 180.0, F64(rng.below(81) - 40))
    rings = rearranged(kind.draw(edit rng), F64(degrees).to_radians(), middle, edit rng)

    // A ring road's two sides stay together, or it would be two discs.
    var outlines = grouped(rings, if kind == :loops { 2 } else { 1 })
    rng.shuffle(edit outlines)
    size = min(outlines.size, 4.pow(rng.below(6)))
    polygons = outlines.chunks(size).map(group => group.flat_map(outline => outline))

    name = "{kind}, {size} to a polygon, turned {degrees}° about {middle}"
    pyramid = Pyramid { shallowest: 12, deepest: kind.deepest }
    counts = limit.count_tiles(name, pyramid, () => Region.from_polygons(polygons)) catch e {
      Log.line("{e}")
      status = 1
      continue
    }

    if counts.sum() < 1_000_000 { panic("there are too few tiles to time") }
  }

  status
}
