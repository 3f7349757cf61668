// Outlines of 200,000 points, for the scripts that time regions.

import math { tau }
import quadkey { Point }

pub type Rings = List<List<Point>>

// Goes through the points, and then back through them, `width` degrees to the east.
pub fn there_and_back(points: [Point], width: F64) -> List<Point> {
  points + points.reversed().map(point => (point.0 + width, point.1))
}

pub fn coast() -> List<Point> {
  List.filled_by(200_000, i => {
    a = tau * F64(i) / 200_000.0
    r = 4.0 + 0.5 * (17.0 * a).sin() + 0.05 * (411.0 * a).sin() + 0.005 * (9001.0 * a).sin()
    (2.0 + r * a.cos(), 46.0 + r * a.sin())
  })
}

pub fn corridors() -> Rings {
  List.filled_by(2000, k => {
    from = (F64(7 * k % 40) - 10.0, F64(5 * k % 24) + 36.0)
    to = (F64(17 * k % 41) - 10.0, F64(11 * k % 23) + 36.5)
    points = List.filled_by(50, j => {
      along = F64(j) / 49.0
      (from.0 + (to.0 - from.0) * along, from.1 + (to.1 - from.1) * along)
    })

    there_and_back(points, 0.01)
  })
}

// They're about 10 km across, and no two are in one tile of zoom 12. Those that are together in the
// list are far apart.
pub fn islands() -> Rings {
  List.filled_by(10_000, at => List.filled_by(20, i => {
    n = 7919 * at % 10_000
    a = tau * F64(i) / 20.0
    r = if i % 2 == 0 { 0.05 } else { 0.04 }
    (0.7 * F64(n % 100) + r * a.cos(), 0.5 * F64(n / 100) + r * a.sin())
  }))
}

pub fn teeth() -> Rings {
  List.filled_by(2000, k => {
    points = List.filled_by(50, j => (0.005 * F64(k) + 0.1 * F64(j), 42.0 + 0.1 * F64(j)))
    there_and_back(points, 0.001)
  })
}

pub fn comb() -> List<Point> {
  teeth().flat_map(tooth => tooth) + [(10.0, 41.9), (0.0, 41.9)]
}

pub fn spiral() -> List<Point> { spiral_arm(0.0) + spiral_arm(0.002).reversed() }

fn spiral_arm(farther: F64) -> List<Point> {
  List.filled_by(100_000, i => {
    a = tau * F64(i) / 200.0
    r = 0.1 + 0.008 * F64(i) / 200.0 + farther
    (2.0 + r * a.cos(), 46.0 + r * a.sin())
  })
}

// Makes a polygon of each `size` rings.
pub fn grouped(rings: Rings, size: Int) -> List<Rings> {
  rings.chunks(size).map(group => copy group)
}
