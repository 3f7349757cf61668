// Checks the private parts of regions: what they take floats to be, and their cells.

import big { Integer }
import random { Rng }

// This is `whole`, which only proofs can call.
fn multiple(number: F64) -> Integer { Integer.from_int(digits_of(number)).shl(exponent_of(number)) }

test "a float is its digits times 2 to the power of its exponent, times 2^-1074" (bits: u64) {
  for number in [F64.from_bits(bits), -F64.from_bits(bits), F64.from_bits(bits >> 11), 360.0] {
    if number.is_finite() {
      expect F64(digits_of(number)).ldexp(exponent_of(number) - 1074) == number
    }
  }
}

test "a longitude that comes round is exact, or else stays beyond 180" (steps: u64, scale: u8) {
  distance = F64(steps >> 11).ldexp(-45 - Int(scale) % 54)
  for longitude in [180.0 + distance, 180.0 - distance, 360.0 - distance, distance, -distance] {
    if longitude > 360.0 { continue }
    for (from, shift) in [(longitude, -360.0), (-longitude, 360.0)] {
      expect shifted(from, shift) == from + shift
      if longitude >= 180.0 {
        expect multiple(from + shift) == multiple(from).add(multiple(shift))
      } else {
        expect (from + shift).abs() > 180.0
      }
    }
  }
}

expect (180.0).nextafter(0.0) - 360.0 < -180.0

// Thin rings whose points are on a grid that has the tile's corners, so that they often meet the
// sides of cells. There are enough of them to make the index slow.
fn crowded_region(box: Bounds, edit rng: Rng) -> Region {
  step = ((box.east - box.west) / 16.0, (box.north - box.south) / 16.0)
  turn = F64(rng.below(3) - 1) * 360.0
  rings = List.filled_by(120, _ => {
    (a, b) = (rng.between(-1, 7), rng.between(9, 17))
    (c, d) = (rng.between(-1, 17), rng.between(-1, 17))
    [(a, c), (b, d), (b, d + 1)].map(((x, y)) => {
      longitude = box.west + F64(x) * step.0
      moved = if (box.west + turn).abs() < 300.0 { longitude + turn } else { longitude }
      (moved, box.south + F64(y) * step.1)
    })
  })

  Region.from_polygons(rings.chunks(1 + rng.below(60)).map(group => copy group))
}

test "cells answer as the index does, for tiles and for other bounds" (seed: u32) {
  set_time_limit(120s)
  var rng = random.new(seed)
  zoom = rng.between(4, 31)
  column = rng.choice([0, (1 << zoom) - 1, rng.below(1 << zoom)]) else panic("there are three")
  root = Tile(zoom, column, rng.below(1 << zoom))
  region = crowded_region(root.bounds(), edit rng)
  plain = Region { ..region, cells: [] }
  var known = 0
  for tile in Pyramid { root, deepest: min(zoom + 6, 31) }.tiles(_ => :full) {
    if tile.zoom > zoom + 2 and rng.below(40) > 0 { continue }
    box = tile.bounds()
    for bounds in [
      box,
      Bounds { ..box, west: box.east.nextafter(-400.0), south: box.north.nextafter(-400.0) },
      Bounds { ..box, north: box.north.nextafter(400.0) },
    ] {
      expect region.coverage(bounds) == plain.coverage(bounds)
      if region.look_up(bounds) is not none { known += 1 }
    }
  }

  expect known > 0
}

test "a region whose index is quick has no cells" {
  coast = List.filled_by(5000, i => {
    a = 2.0 * pi * F64(i) / 5000.0
    r = 4.0 + 0.5 * (17.0 * a).sin()
    (r * a.cos(), r * a.sin())
  })

  squares = List.filled_by(2500, i => {
    (x, y) = (F64(i % 50), F64(i / 50))
    List.filled(1, rectangle(x, y, x + 1.0, y + 1.0))
  })

  expect Region.from_polygons([[coast]]).cells.is_empty()
  expect Region.from_polygons(squares).cells.is_empty()
}

test "an outline that's repeated isn't cut into ever smaller cells" {
  disc = List.filled_by(50, i => ((F64(i) * pi / 25.0).cos() + 2.0, (F64(i) * pi / 25.0).sin()))
  region = Region.from_polygons(List.filled(40, List.filled(1, disc)))
  listed = region.cells.sum(cell => {
    if cell.contents is :clips(clips) { clips.sum(clip => clip.edges.size) } else { 0 }
  })

  expect 0 < listed < 12 * 40 * 50
}
