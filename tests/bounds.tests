import quadkey { Bounds, Tile, max_zoom }
import ./helpers { Pick }

test "the world's bounds" {
  world = Tile.world().bounds()
  expect world.west == -180.0 and world.east == 180.0
  expect world.north.is_near(85.0511287798066, 1e-13) and world.south == -world.north
}

test "the equator and the prime meridian are exactly 0" {
  expect "{Tile(1, 0, 0).bounds()}" == "-180,0,0,{Tile.world().bounds().north}"
}

expect "{Bounds(1.0, 2.0, 3.5, 4.0)}" == "1,2,3.5,4"

// The example in the documentation of Python's mercantile.
test "a tile's bounds agree with another library's" {
  bounds = Tile(10, 486, 332).bounds()
  expect bounds.west == -9.140625 and bounds.east == -8.7890625
  expect bounds.south.is_near(53.12040528310657, 1e-13)
  expect bounds.north.is_near(53.33087298301705, 1e-13)
}

test "the corner tiles reach the world's edges, at every zoom" {
  zoom = each(0..=max_zoom)
  last = (1 << zoom) - 1
  world = Tile.world().bounds()
  northwest = Tile(zoom, 0, 0).bounds()
  southeast = Tile(zoom, last, last).bounds()
  expect northwest.west == world.west and northwest.north == world.north
  expect southeast.east == world.east and southeast.south == world.south
}

test "bounds match the textbook formulas" (pick: Pick) {
  tiles_across = F64(1 << pick.zoom)
  bounds = pick.tile().bounds()
  expect bounds.west == F64(pick.column()) * 360.0 / tiles_across - 180.0

  mercator_y = (180.0 - F64(pick.row()) * 360.0 / tiles_across).to_radians()
  expect bounds.north.is_near(2.0 * mercator_y.exp().atan().to_degrees() - 90.0, 1e-12)
  expect bounds.south < bounds.north
}

test "a box that can't be a region is refused" {
  expect Bounds(-181.0, 0.0, 1.0, 1.0) fails :out_of_range
  expect Bounds(0.0, 0.0, 1.0, 90.5) fails :out_of_range
  expect Bounds(0.0, 90.5, 1.0, 1.0) fails :out_of_range
  expect Bounds(181.0, 0.0, 1.0, 1.0) fails :out_of_range
  expect Bounds(0.0, F64.nan(), 1.0, 1.0) fails :out_of_range
  expect Bounds(177.0, -20.0, -178.0, -15.0) fails :east_before_west
  expect Bounds(5.0, 0.0, 5.0, 1.0) fails :no_area
  expect Bounds(0.0, 2.0, 1.0, 1.0) fails :no_area
}

test "tiles' bounds nest and overlap just when the tiles do" {
  var tiles = List<Tile>()
  for zoom in 0..=3 {
    for i in 0..1 << (2 * zoom) { tiles.push(Tile(zoom, i >> zoom, i % (1 << zoom))) }
  }

  for a in tiles {
    for b in tiles {
      expect a.bounds().contains(b.bounds()) == a.contains(b)
      expect a.bounds().overlaps(b.bounds()) == (a.contains(b) or b.contains(a))
    }
  }
}

// Each number has the floats just before and after it, so that two boxes' sides can be equal, or
// as close as they can be without that.
fn close_degrees() -> List<F64> {
  var degrees = List<F64>()
  for middle in [-45.0, 0.0, 66.5] {
    degrees.extend([middle.nextafter(-90.0), middle, middle.nextafter(90.0)])
  }

  degrees
}

// A box that goes from one of those to another, in one direction.
fn strip(is_across: Bool, from: Int, to: Int) -> Bounds {
  low = close_degrees()[from]
  high = close_degrees()[to]
  if is_across { Bounds(low, 0.0, high, 1.0) } else { Bounds(0.0, low, 1.0, high) }
}

test "boxes compare exactly, down to the last float of each side" {
  is_across = each(true, false)
  var spans = List<(Int, Int)>()
  for to in 0..close_degrees().size {
    for from in 0..to { spans.push((from, to)) }
  }

  for a in spans {
    for b in spans {
      // How many of the gaps between those floats are in both boxes.
      gaps = max(min(a.1, b.1) - max(a.0, b.0), 0)
      first = strip(is_across, a.0, a.1)
      second = strip(is_across, b.0, b.1)
      expect first.contains(second) == (gaps == b.1 - b.0)
      expect first.overlaps(second) == (gaps > 0)
    }
  }
}
