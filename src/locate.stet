// Finds the tile for a place on the earth.

part of quadkey

// The map ends at this latitude in the north, and at its negative in the south. It's about 85.05.
pub const max_latitude: F64 = latitude_of(0)

pub type OffTheMap = longitude(F64) | latitude(F64)

OffTheMap is Shown {
  fn text(self) -> Text {
    match self {
      :longitude(degrees) => "longitude {degrees} isn't from -180 to 180"
      :latitude(degrees) => "latitude {degrees} isn't from -{max_latitude} to {max_latitude}"
    }
  }
}

// Returns the tile that a point is in. A point between two tiles goes to the one that's east or
// south of it, and the world's east and south edges go to the last column and row.
pub fn Tile.at_point(zoom: Zoom, longitude: F64, latitude: F64) -> Tile fails OffTheMap {
  claim succeeds == (-180.0 <= longitude <= 180.0 and -max_latitude <= latitude <= max_latitude)
  claim if succeeds { result.zoom == zoom }

  // The point isn't beyond any of the tile's sides.
  claim if succeeds {
    bounds = result.bounds()
    bounds.west <= longitude <= bounds.east
      and latitude <= bounds.north
      and not (latitude < bounds.south)
  }

  // It's only on the east or south side at the edge of the world.
  claim if succeeds and longitude == result.bounds().east { result.column() == (1 << zoom) - 1 }
  claim if succeeds and latitude == result.bounds().south { result.row() == (1 << zoom) - 1 }

  if not (-180.0 <= longitude <= 180.0) { fail :longitude(longitude) }
  if not (-max_latitude <= latitude <= max_latitude) { fail :latitude(latitude) }
  proof grid_reaches_the_edges(zoom)
  tile_at(zoom, u32(column_of(zoom, longitude)), u32(row_of(zoom, latitude)))
}

// Returns the smallest tile that contains all of a box, so a tile's bounds lead back to that tile.
// There's none if the box goes past max_latitude.
pub fn Tile.enclosing(bounds: Bounds) -> Tile? {
  claim (result is not none) == Tile.world().bounds().contains(bounds)
  claim if result is some(tile) { tile.bounds().contains(bounds) }
  claim if result is some(tile) and tile.children() is some(children) {
    every child in children { not child.bounds().contains(bounds) }
  }

  var tile = Tile.world()
  if not tile.bounds().contains(bounds) { return none }
  loop {
    decreases max_zoom - tile.zoom

    children = tile.children() else return tile
    tile = children.first_where(child => child.bounds().contains(bounds)) else return tile
  }
}

// Rounding can put the usual formulas one tile out, when a point is near an edge. So here and in
// `row_of` they only make a guess, which is then moved until it agrees with the tiles' bounds.
fn column_of(zoom: Zoom, longitude: F64) -> Int {
  claim 0 <= result < 1 << zoom
  claim result == 0 or longitude_of(grid_line(zoom, result)) <= longitude
  claim result == (1 << zoom) - 1 or not (longitude_of(grid_line(zoom, result + 1)) <= longitude)

  guess = guess_index(zoom, 0.5 + longitude / 360.0)
  settle(zoom, guess, line => longitude_of(line) <= longitude)
}

fn row_of(zoom: Zoom, latitude: F64) -> Int {
  claim 0 <= result < 1 << zoom
  claim result == 0 or latitude <= latitude_of(grid_line(zoom, result))
  claim result == (1 << zoom) - 1 or not (latitude <= latitude_of(grid_line(zoom, result + 1)))

  guess = guess_index(zoom, 0.5 - latitude.to_radians().tan().asinh() / (2.0 * pi))
  settle(zoom, guess, line => latitude <= latitude_of(line))
}

fn guess_index(zoom: Zoom, fraction: F64) -> Int {
  (fraction * F64(1 << zoom)).to_int_clamped(0, (1 << zoom) - 1)
}

// Returns the column or row whose first line the point has reached, and whose last it hasn't.
inline fn settle(zoom: Zoom, guess: Int, has_reached: fn(GridLine) -> Bool) -> Int {
  require 0 <= guess < 1 << zoom

  var index = guess
  while index > 0 and not has_reached(grid_line(zoom, index)) { index -= 1 }
  while index < (1 << zoom) - 1 and has_reached(grid_line(zoom, index + 1)) { index += 1 }
  index
}

proof fn grid_reaches_the_edges(zoom: Zoom) {
  claim grid_line(zoom, 0) == 0 and grid_line(zoom, 1 << zoom) == 1 << max_zoom
  claim longitude_of(0) == -180.0 and longitude_of(1 << max_zoom) == 180.0
  claim latitude_of(0) == max_latitude and latitude_of(1 << max_zoom) == -max_latitude
}
