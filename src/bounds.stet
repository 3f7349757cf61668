// Where a tile is on the earth, in the Web Mercator projection.

part of quadkey

// A box whose sides follow meridians and parallels, in degrees.
pub type Bounds {
  pub readonly west: F64,
  pub readonly south: F64,
  pub readonly east: F64,
  pub readonly north: F64,
}

Bounds is Equal

Bounds is Shown {
  fn text(self) -> Text { "{@west},{@south},{@east},{@north}" }
}

// A line of the grid that the tiles of max_zoom make, counted from the west or the north. Every
// tile's sides are on that grid. Working out degrees from the line alone, with no zoom, is what
// gives all the tiles along it the very same float.
type GridLine = Int where 0 <= it <= 1 << max_zoom

// The prime meridian's line, and the equator's.
const middle_line = 1 << (max_zoom - 1)

pub fn Tile.bounds(self) -> Bounds {
  Bounds {
    west: longitude_of(grid_line(@zoom, @column())),
    south: latitude_of(grid_line(@zoom, @row() + 1)),
    east: longitude_of(grid_line(@zoom, @column() + 1)),
    north: latitude_of(grid_line(@zoom, @row())),
  }
}

// The line at which a column or a row starts.
fn grid_line(zoom: Zoom, index: Int) -> GridLine {
  require 0 <= index <= 1 << zoom

  index << (max_zoom - zoom)
}

// Nothing here rounds, since the result needs at most 36 bits.
fn longitude_of(line: GridLine) -> F64 {
  claim -180.0 <= result <= 180.0

  F64(line - middle_line) / F64(middle_line) * 180.0
}

fn latitude_of(line: GridLine) -> F64 {
  (F64(middle_line - line) / F64(middle_line) * pi).sinh().atan().to_degrees()
}
