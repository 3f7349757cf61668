// Where a tile is on the earth, in the Web Mercator projection.

part of quadkey

// A longitude and a latitude.
pub type Point = (F64, F64)

// A box whose sides follow meridians and parallels, in degrees.
pub type Bounds {
  pub readonly west: F64,
  pub readonly south: F64,
  pub readonly east: F64,
  pub readonly north: F64,
}

Bounds is Equal

Bounds is Shown {
  fn text(self) -> Text { "{@west},{@south},{@east},{@north}" }
}

pub type BadBounds = out_of_range | no_area | east_before_west

BadBounds is Shown {
  fn text(self) -> Text {
    match self {
      :out_of_range => "a longitude isn't from -180 to 180, or a latitude isn't from -90 to 90"
      :no_area => "the bounds have no area: west has to be less than east, and south than north"
      :east_before_west => "east is less than west: split a box that crosses longitude 180 in two"
    }
  }
}

// The sides are in GeoJSON's order. A box may reach the poles, though no tile does. One with no
// area is refused, since it would overlap no tile if it lay along their edges.
pub fn Bounds.new(west: F64, south: F64, east: F64, north: F64) -> Bounds fails BadBounds {
  claim succeeds == (-180.0 <= west < east <= 180.0 and -90.0 <= south < north <= 90.0)
  claim if succeeds { identical(result, Bounds { west, south, east, north }) }

  if not (-180.0 <= west <= 180.0 and -180.0 <= east <= 180.0) { fail :out_of_range }
  if not (-90.0 <= south <= 90.0 and -90.0 <= north <= 90.0) { fail :out_of_range }
  if east < west { fail :east_before_west }
  if west == east or north <= south { fail :no_area }
  Bounds { west, south, east, north }
}

// Whether every point of the other box is in this one. They may share a side.
pub fn Bounds.contains(self, other: Bounds) -> Bool {
  claim if other.has_area() {
    result == every point: Point {
      if other.has_point(point) { @has_point(point) }
    }
  }

  prove if other.has_area() {
    other.has_point((other.west, other.south)) and other.has_point((other.east, other.north))
  }

  @west <= other.west and other.east <= @east and @south <= other.south and other.north <= @north
}

// Whether the two share some area. Boxes that only touch at a side or a corner don't.
pub fn Bounds.overlaps(self, other: Bounds) -> Bool {
  claim if @has_area() and other.has_area() { result == @intersection(other).has_area() }

  @west < other.east and other.west < @east and @south < other.north and other.south < @north
}

// It's proved that `Bounds.new` only gives boxes that have some area. That every tile has some is
// only checked, by checks/every_row.stet.
pub spec fn Bounds.has_area(self) -> Bool { @west < @east and @south < @north }

// A point that's on a side counts.
pub spec fn Bounds.has_point(self, point: Point) -> Bool {
  @west <= point.0 <= @east and @south <= point.1 <= @north
}

// The points that are in both boxes.
pub spec fn Bounds.intersection(self, other: Bounds) -> Bounds {
  claim if @has_area() and other.has_area() {
    every point: Point {
      result.has_point(point) == (@has_point(point) and other.has_point(point))
    }
  }

  Bounds {
    west: max(@west, other.west),
    south: max(@south, other.south),
    east: min(@east, other.east),
    north: min(@north, other.north),
  }
}

// A line of the grid that the tiles of max_zoom make, counted from the west or the north. Every
// tile's sides are on that grid. Working out degrees from the line alone, with no zoom, is what
// gives all the tiles along it the very same float.
type GridLine = Int where 0 <= it <= 1 << max_zoom

// The prime meridian's line, and the equator's.
const middle_line = 1 << (max_zoom - 1)

pub fn Tile.bounds(self) -> Bounds {
  Bounds {
    west: longitude_of(grid_line(@zoom, @column())),
    south: latitude_of(grid_line(@zoom, @row() + 1)),
    east: longitude_of(grid_line(@zoom, @column() + 1)),
    north: latitude_of(grid_line(@zoom, @row())),
  }
}

// The line at which a column or a row starts.
fn grid_line(zoom: Zoom, index: Int) -> GridLine {
  require 0 <= index <= 1 << zoom

  index << (max_zoom - zoom)
}

// Nothing here rounds, since the result needs at most 36 bits.
fn longitude_of(line: GridLine) -> F64 {
  claim -180.0 <= result <= 180.0
  claim (result - (F64(line) * 360.0 / F64(1 << max_zoom) - 180.0)).abs() <= 1e-12

  F64(line - middle_line) / F64(middle_line) * 180.0
}

fn latitude_of(line: GridLine) -> F64 {
  (F64(middle_line - line) / F64(middle_line) * pi).sinh().atan().to_degrees()
}
