// Checks the polygons or sides that a region is made from, and refuses bad ones. geojson.stet uses
// the same checks.

part of quadkey

// `path` leads to what's wrong, counting from 0. So "polygons[1][0][2]" is the third point of the
// first ring of the second polygon. In GeoJSON it's like "features[7].geometry.coordinates[0][2]",
// and for a side it's that side's name. It's empty if the fault is with the whole input.
pub data BadRegion { path: Text, problem: RegionProblem }

pub type RegionProblem =
  | longitude(F64)
  | ring_longitude(F64)
  | latitude(F64)
  | too_few_points
  | no_rings
  | no_polygons
  | no_area
  | not_geojson(Text)

BadRegion is Shown {
  fn text(self) -> Text {
    reason = match @problem {
      :longitude(degrees) => "longitude {degrees} isn't from -180 to 180"
      :ring_longitude(degrees) => "longitude {degrees} isn't from -360 to 360"
      :latitude(degrees) => "latitude {degrees} isn't from -90 to 90"
      :too_few_points => "the ring has fewer than three different points"
      :no_rings => "the polygon has no rings"
      :no_polygons => "the region has no polygons"
      :no_area => "the sides have no area: west and east meet, or south isn't less than north"
      :not_geojson(complaint) => if @path.is_empty() { "the text {complaint}" } else { complaint }
    }

    if @path.is_empty() { reason } else { "{@path}: {reason}" }
  }
}

// A polygon is a list of rings, and a ring is a list of points. A ring may run either way round,
// and needn't repeat its first point. What lies past ±180 comes round on the other side, as a
// polygon of its own.
pub fn Region.from_polygons(polygons: [List<List<Point>>]) -> Region fails BadRegion {
  claim succeeds == (polygons.size > 0 and are_polygons(polygons))

  for at, rings in polygons {
    check_polygon(rings) catch e { fail BadRegion { ..e, path: "polygons[{at}]{e.path}" } }
  }

  if polygons.is_empty() { fail BadRegion { path: "", problem: :no_polygons } }
  region_of(polygons)
}

// Takes the sides as `Bounds` does. But if west is more than east, the region is the part on each
// side of longitude 180.
pub fn Region.from_sides(west: F64, south: F64, east: F64, north: F64) -> Region fails BadRegion {
  claim succeeds
    == (-180.0 <= west <= 180.0
      and -180.0 <= east <= 180.0
      and -90.0 <= south < north <= 90.0
      and west != east
      and not (west == 180.0 and east == -180.0))

  if not (-180.0 <= west <= 180.0) { fail BadRegion { path: "west", problem: :longitude(west) } }
  if not (-90.0 <= south <= 90.0) { fail BadRegion { path: "south", problem: :latitude(south) } }
  if not (-180.0 <= east <= 180.0) { fail BadRegion { path: "east", problem: :longitude(east) } }
  if not (-90.0 <= north <= 90.0) { fail BadRegion { path: "north", problem: :latitude(north) } }

  var boxes = List<List<List<Point>>>()
  if west < east { boxes.push([rectangle(west, south, east, north)]) }
  if east < west < 180.0 { boxes.push([rectangle(west, south, 180.0, north)]) }
  if -180.0 < east < west { boxes.push([rectangle(-180.0, south, east, north)]) }
  if boxes.is_empty() or north <= south { fail BadRegion { path: "", problem: :no_area } }
  region_of(boxes)
}

fn rectangle(west: F64, south: F64, east: F64, north: F64) -> List<Point> {
  [(west, south), (east, south), (east, north), (west, north)]
}

// A refusal's path starts at the polygon, so the caller has to put the polygon's own before it.
fn check_polygon(rings: [List<Point>]) fails BadRegion {
  claim succeeds == is_polygon(rings)

  if rings.is_empty() { fail BadRegion { path: "", problem: :no_rings } }
  for ring, points in rings {
    for at, point in points {
      if problem_with(point) is some(problem) { fail BadRegion { path: "[{ring}][{at}]", problem } }
    }

    if not has_three_different(points) {
      fail BadRegion { path: "[{ring}]", problem: :too_few_points }
    }
  }
}

fn problem_with(point: Point) -> RegionProblem? {
  if not (-360.0 <= point.0 <= 360.0) { return :ring_longitude(point.0) }
  if not (-90.0 <= point.1 <= 90.0) { return :latitude(point.1) }
  none
}

fn has_three_different(points: [Point]) -> Bool {
  claim if every point in points { is_in_range(point) } {
    result == any a in points {
      any b in points {
        any c in points { a != b and b != c and c != a }
      }
    }
  }

  first = points.first() else return false
  second = points.first_where(point => point != first) else return false
  points.any(point => point != first and point != second)
}

pub spec fn are_polygons(polygons: [List<List<Point>>]) -> Bool {
  every rings in polygons { is_polygon(rings) }
}

pub spec fn is_polygon(rings: [List<Point>]) -> Bool {
  rings.size > 0 and every points in rings { is_ring(points) }
}

pub spec fn is_ring(points: [Point]) -> Bool {
  (every point in points { is_in_range(point) }) and any a in points {
    any b in points {
      any c in points { a != b and b != c and c != a }
    }
  }
}

pub spec fn is_in_range(point: Point) -> Bool {
  -360.0 <= point.0 <= 360.0 and -90.0 <= point.1 <= 90.0
}
