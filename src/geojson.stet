// Reads a region from GeoJSON, which RFC 7946 describes.

part of quadkey

// Takes a Polygon or a MultiPolygon, or a Feature, FeatureCollection or GeometryCollection of them.
// Altitudes, other members and features whose geometry is null are ignored.
pub fn Region.from_geojson(text: [u8]) -> Region fails BadRegion {
  var polygons = List<List<List<Point>>>()
  read_geojson(text, edit polygons) catch e {
    fail match take e {
      BadRegion(refusal) => refusal
      json.Error(error) => {
        complaint = if error.cause == :not_json and place_of_bad_byte(text) is some(place) {
          "must be JSON in UTF-8, but isn't UTF-8 at {place}"
        } else {
          "{error.reason}"
        }

        BadRegion { path: error.path, problem: :not_geojson(complaint) }
      }
      TooDeep(_) => BadRegion { path: "", problem: :not_geojson("is nested too deeply") }
    }
  }

  if polygons.is_empty() { fail BadRegion { path: "", problem: :no_polygons } }
  region_of(polygons)
}

// Where the text stops being UTF-8, which the JSON reader doesn't say. It's given as that reader
// gives a slip in syntax, and so a byte-order mark doesn't count.
fn place_of_bad_byte(given: [u8]) -> Text? {
  text = given.strip_prefix("\u{feff}") else given
  at = try text.find_invalid_utf8()
  place = scan.position(try text[..at].utf8(), at)
  if place.line == 1 { "byte {at}" } else { "line {place.line}, column {place.column}" }
}

fn read_geojson(text: [u8], edit polygons: List<List<List<Point>>>) {
  claim if are_polygons(old polygons) { are_polygons(polygons) }

  // These let a member that's ignored hold any JSON at all.
  document = json.parse_with(text, json.Options { allow_duplicates: true, keep_deeper_raw: true })
  root = document.root()
  match member(root, "type").text() {
    "FeatureCollection" => for feature in member(root, "features").items() {
      read_feature(feature, edit polygons)
    }
    "Feature" => read_feature(root, edit polygons)
    else => read_geometry(root, edit polygons)
  }
}

fn read_feature(feature: json.Node, edit polygons: List<List<List<Point>>>) {
  claim if are_polygons(old polygons) { are_polygons(polygons) }

  kind = member(feature, "type")
  if kind.text() != "Feature" { fail kind.error("must be Feature") }
  geometry = member(feature, "geometry")
  if geometry.value() is not :null { read_geometry(geometry, edit polygons) }
}

fn read_geometry(geometry: json.Node, edit polygons: List<List<List<Point>>>) {
  claim if are_polygons(old polygons) { are_polygons(polygons) }

  max_depth 100  // The JSON reader's own limit of 100 levels comes first.

  kind = member(geometry, "type")
  match kind.text() {
    "Polygon" => polygons.push(read_polygon(member(geometry, "coordinates")))
    "MultiPolygon" => for rings in member(geometry, "coordinates").items() {
      polygons.push(read_polygon(rings))
    }
    "GeometryCollection" => for inner in member(geometry, "geometries").items() {
      read_geometry(inner, edit polygons)
    }
    "Point" | "MultiPoint" | "LineString" | "MultiLineString" => {
      fail kind.error("is a kind of point or line, which has no area")
    }
    else => fail kind.error("must be Polygon, MultiPolygon or GeometryCollection")
  }
}

fn read_polygon(coordinates: json.Node) -> List<List<Point>> {
  claim if succeeds { is_polygon(result) }

  rings = coordinates.list(f: ring => ring.list(f: read_point))
  check_polygon(rings) catch e {
    fail BadRegion { ..e, path: "{coordinates.error("is refused").path}{e.path}" }
  }

  rings
}

fn read_point(position: json.Node) -> Point fails json.Error {
  if position.value() is not :list(_) { fail position.error("must be [longitude, latitude]") }
  (position.item(0).float(), position.item(1).float())
}

// A member that's given twice is refused, since reading just one of them could lose tiles.
fn member(object: json.Node, name: Str) -> json.Node {
  value = object.at(name)
  var is_seen = false
  for entry in object.entries() {
    if entry.name != name { continue }
    if is_seen { fail value.error("is given twice") }
    is_seen = true
  }

  value
}
