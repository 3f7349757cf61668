import quadkey { Region }
import ./helpers { walked }

// These fill the tiles 1 and 2.
const northeast = "[[[0,0],[180,0],[180,90],[0,90],[0,0]]]"
const southwest = "[[[0,0],[-180,0],[-180,-90],[0,-90]]]"

fn polygon(rings: Str) -> Text { `{"type":"Polygon","coordinates":` + rings + "}" }
fn feature(geometry: Str) -> Text { `{"type":"Feature","geometry":` + geometry + "}" }

fn multi_polygon(polygons: [Str]) -> Text {
  `{"type":"MultiPolygon","coordinates":[` + polygons.join(",") + "]}"
}

fn features(items: [Text]) -> Text {
  `{"type":"FeatureCollection","features":[` + items.join(",") + "]}"
}

fn geometries(items: [Text]) -> Text {
  `{"type":"GeometryCollection","geometries":[` + items.join(",") + "]}"
}

// The region's tiles at zoom 1, or its refusal.
fn outcome(text: [u8]) -> Text {
  walked(Region.from_geojson(text), 1, 1) catch e { "{e}" }
}

test "altitudes, properties and features with no geometry are ignored" {
  text = `{"type":"FeatureCollection","features":[`
    + `{"type":"Feature","properties":{},"geometry":null},`
    + `{"type":"Feature","properties":{"name":"south"},"geometry":{"type":"Polygon","coordinates":`
    + `[[[-180,-90,0],[180,-90,0],[180,-60,0],[-180,-60,0],[-180,-90,0]]]}}]}`
  expect walked(Region.from_geojson(text), 2, 2)
    == "20 partial, 21 partial, 22 full, 23 full, 30 partial, 31 partial, 32 full, 33 full"
}

test "every way of holding polygons gives all of them" {
  expect outcome(polygon(northeast)) == "1 full"
  both = multi_polygon([northeast, southwest])
  for text in [
    both,
    feature(both),
    geometries([polygon(northeast), polygon(southwest)]),
    features([feature(polygon(northeast)), feature(geometries([polygon(southwest)]))]),
    geometries([geometries([]), multi_polygon([]), geometries([both])]),
  ] {
    expect outcome(text) == "1 full, 2 full"
  }
}

test "a Polygon's second ring is a hole, and a MultiPolygon's second polygon isn't" {
  north = "[[-180,0],[180,0],[180,90],[-180,90]]"
  east = "[[0,0],[180,0],[180,90],[0,90]]"
  expect outcome(polygon("[{north},{east}]")) == "0 full"
  expect outcome(multi_polygon(["[{north}]", "[{east}]"])) == "0 full, 1 full"
}

test "numbers are read to the last float, and may come round the world" {
  expect outcome(polygon("[[[-40,-40],[4e1,40.0],[40,-40]]]")) == "1 partial, 2 partial, 3 partial"
  expect outcome(polygon("[[[-40,-40],[40,40.00000000000001],[40,-40]]]"))
    == "0 partial, 1 partial, 2 partial, 3 partial"
  expect outcome(polygon("[[[180,0],[360,0],[360,90],[180,90]]]")) == "0 full"
}

test "members may come in any order, and what's ignored may hold anything" {
  deep = "[".repeat(500) + "]".repeat(500)
  text = `{"geometry":{"coordinates":[[[0,0,null],[180,0,1e999,7],[180,90],[0,90]]],`
    + `"bbox":"none","type":"Polygon"},"type":"Feature","id":1,"id":2,"features":3,`
    + `"properties":{"type":"Point","type":`
    + deep
    + "}}"
  expect outcome(text) == "1 full"
  expect outcome("\u{feff}{text}") == "1 full"
}

test "points and lines are refused, even beside a polygon" {
  reason = "type: is a kind of point or line, which has no area"
  expect outcome(`{"type":"LineString","coordinates":[[0,0],[1,1]]}`) == reason
  other = `{"type":"` + each("Point", "MultiPoint", "LineString", "MultiLineString") + `"}`
  expect outcome(geometries([polygon(northeast), other])) == "geometries[1].{reason}"
}

test "a region with no polygons is refused" {
  for text in [features([]), geometries([]), multi_polygon([]), feature("null")] {
    expect outcome(text) == "the region has no polygons"
  }
}

test "a refusal gives the path to a bad polygon, ring or point" {
  too_far = multi_polygon([northeast, "[[[0,0],[1,0],[1,91]]]"])
  expect outcome(features([feature("null"), feature(polygon(southwest)), feature(too_far)]))
    == "features[2].geometry.coordinates[1][0][2]: latitude 91 isn't from -90 to 90"
  expect outcome(polygon("[[[0,0],[360.5,0],[1,1]]]"))
    == "coordinates[0][1]: longitude 360.5 isn't from -360 to 360"
  expect outcome(polygon("[[[0,0],[1,1],[0,0,5]]]"))
    == "coordinates[0]: the ring has fewer than three different points"
  expect outcome(multi_polygon([northeast, "[]"])) == "coordinates[1]: the polygon has no rings"
}

test "a refusal says where text stops being GeoJSON" {
  expect outcome("") == "the text must be JSON, but is empty"
  expect outcome(polygon("[[[0,0],\n [NaN,1]]]")).ends_with("at line 2, column 3")
  expect outcome("[]") == "the text must be an object"
  expect outcome("\{}") == "type: is needed"
  expect outcome(`{"type":"Feature"}`) == "geometry: is needed"
  expect outcome(`{"type":"Polygon"}`) == "coordinates: is needed"
  expect outcome(features([polygon(northeast)])) == "features[0].type: must be Feature"
  expect outcome(geometries([feature(polygon(northeast))]))
    == "geometries[0].type: must be Polygon, MultiPolygon or GeometryCollection"
  expect outcome(geometries(["null"])) == "geometries[0]: is needed"
  expect outcome(polygon("[[0,0],[1,0],[1,1]]"))
    == "coordinates[0][0]: must be [longitude, latitude]"
  expect outcome(polygon("[{northeast}]")) == "coordinates[0][0][0]: must be a number"
  expect outcome(polygon("[[[0,0],[1]]]")) == "coordinates[0][1][1]: is needed"
  expect outcome(polygon("[[[0,1e999]]]")) == "coordinates[0][0][1]: is too large a number"
  expect outcome(polygon(northeast + `,"coordinates":` + southwest))
    == "coordinates: is given twice"
}

test "a geometry that's given twice is refused, even if both are null" {
  expect outcome(features([feature(`null,"geometry":null`)]))
    == "features[0].geometry: is given twice"
}

test "text that isn't UTF-8 is refused at its first bad byte" {
  rest = `te","type":"Polygon","coordinates":[[[0,0],[1,0],[1,1]]]}`
  latin_1: [u8; 1] = [0xf4]
  for (start, place) in [(`{"name":"C`, "byte 10"), ("\{\n\"name\":\"C", "line 2, column 10")] {
    expect outcome(concat([start, latin_1, rest]))
      == "the text must be JSON in UTF-8, but isn't UTF-8 at {place}"
    expect outcome("{start}ô{rest}") == "1 partial"
  }
}

test "a bad byte is reported ahead of an earlier slip in syntax" {
  start = `{"a":1,,` + "\n" + `"b":"`
  latin_1: [u8; 1] = [0xf4]
  expect outcome(concat([start, latin_1, `"}`]))
    == "the text must be JSON in UTF-8, but isn't UTF-8 at line 2, column 6"
  expect outcome(start + `o"}`) == "the text must be JSON, but has a syntax error at byte 7"
}

// These aren't UTF-8: Latin-1, a stray or a missing continuation, an overlong form, a surrogate,
// and a number past the last character.
const bad_bytes: List<List<u8>> = [
  [0xf4],
  [0x80],
  [0xe2, 0x82],
  [0xc0, 0xaf],
  [0xed, 0xa0, 0x80],
  [0xf4, 0x90, 0x80, 0x80],
]

fn place_in(refusal: Str) -> Text { refusal.cut_text(" at ").1 else "nowhere" }

test "a bad byte gets the place that a slip in syntax would get there" (picks: List<u8>, kind: u8) {
  pieces = ["\n", "\r\n", "\r", "\t", "1,", `"é",`, `"€𝄞",`, `"\n",`]
  start = each("", "\u{feff}") + "[" + picks.map(pick => pieces[pick % 8]).join("") + each("", `"ô`)
  bad = bad_bytes[kind % 6]
  slip = outcome(concat([start, "\u{1}", `"]`]))
  expect slip.contains("syntax error at")
  for end in ["", `"]`, "\nx"] {
    refusal = outcome(concat([start, bad, end, bad_bytes[0]]))
    expect refusal.contains("UTF-8") and place_in(refusal) == place_in(slip)
  }
}

test "whichever byte of a text is damaged, its refusal says where" (at: u8, byte: u8) {
  var text = copy features([feature("null") + "\n", feature(polygon(northeast))]).bytes
  position = Int(at) % text.size
  text[position] = byte
  _ = Region.from_geojson(text) catch e {
    expect not e.path.is_empty() or place_in("{e}") != "nowhere" or "{e}".ends_with("ends too soon")
  }
}

test "collections nest as deeply as JSON is read, and deeper ones are refused" {
  var text = polygon(northeast)
  for _ in 0..48 { text = geometries([text]) }
  expect outcome(text) == "1 full"
  for _ in 0..each(1, 2, 1000) { text = geometries([text]) }
  expect outcome(text).ends_with("is nested too deeply: the limit is 100 levels")
}
