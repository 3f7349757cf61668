# quadkey
This is a Stet package for programs that fill a cache of map tiles, or serve them. Its main job is to list the tiles that cover a region, such as a country, without looking at the rest of the world. It also converts between a tile's quadkey, its coordinates and its bounds in degrees.

The tiles are Web Mercator's, at zooms 0 to 31. Zoom 0 is one tile, and each zoom after it splits every tile in four. A tile is named by its zoom, column and row, with column 0 in the west and row 0 in the north. It's also named by its quadkey, which has a digit from 0 to 3 for each zoom.

## Listing a region's tiles
Start in the folder above this one, and make a project that imports the package. If this folder isn't named quadkey, use its name in `../quadkey`.

```sh
stet new seeder tool empty
cd seeder
stet add ../quadkey local/quadkey
```

Save this rough outline of Fiji in the project, as fiji.geojson.

```json
{"type": "Polygon", "coordinates": [[[177, -19], [182, -19], [182, -16], [177, -16], [177, -19]]]}
```

Replace src/main.stet with this program.

```stet
import io
import local/quadkey { Pyramid, Region }

fn main() {
  fiji = Region.from_geojson(io.read("fiji.geojson"))
  pyramid = Pyramid { shallowest: 3, deepest: 5 }
  for tile in pyramid.tiles(bounds => fiji.coverage(bounds)) {
    Console.print("{tile.quadkey()} is {tile}")
  }
}
```

A Stet program may only read the files that it's allowed to, so allow it that one.

```sh
stet needs --fix
```

Then run it.

```sh
stet run
```

It prints each tile's quadkey, and then its zoom, column and row. Fiji lies across longitude 180, so it has tiles on both edges of the map.

```text
200 is 3/0/4
2000 is 4/0/8
20002 is 5/0/17
311 is 3/7/4
3111 is 4/15/8
31113 is 5/31/17
```

`tiles` returns a list. For millions of tiles, take them one at a time from a [walk](#walks), which can also [stop and go on later](#going-on-after-a-saved-tile). demo/main.stet is a longer example.

## Regions
A region is made once and never changes. Its coverage test says whether some bounds are empty, partial or full, and any number of walks can use it.

| Call | What it takes or gives |
|-|-|
| `Region.from_polygons(polygons)` | A polygon is a list of rings, and a ring is a list of `(longitude, latitude)` points. A ring may run either way round, and needn't repeat its first point. |
| `Region.from_geojson(text)` | The text, or its bytes, is a Polygon or MultiPolygon, or a Feature, FeatureCollection or GeometryCollection of them. Altitudes, other members and features with null geometry are ignored. |
| `Region.from_sides(west, south, east, north)` | The region is that box. If west is more than east, it's two boxes, one on each side of longitude 180. |
| `region.coverage(bounds)` | This is the region's coverage test. |

Edges are straight in degrees, so one from 179 to -179 crosses the prime meridian. To cross longitude 180, go from 179 to 181. A ring's longitudes may run from -360 to 360, and what lies past ±180 comes round on the other side, as a polygon of its own.

The test is exact for the numbers that you give, with no tolerance:
- A polygon says partial if one of its edges passes through the inside of the bounds. Running along a side, or touching a side or a corner, doesn't count.
- Otherwise it says full if a ray from in there crosses its edges an odd number of times, and empty if not. So an inner ring is a hole, and a ring may cross itself.
- The region says full if any one polygon does, else partial if any does, else empty. A tile that polygons only cover together is partial.

Making a region fails with a `BadRegion` on a number that's out of range or not finite, a ring with fewer than three different points, a polygon with no rings, a region with no polygons, sides with no area, GeoJSON's points and lines, and text that isn't GeoJSON. One such fault refuses the whole region, and the failure's `path` says where, counting from 0. A slip in JSON's syntax, or the first byte that isn't UTF-8, gets a byte if it's on the first line, and a line and a column after that. Bytes count from 0, after any byte-order mark. Lines and columns count from 1, and a column is one character.

    polygons[1][0][2]: latitude 91 isn't from -90 to 90
    features[7].geometry.coordinates[0]: the ring has fewer than three different points
    the text must be JSON in UTF-8, but isn't UTF-8 at byte 10
    the text must be JSON, but has a syntax error at line 2, column 10

### Speed
The test skips the parts of an outline that are far from the bounds. In an optimized build, making a coast of 200,000 points and walking it to zoom 16 takes 0.1 s, and 10,000 islands of 20 points take about 1 s.

Where many outlines come near the same tiles, as corridors, scattered plots, a comb or a spiral do, a region also lists the edges in each tile as it's made. For 200,000 points that takes about 1 s and 200 MB, or up to 500 MB if the edges are long. Making such a region and walking 3 million tiles of it takes 2 to 4 s, however it's turned, grouped or ordered.

These limits remain:
- It's slower where thousands of long edges, or of nested or repeated outlines, come near the same tiles. Edges are long if hundreds of others pass within their boxes. So 10,000 slanted strips, a thousandth of a degree apart and with edges of half a degree, take about 14 s to zoom 16.
- One question about large bounds may look at every polygon in them. With a million polygons, that takes a good part of a second, and so does each of the first few questions of a walk, even one that goes on.
- Those lists are kept by tile. Other bounds, such as a tile's with a margin, are answered just as exactly, but may take 100 times as long in such a region.

## Walks
A walk goes down from the largest tile, asks a coverage test about each tile that it comes to, and lists tiles in quadkey order. The test may be a region's, a box's or your own.

```stet
import local/quadkey { Bounds, Pyramid }

fn main() {
  paris = Bounds(2.22, 48.81, 2.47, 48.91)  // These are the west, south, east and north sides.
  var walk = Pyramid { shallowest: 10, deepest: 14 }.walk()
  while walk.next(bounds => paris.coverage(bounds)) is some((tile, coverage)) {
    Console.print("{tile.quadkey()} is {coverage}")  // The first line is "1202200110 is partial".
  }
}
```

`Pyramid { deepest, shallowest, root }` says which tiles to choose from. It has the whole world from zoom 0 unless you give the last two, and `shallowest` mustn't be more than `deepest`. A walk neither lists nor asks about the tiles above its `root`. Your coverage test gets a tile's bounds, and gives one of three answers.

| Answer | The tile | What's below it |
|-|-|-|
| `:empty` | is left out | is skipped |
| `:partial` | is listed | is asked about |
| `:full` | is listed | is listed without asking |

`pyramid.tiles(test)` returns a list. `pyramid.walk()` gives the same tiles one at a time, in constant memory, and you can stop whenever you like. Pass the same test to each `next`.

The test can read stored outlines, from memory, files or a port's `readonly` operations. One that tries to change them doesn't compile. If it fails, you get its failure, and the next call of `next` asks about that tile again.

If your test isn't sure, have it answer `:partial`. It's asked about the large tiles above `shallowest` too, and an `:empty` there loses all that's below.

## Going on after a saved tile
`pyramid.walk(after: tile)` and `pyramid.tiles(test, after: tile)` give the rest of a job: the tiles whose quadkeys come after that one's. The tile is all that the walk needs, and `after: none` starts at the beginning. This job stops after 50 tiles, and goes on each time that it's run. If its box or its zooms have changed, it says so on standard error, and starts again.

```stet
import io
import local/quadkey { Bounds, Pyramid, Tile }

// The file has the job on one line and the quadkey on the next, so a stop can never part them.
fn saved_tile(job: Str) -> Tile? {
  saved = io.read_text("last_tile") catch io.Error { reason: :missing, .. } { return none }
  if saved.strip_prefix("{job}\n") is some(key) { return Tile.from_quadkey(key) }
  Log.line("The job has changed, so it starts from the beginning.")
  none
}

fn main() {
  paris = Bounds(2.22, 48.81, 2.47, 48.91)
  pyramid = Pyramid { shallowest: 10, deepest: 14 }
  job = "{paris} {pyramid}"  // This has to have everything that decides which tiles are listed.
  var walk = pyramid.walk(after: saved_tile(job))
  for _ in 0..50 {
    (tile, _) = walk.next(bounds => paris.coverage(bounds)) else break
    Console.print(tile.quadkey())  // Seed it here. Four runs print 50, 50, 37 and no tiles.
    io.save("last_tile", "{job}\n{tile.quadkey()}")  // Only save a tile once it's finished.
  }
}
```

Any tile will do, even one that the walk wouldn't give, since only its place in quadkey order counts. One that comes before all of the walk's tiles gives them all, and one that comes after them all gives none. So if the region or the zooms have grown, the new tiles that come before the saved one aren't given. That's why the job saves its box and its pyramid too. For a region, save a hash of its outline in place of the box.

Going on takes no longer for the tiles that are done. Your test is only asked again on the way down from the root to the saved tile, which is at most 32 questions.

## Tiles and bounds
```stet
import local/quadkey { Tile }

fn main() {
  tile = Tile(3, 3, 5)  // This takes the zoom, column and row, and fails if they're off the map.
  Console.print(tile.quadkey())  // 213
  Console.print("{Tile.from_quadkey("213")}")  // 3/3/5
  Console.print("{tile.bounds().west} to {tile.bounds().east}")  // -45 to 0
}
```

| Call | What it gives |
|-|-|
| `Tile(zoom, column, row)`, `Tile.from_quadkey(key)` | That tile. It fails if there's no such tile. |
| `Tile.world()` | The one tile of zoom 0, whose quadkey is empty. |
| `Tile.at_point(zoom, longitude, latitude)` | The tile that a point is in. It fails past ±180° or ±`max_latitude`, which is about 85.05°. |
| `Tile.enclosing(bounds)` | The smallest tile that contains a box, or none if the box goes past ±`max_latitude`. |
| `tile.zoom`, `column()`, `row()`, `quadkey()`, `bounds()` | Its names, and its sides in degrees. |
| `tile.parent()`, `children()` | The tile above, and the four below. The world has no parent, and zoom 31 no children. |
| `tile.contains(other)` | Whether the other is this tile or below it. |
| `Bounds(west, south, east, north)` | A box. It fails if that's off the earth, has no area or crosses longitude 180. |
| `box.contains(other)`, `overlaps(other)` | How two boxes lie. Two that only touch don't overlap. |
| `box.coverage(bounds)` | The coverage test for a region that's a box. |

Tiles can be keys of a Map, and `<` is quadkey order. A point between two tiles belongs to the one that's east or south of it, and the world's east and south edges belong to the last column and row.

## What's proved and what's tested
A proof covers every input, and a test covers only those that it tries. In short:
- **Names and bounds are proved.** A tile's quadkey and its coordinates each lead back to it, and its four children cover it with no gap or overlap. That its degrees are Web Mercator's is only tested.
- **Walks are proved.** If your coverage test never contradicts itself, a walk lists exactly the tiles that it accepts, in order and once each. Stopping and going on loses and repeats nothing. With a coverage test that reads files or uses any other port, all of that is only tested.
- **Regions are partly proved.** No tile that a region's outline passes through is called empty, and the shortcuts that make a region quick never change an answer. Reading GeoJSON, holding the rings that you gave, and telling inside from outside are only tested.
- **The package is proved never to panic or loop forever,** unless memory runs out or you give it a bad zoom.
- **One fact is supposed, and is checked by running.** That a box's or a region's coverage test never contradicts itself rests on every row of tiles having some height. A script checks all of the rows.
- **Speed is only tested.**

The rest of this section says exactly what's proved, and where each proof stops. The laws that relate several calls are in proved.stet.

### Proved about tiles and boxes
These hold for every tile at every zoom.
- A tile's quadkey is as long as its zoom, interleaves the bits of its column and row, and leads back to the same tile. Its zoom, column and row lead back to it too.
- Coordinates and quadkeys are refused exactly when they name no tile.
- Every tile but the world is one of its parent's four children.
- The children's bounds are the parent's, cut along one meridian and one parallel. Sides that meet are the same float, as they are for any two neighbors. The meridian is strictly inside the parent.
- `at_point` accepts exactly the points on the map, and the point is never beyond a side of the tile that it gives.
- `enclosing` gives a tile that contains the box, and none of whose children does.
- For boxes that have some area, as all do that `Bounds(…)` accepts: `contains` is true exactly when every point of the other box is in this one, and `overlaps` exactly when they share some area. `box.coverage` is full exactly in the first case, and empty exactly when they share none.

### Proved about panics and loops
The package's own code never panics or loops forever, short of running out of memory or being given a bad zoom. So your program can say `must not panic` and `must terminate`. For `must terminate`, begin a loop over `next` with `decreases walk.distance_left()`.

Zooms are checked at run time. A `Zoom` outside 0 to 31, or a pyramid whose `shallowest` is more than its `deepest`, panics in the code that makes it. Use `Zoom.of(n)` to test a number from outside.

### Proved about walks
These are proved for every coverage test that works out its answer from the bounds and the values that it captures. They suppose that you keep to one test throughout a walk, and a job that stops and goes on is one walk.
- **Order.** `tiles` lists only the pyramid's tiles, in the order of their quadkeys, and none twice.
- **Exact tiles.** A test never contradicts itself if an empty tile's children are always empty, and a full tile's always full. With such a test, `tiles` lists exactly the tiles that it would accept if it were asked about each alone, or those of them that come after the saved tile. `next` gives the same tiles, each with the test's answer for it.
- **What's asked.** Your test is only asked about the root, and tiles that it reaches by answering partial all the way down. So it's never asked below an empty or full tile, even if it contradicts itself. Nor is it asked about a tile that's deeper than `deepest`. Of the tiles that are done, it's only asked about the saved one and those above it.
- **Going on.** Even if your test contradicts itself, going on after any tile gives exactly the unbroken walk's tiles that come after it, and `next` calls each partial or full as that walk does.
- **A job in parts.** However often a job stops and goes on after its last tile, its parts together are the unbroken walk's list, with none lost and none twice. That's proved for a job that keeps the same pyramid, and whose test can't fail.
- **Failures.** A walk only fails if your test does, and `next` then stays at that tile.

These proofs stop in three places.
- A test that reads files, logs or uses any other port is only tested. It has to give the same answers throughout the walk.
- For a test that can fail, they're proved with one sample type of failure. The walk never looks inside a failure, so your type should make no difference. To prove the rule about exact tiles for your type, copy `tiles_under_any_failing_test` from proved.stet. The same doesn't yet work for the rule about going on, where the prover gives up.
- It's proved which tiles the walk chooses to ask about. That your test then gets just that tile's bounds, once, is only tested.

`stet prove` says that some claims are "only for the closures and arguments that this program passes". That line is about the demo and the scripts, and doesn't limit the rules above. `stet prove proved.stet` proves them for every test, and has no such line.

To prove something about a loop of your own, use the terms in src/walk_terms.stet, as test/importer_proofs.sh does.

### Proved about regions
A region should leave out no tile that shares area with it, and call no tile full unless it has all of it. Only the following parts of that are proved. They're about the rings that a region holds. That those are the rings that you gave it, and that inside is rightly told from outside, is only tested.
- `from_polygons` and `from_sides` refuse exactly the input that's listed under [Regions](#regions).
- Skipping the far parts of an outline, or using a tile's list of edges, never changes an answer. The test says what it would if it tried every edge.
- Which side of an edge a tile's corner is on is decided exactly, however close it is.
- Bounds that have any point of the region's outline inside them are never empty.
- If some bounds are empty, so are all bounds inside them, however thin. The same goes for full.

### Proved if every row has some height
The prover can't follow rounding through sinh and atan. So these suppose that each row of zoom 31 has its south below its north, which test/every_row.sh checks for all 2^31 rows, on the machine that runs it.
- Every tile has some area and is inside its parent, so the parallel that cuts a parent is strictly inside it.
- `box.coverage` never contradicts itself, and `tiles` with that test lists exactly the pyramid's tiles that share some area with the box.
- `region.coverage` never contradicts itself either, so `tiles` with that test lists exactly the tiles that it would accept if it were asked about each alone.

### Only tested
The tests check each of these, and no proof covers it.
- That a tile's degrees are Web Mercator's. They're compared with the textbook formulas.
- That `enclosing` leads from a tile's bounds back to that tile.
- That your test is asked about no tile twice, unless it failed there. tests/asking.tests and tests/going_on.tests compare its questions with a plain recursion's, at any zoom.
- That going on takes no longer for the tiles that are done. tests/going_on.tests does it with all but two tiles of the world done.
- That a test which edits what it captures, writes a file or changes a port doesn't compile. test/misuse.sh tries each.
- That a region holds just the rings that you gave it, with their copies past ±180, and that its answers as a whole follow the three rules under [Regions](#regions). tests/model.tests compares them with a slow model in exact fractions, mostly on or within a float of a corner or a side.
- That a region that's one rectangle within ±180 answers just as that box does.
- That each float is rightly turned into a whole number. A region's arithmetic is done on those, and its proofs start from them.
- How GeoJSON is read, and which texts are refused.
- What the refusals say.
- That the examples above print what they say, and that an importer can say `must not panic` and `must terminate`. The scripts in test/ try those from another project.
- How long large walks take. test/large_walk.stet counts 228 million tiles, at a few nanoseconds each in an optimized build. test/large_region.stet, test/crowded_regions.stet and test/drawn_regions.stet give coasts, islands, corridors, combs and spirals ten seconds each, for a few million tiles.

## Working on the package
quadkey.stet lists the parts by subject. Their code is in src/, and their lemmas are in proofs/. The tests are in tests/ and quadkey.tests, and the scripts are in test/, with what they share in test/support/. NOTES.md has the rules that a change has to keep.

Run `stet test` as you work. A change has to pass `stet prove --thorough`, and then `stet test --thorough --scripts`.
