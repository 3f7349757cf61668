# quadkey
A Stet package for map cache seeders and tile servers. It converts between quadkeys, tile coordinates and geographic bounds, and lists the tiles in a region without looking at the rest of the world. Tiles are Web Mercator's, at zooms 0 to 31, with column 0 in the west and row 0 in the north.

Add it to your project with `stet add PATH_TO_THIS_FOLDER local/quadkey`.

```stet
import local/quadkey { Bounds, Pyramid, Tile }

fn main() {
  tile = Tile(3, 3, 5)  // The zoom, column and row. This fails if they're off the map.
  Console.print(tile.quadkey())  // 213
  Console.print("{Tile.from_quadkey("213")}")  // 3/3/5
  Console.print("{tile.bounds().west} to {tile.bounds().east}")  // -45 to 0

  // Every tile of Paris at zooms 10 to 14.
  paris = Bounds(2.22, 48.81, 2.47, 48.91)  // West, south, east and north.
  var walk = Pyramid { shallowest: 10, deepest: 14 }.walk()
  while walk.next(bounds => paris.coverage(bounds)) is some((found, coverage)) {
    Console.print("{found.quadkey()} is {coverage}")  // 1202200110 is partial, and so on.
  }
}
```

demo/main.stet has a coverage test that consults a stored outline.

## Tiles and bounds
| Call | What it gives |
|-|-|
| `Tile(zoom, column, row)`, `Tile.from_quadkey(key)` | That tile. It fails if there's no such tile. |
| `Tile.world()` | The one tile of zoom 0, whose quadkey is empty. |
| `Tile.at_point(zoom, longitude, latitude)` | The tile that a point is in. It fails past ±180° or ±`max_latitude`, which is about 85.05°. |
| `Tile.enclosing(bounds)` | The smallest tile that contains a box, or none if the box goes past ±`max_latitude`. |
| `tile.zoom`, `column()`, `row()`, `quadkey()`, `bounds()` | Its names, and its sides in degrees. |
| `tile.parent()`, `children()` | The tile above, and the four below. The world has no parent, and zoom 31 no children. |
| `tile.contains(other)` | Whether the other is this tile or below it. |
| `Bounds(west, south, east, north)` | A box. It fails if that's off the earth, has no area or crosses longitude 180. |
| `box.contains(other)`, `overlaps(other)` | How two boxes lie. Two that only touch don't overlap. |
| `box.coverage(bounds)` | The coverage test for a region that's a box. |

Tiles can be keys of a Map, and `<` is quadkey order. A point between two tiles belongs to the one that's east or south of it, and the world's east and south edges belong to the last column and row.

## Walks
`Pyramid { deepest, shallowest, root }` says which tiles to choose from. It has the whole world from zoom 0 unless you give the last two, and `shallowest` mustn't be more than `deepest`. Your coverage test gets a tile's bounds, and answers:

| Answer | The tile | What's below it |
|-|-|-|
| `:empty` | is left out | is skipped |
| `:partial` | is listed | is asked about |
| `:full` | is listed | is listed without asking |

`pyramid.tiles(test)` returns a list. `pyramid.walk()` gives the same tiles one at a time, in constant memory, and you can stop whenever you like. Pass the same test to each `next`.

The test can read stored outlines, from memory, files or a port's `readonly` operations. One that tries to change them doesn't compile. If it fails, you get its failure, and the next call of `next` asks about that tile again.

If your test isn't sure, have it answer `:partial`. It's asked about the large tiles above `shallowest` too, and an `:empty` there loses all that's below.

## What's proved
These hold for every tile at every zoom. The laws that relate several calls are in proved.stet.
- A tile's quadkey is as long as its zoom, interleaves the bits of its column and row, and leads back to the same tile. So do its coordinates.
- Coordinates and quadkeys are refused exactly when they name no tile.
- Every tile but the world is one of its parent's four children.
- The children's bounds are the parent's, cut along one meridian and one parallel. Sides that meet are the same float, as they are for any two neighbors. The meridian is strictly inside the parent.
- `at_point` accepts exactly the points on the map, and the point is never beyond a side of the tile that it gives.
- `tiles` lists only the pyramid's tiles, in the order of their quadkeys, and none twice.
- If an empty tile's children are always empty, and a full tile's always full, `tiles` lists exactly the tiles that your test would accept if it were asked about each alone. Each call of `next` likewise gives an accepted tile with the test's answer for it, and skips no other.
- The package's own code never panics or loops forever, short of running out of memory.

The proofs about walks are for any test whose answer depends only on the bounds and on values that it captures. One that reads files or ports is only tested, and has to give the same answers throughout the walk.

## What's only tested
- That the degrees are Web Mercator's. They're compared with the textbook formulas.
- That each tile's south is below its north, so that the parallel which cuts a parent is inside it. checks/every_row.stet checks all 2^31 rows.
- How boxes compare, and that `enclosing` leads from a tile's bounds back to that tile.
- That your test is asked once about each tile that it has to be, and never below one that's empty or full.
- Large walks. test/large_walk.stet counts 228 million tiles, at about 2 ns each in an optimized build.
