# Notes

## Open questions
There are none.

## Rules that must always hold
1. A tile's quadkey leads back to the same tile, and has as many digits as its zoom.
2. A name that's off the map is refused, and never taken for some other tile.
3. Every tile is one of its parent's four children, and their bounds cover the parent's with no gap or overlap.
4. A point on the map is in the tile that's found for it, even on an edge of the world.
5. If the test never contradicts its answer for a parent, a walk gives exactly the tiles that the test accepts, or those of them that come after its saved tile.
6. A walk gives its tiles in quadkey order, and none twice.
7. The test is never asked about a tile below one that it called empty or full, and it can't change what it reads.
8. A box's own test never contradicts itself. It calls a tile full exactly when the box has all of it, and empty exactly when they share no area, with no tolerance at the edges.
9. A region's test never contradicts its answer for a parent.
10. No tile that shares area with a region is left out, however thin the sliver, and no tile is full unless the region has all of it. That's decided exactly for the numbers given, even past longitude 180.
11. A region that's one rectangle within ±180 answers just as that box does.
12. A region never changes. Bad input for one is refused, with what's wrong and where, and never panics.
13. However often a job stops and goes on after its last tile, its parts together are just the tiles of one unbroken walk, with none lost and none twice. That's so even if the test contradicts itself.
14. A walk that goes on after a tile gives just the unbroken walk's tiles that come after it in quadkey order, with the same answers. Any tile will do, and the time that it takes to begin doesn't depend on how many are done.

## Other rules
- A region of 200,000 points is made and walked in ten seconds at most, whichever way it's turned, grouped or ordered. Thousands of long edges, or of nested or repeated outlines, may be slower.
- A walk never asks about the tiles above its `root`, and doesn't list them.
- A walk that goes on asks the test again on its way down from the `root` to the saved tile, even if no tiles turn out to be left. If the test fails there, the walk fails as it would at any tile.
- README.md's job takes a file that has just a tile for a changed job, since it can't tell which job that was.
- A pyramid whose `root` is deeper than its `deepest` has no tiles.
- Making a pyramid whose `shallowest` is more than its `deepest`, or passing a `Zoom` outside 0 to 31, is the caller's bug, and panics. `Zoom.of(n)` tests a number from outside.
- A quadkey is read exactly as it's given, so one with spaces around it is refused.
- A latitude just past the map's edge isn't moved onto it. The edge is 85.0511287798066, so `at_point` refuses the rounded 85.05112878 and 85.051129, and `enclosing` gives none. A walk of such a box or region is unaffected.
- A ring whose points are all on one line is accepted, if three of them differ. It has no area, but the tiles that it passes through are partial.
- A region's four sides have longitudes from -180 to 180, as a box's do. If they cross longitude 180 and just one of the two boxes has no width, the region is the other.
- One bad polygon refuses a whole region, and so does one point or line in its GeoJSON. An empty MultiPolygon or collection adds nothing, but a Polygon with no rings is refused.
- In GeoJSON, a Feature has to have a `geometry`, a FeatureCollection holds only Features, and a GeometryCollection only geometries, which may be collections too.
- A GeoJSON member that's read, such as `coordinates`, is refused if its object has it twice, since either choice could lose tiles. Members that are ignored may repeat.
- GeoJSON that isn't UTF-8 is refused for that, even if it has a slip in syntax before the bad byte.
- GeoJSON has the limits of Stet's JSON reader: the text is under 1 GiB, and what's read is nested at most 100 levels deep.
