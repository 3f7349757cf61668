# Notes

## Open questions
There are none.

## Rules that must always hold
1. A tile's quadkey leads back to the same tile, and has as many digits as its zoom.
2. A name that's off the map is refused, and never taken for some other tile.
3. Every tile is one of its parent's four children, and their bounds cover the parent's with no gap or overlap.
4. A point on the map is in the tile that's found for it, even on an edge of the world.
5. A walk loses no tile and repeats none. It gives its tiles in quadkey order, and if the test never contradicts its answer for a parent, they're exactly the tiles that the test accepts. With any test, going on after any tile gives just the unbroken walk's later tiles, with the same answers, so a job may stop as often as it likes. Going on takes no longer for the tiles that are done.
6. The test is never asked about a tile below one that it called empty or full, and it can't change what it reads.
7. Neither a box's test nor a region's ever contradicts its answer for a parent.
8. No tile that shares area with a box or a region is left out, however thin the sliver, and no tile is full unless the box or the region has all of it. That's decided exactly for the numbers given, even past longitude 180.
9. A box calls every tile full that it has all of, and every tile empty that it shares no area with. A region that's one rectangle within ±180 answers just as that box does.
10. A region never changes. Bad input for one is refused, with what's wrong and where, and never panics.

## Other rules
- Making a region of 200,000 points and walking a few million of its tiles takes ten seconds at most, whichever way it's turned, grouped or ordered. A longer walk may take longer, and so may thousands of long edges, or of nested or repeated outlines.
- A walk that goes on asks the test on its way down to the saved tile even if no tiles turn out to be left, so it can fail there.
- README.md's job takes a file that has just a tile for a changed job, since it can't tell which job that was. If the file has the same job and a bad quadkey, the job fails, and leaves the file as it is.
- A pyramid whose `root` is deeper than its `deepest` has no tiles.
- A quadkey is read exactly as it's given, so one with spaces around it is refused.
- A latitude just past the map's edge isn't moved onto it. The edge is 85.0511287798066, so `at_point` refuses the rounded 85.05112878 and 85.051129, and `enclosing` gives none. A box or a region may go past the edge, and a walk gives the tiles of the part that's on the map.
- A ring whose points are all on one line is accepted, if three of them differ. It has no area, but the tiles that it passes through are partial.
- A region's four sides have longitudes from -180 to 180. If they cross longitude 180 and just one of the two boxes has no width, the region is the other.
- In GeoJSON, a Feature has to have a `geometry`, a FeatureCollection holds only Features, and a GeometryCollection only geometries, which may be collections too. An empty MultiPolygon or collection adds nothing.
- A GeoJSON member that's read, such as `coordinates`, is refused if its object has it twice, since either choice could lose tiles. Members that are ignored may repeat.
- GeoJSON that isn't UTF-8 is refused for that, even if it has a slip in syntax before the bad byte.
- GeoJSON has the limits of Stet's JSON reader: the text is under 1 GiB, and what's read is nested at most 100 levels deep.
