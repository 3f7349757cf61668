# Notes

## Open questions
- **What are "the roots"?** A walk starts at the one tile of zoom 0, whose quadkey is empty. A caller who wants other roots, such as the four tiles of zoom 1, passes each as a walk's `root`.
- **Is a partly covered tile "inside" the region?** It's taken to be, since a cache without it would have holes along the region's edge. So the test accepts a tile by answering partial or full.
- **Does "down to some zoom" include the zooms above it?** It's taken to, and a caller can leave out the shallow ones.
- **What's the zoom limit?** SPEC.md gives none. It's 31, the deepest whose columns and rows fit in the signed 32-bit numbers that tile stores use.
- **Which projection?** Web Mercator, with row 0 in the north, as quadkeys have in Bing Maps.
- **Should a latitude just past the map's edge be moved onto it?** It isn't. The edge is 85.0511287798066, so the rounded 85.05112878 and 85.051129 that map software often uses are off the map: `at_point` refuses them, and `enclosing` gives none. A walk of such a box is unaffected. Moving them would accept those numbers, but would give a tile that the point isn't in.

## Rules that must always hold
1. A tile's quadkey leads back to the same tile, and has as many digits as its zoom.
2. A name that's off the map is refused, and never taken for some other tile.
3. Every tile is one of its parent's four children, and their bounds cover the parent's with no gap or overlap.
4. A point on the map is in the tile that's found for it, even on an edge of the world.
5. If the test never contradicts its answer for a parent, a walk gives exactly the tiles that the test accepts.
6. A walk gives its tiles in quadkey order, and none twice.
7. The test is never asked about a tile below one that it called empty or full, and it can't change what it reads.
8. A box's own test never contradicts itself. It calls a tile full exactly when the box has all of it, and empty exactly when they share no area, with no tolerance at the edges.

## Other rules
- A walk never asks about the tiles above its `root`, and doesn't list them.
- A pyramid whose `root` is deeper than its `deepest` has no tiles.
- Making a pyramid whose `shallowest` is more than its `deepest`, or passing a `Zoom` outside 0 to 31, is the caller's bug, and panics. `Zoom.of(n)` tests a number from outside.
- A quadkey is read exactly as it's given, so one with spaces around it is refused.
