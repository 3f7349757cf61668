# Reviews

## 2027-01-07, at 81f7deb
I found no wrong tile, lost tile or panic. Two kinds of region are far too slow, and one refusal doesn't say where. All of it was tried from another project, and the times are an optimized build's.

### Bugs
**1. Long, thin polygons take minutes to walk,** as corridors along roads or flight paths would.
- Input: 2,000 polygons of 100 points, walked at zoom 14 alone. For k from 0 to 1999, polygon k runs from (-10 + 7k mod 40, 36 + 5k mod 24) to (-10 + 17k mod 41, 36.5 + 11k mod 23) in 50 evenly spaced points, and comes back along the same points moved 0.01° east.
- Right: its 1,597,622 tiles in a few seconds. Making and walking each corridor alone finds the same tiles, and takes 4 s for all 2,000. README.md only warns of long edges and nested rings. Here nothing is nested, and no edge spans 1°.
- It took 92 s, and 37 s with the corridors as the rings of one polygon.

**2. The same islands take 75 times as long when they're grouped.**
- Input: the 10,000 islands of test/large_region.stet, numbered as before its shuffle, as 1,000 polygons of 10 rings. Ring j of polygon p is island 7919 (10p + j) mod 10,000. The walk is of zooms 12 to 16.
- Right: 4,014,196 tiles in a second or two, as the ticket on regions asked for 10,000 islands, and as README.md says. There are no long edges or nested rings. A caller who makes one polygon of each owner's scattered plots has such a region.
- It took 95 s. With one polygon for each island, it took 1.2 s.

**3. GeoJSON that isn't UTF-8 is refused without saying where.** This one is small.
- Input: a FeatureCollection of 10,000 triangles, one on each line. Feature 7000 has the property `"name":"Côte"`, with its ô as the Latin-1 byte F4.
- Right: a refusal that gives the line or the byte. NOTES.md's rule 12 says "what's wrong and where", and the ticket added "so that a user can find it in a large file".
- It said only "the text must be JSON in UTF-8".

### For the owner to decide
These gaps are named in README.md or NOTES.md. I tried each, and it could hurt a user.
- **Long edges.** 2,000 random strips across Europe, each of four points and 0.01° wide, took 226 s to give 1.6 million tiles at zoom 14. Is the warning enough?
- **A job that grows between runs leaves holes, with no sign.** Finish the ring (-40, -40), (40, 40), (40, -40) at zooms 0 to 2, so that 30 is saved. Going on at zooms 0 to 3 gives only 300, so 122 and 211 are never seeded. That's what the ticket asks for, but README.md's sample job doesn't notice such a change, and seeders will copy it.
- **An importer can't readily prove the rule about going on for its own failure type.** A function that returns `pyramid.tiles(test, after)` and repeats its claim about `gives` is "not proved yet". The claim for a test that never contradicts itself is proved. README.md now says so.

### What I tried
- 1,000 random regions against a model of my own in exact fractions, with 25 walks each, down to zoom 31. They had points on or within two floats of tile corners, repeated points, holes, rings that cross themselves, poles, and longitudes out to ±360. The walks had random roots, zooms and saved tiles. All matched.
- A job that stopped after each of its 855 tiles, under a test that reads a file, contradicts itself and fails on the way down. It matched the unbroken walk.
- 20,000 tiles, many on the world's edges: their degrees against another formula, `at_point` at opposite corners, and `enclosing`.
- 35 odd GeoJSON texts, such as ones cut short, given twice, with escaped or repeated names, with a geometry inside properties, or with two million levels of nesting. Also 5,000 numbers, mostly halfway between two floats or nearly so. A syntax slip on the first line gets a byte offset, not README.md's line and column, which is as easy to find.
- Coasts of 2 million points and across longitude 180, 20,000 lakes, 160,000 squares in a grid, 10,000 overlapping discs and 2,000 nested ones. Each took under 3 s to zoom 16.

## 2027-01-07, at d2e4561
This second review looked where the one above didn't. The code is the same, so that one's three bugs are still open. I found no wrong tile, lost tile or panic, and one more kind of region that's far too slow. All of it was tried from other projects, and the times are an optimized build's.

### Bugs
**4. One ring that goes back and forth takes 65 times as long when it's slanted,** as the outline of a survey's flight lines would. It's like bug 1, but there's just one ring, and it never crosses itself.
- Input: a comb of 200,002 points, walked at zooms 12 to 16. For k from 0 to 1999, tooth k runs through (0.005k + 0.1j, 42 + 0.1j) for j from 0 to 49, and comes back along the same points moved 0.001° east. The ring is the teeth in order, and then (10, 41.9) and (0, 41.9).
- Right: its 3,098,967 tiles in a few seconds, as the ticket on regions asked for that many points. The same comb upright, with longitudes of just 0.005k, gives 3,095,382 tiles in 1.2 s. README.md's warning doesn't cover it, since nothing is nested, and only one edge spans more than 0.1° each way.
- It took 75 s. The tiles were the same as those of its teeth and its base, each walked alone. A spiral of 500 turns, also one ring of 200,000 points, took 26 s for 3.3 million tiles.

### For the owner to decide
- **A repeated outline is paid for every time.** A file with the same 50-point disc in 10,000 features, as a join of tables might give, took 64 s at zooms 12 to 18. The disc alone gives as many tiles in 0.03 s. README.md's warning about nested rings arguably covers it, but a user may not know that the file has repeats.
- **With a million polygons, going on takes seconds.** For a million small rectangles around (2, 48), like buildings, `region.coverage` took 0.6 s for the world's bounds. The first tile after a saved one at zoom 18 took 4.7 s. That keeps to README.md's 32 questions, but it says "immediate", and a tile server would pay such a cost on each request for a large tile.

### What I tried
- 100,000 GeoJSON texts, most with a value removed, wrapped or replaced, against a reader of my own. Each gave the same tiles, or was refused at the same path. Also lone surrogates, UTF-16, numbers of 100,000 digits, and collections on each side of the nesting limit. No polygon was dropped silently.
- GeoJSON at its size limit. Three million features, padded to one byte under 1 GiB, were read in 8 s and 4 GB. A text just over the limit was refused, and a bad point in feature 1,000,000 was found in a second.
- 79,000 bounds that aren't tiles, against a model in exact fractions, for regions from GeoJSON and from sides. They included bounds one float wide, subnormal numbers, negative zero and the poles. All matched.
- The bounds of 20,000 tiles, and a walk of a small region at each, in optimized, development, JavaScript and Wasm builds. All agreed bit for bit, as did 20 that were worked out in a constant.
- README.md's job, sent SIGKILL or SIGTERM at a random moment in each of 1,000 runs. It lost no tile and never left a bad saved one, though a tile that's seeded but not yet saved is seeded again. It also works as a release.
- One region walked in parallel by its roots at zoom 3, eight tasks walking at once under a test that reads a file, and a walk that a deadline cut short. Each matched the unbroken walk.
- From an importer: 1.4 million tiles in a Set, a copied walk, forging a Tile or a Bounds, and a test that changes files by a rename or through a `readonly` operation. The last two kinds don't compile.
- 3,000 counties that share borders, 50,000 strips of a raster, a random track of 200,000 points that crosses itself, and 10,000 islands on both sides of longitude 180. Each took under 2 s to zoom 16.
