# Reviews

## 2027-01-07, at 81f7deb
I found no wrong tile, lost tile or panic. Two kinds of region are far too slow, and one refusal doesn't say where. All of it was tried from another project, and the times are an optimized build's.

### Bugs
**1. Long, thin polygons take minutes to walk,** as corridors along roads or flight paths would.
- Input: 2,000 polygons of 100 points, walked at zoom 14 alone. For k from 0 to 1999, polygon k runs from (-10 + 7k mod 40, 36 + 5k mod 24) to (-10 + 17k mod 41, 36.5 + 11k mod 23) in 50 evenly spaced points, and comes back along the same points moved 0.01° east.
- Right: its 1,597,622 tiles in a few seconds. Making and walking each corridor alone finds the same tiles, and takes 4 s for all 2,000. README.md only warns of long edges and nested rings. Here nothing is nested, and no edge spans 1°.
- It took 92 s, and 37 s with the corridors as the rings of one polygon.

**2. The same islands take 75 times as long when they're grouped.**
- Input: the 10,000 islands of test/large_region.stet, numbered as before its shuffle, as 1,000 polygons of 10 rings. Ring j of polygon p is island 7919 (10p + j) mod 10,000. The walk is of zooms 12 to 16.
- Right: 4,014,196 tiles in a second or two, as the ticket on regions asked for 10,000 islands, and as README.md says. There are no long edges or nested rings. A caller who makes one polygon of each owner's scattered plots has such a region.
- It took 95 s. With one polygon for each island, it took 1.2 s.

**3. GeoJSON that isn't UTF-8 is refused without saying where.** This one is small.
- Input: a FeatureCollection of 10,000 triangles, one on each line. Feature 7000 has the property `"name":"Côte"`, with its ô as the Latin-1 byte F4.
- Right: a refusal that gives the line or the byte. NOTES.md's rule 12 says "what's wrong and where", and the ticket added "so that a user can find it in a large file".
- It said only "the text must be JSON in UTF-8".

### For the owner to decide
These gaps are named in README.md or NOTES.md. I tried each, and it could hurt a user.
- **Long edges.** 2,000 random strips across Europe, each of four points and 0.01° wide, took 226 s to give 1.6 million tiles at zoom 14. Is the warning enough?
- **A job that grows between runs leaves holes, with no sign.** Finish the ring (-40, -40), (40, 40), (40, -40) at zooms 0 to 2, so that 30 is saved. Going on at zooms 0 to 3 gives only 300, so 122 and 211 are never seeded. That's what the ticket asks for, but README.md's sample job doesn't notice such a change, and seeders will copy it.
- **An importer can't readily prove the rule about going on for its own failure type.** A function that returns `pyramid.tiles(test, after)` and repeats its claim about `gives` is "not proved yet". The claim for a test that never contradicts itself is proved. README.md now says so.

### What I tried
- 1,000 random regions against a model of my own in exact fractions, with 25 walks each, down to zoom 31. They had points on or within two floats of tile corners, repeated points, holes, rings that cross themselves, poles, and longitudes out to ±360. The walks had random roots, zooms and saved tiles. All matched.
- A job that stopped after each of its 855 tiles, under a test that reads a file, contradicts itself and fails on the way down. It matched the unbroken walk.
- 20,000 tiles, many on the world's edges: their degrees against another formula, `at_point` at opposite corners, and `enclosing`.
- 35 odd GeoJSON texts, such as ones cut short, given twice, with escaped or repeated names, with a geometry inside properties, or with two million levels of nesting. Also 5,000 numbers, mostly halfway between two floats or nearly so. A syntax slip on the first line gets a byte offset, not README.md's line and column, which is as easy to find.
- Coasts of 2 million points and across longitude 180, 20,000 lakes, 160,000 squares in a grid, 10,000 overlapping discs and 2,000 nested ones. Each took under 3 s to zoom 16.
