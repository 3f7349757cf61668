// Names the square tiles of a web map, and walks the pyramid that they make.
//
// Zoom 0 is one tile, which has the whole world. Each zoom after it splits every tile in four.
// Columns count from the west and rows from the north, starting at 0.

pub module

must be proved
must not panic
must terminate

import json
import math { pi }
import scan

// Tiles, and where they are.
part src/tile
part src/interleave
part src/keys
part src/bounds
part src/locate
part proofs/order

// Walks.
part src/coverage
part src/paths
part src/cursor
part src/walk
part src/walk_terms
part proofs/walking

// Exact geometry, from one number up to one edge.
part src/floats
part src/shift
part src/exact
part src/edge
part proofs/floats
part proofs/geometry

// Regions.
part src/region_input
part src/geojson
part src/region
part src/index
part src/clip
part src/cells
part proofs/skipping
part proofs/outlines
part proofs/nesting
part proofs/clipping
part proofs/slivers
