// An index is slow where many of its boxes overlap, as those of slanted or scattered outlines do.
// There a region is also cut into cells, each of which lists the few edges that pass through it.
// Cells are tiles, so that a walk's bounds are never partly in one.

part of quadkey

type Cell { box: Bounds, contents: Contents }

type Contents =
  | empty
  | full
  // The cell is partial. Its four children start at this position, and meet at this point.
  | quarters(Size, Point)
  // There's a clip for each polygon that isn't empty here.
  | clips(List<Clip>)
  // The index has to be asked.
  | unlisted

// These only affect speed and memory. The index is slow at a spot if it takes this many steps.
const slow_steps = 100.0

// A cell with this few edges isn't split.
const few_edges = 16.0

// Nor is one whose edges are each in this many cells already, which limits the memory for an edge.
const max_copies = 24.0

// The region's answer, if its cells know it. The first cell has all of the others inside it.
fn Region.look_up(self, bounds: Bounds) -> Coverage? {
  claim if bounds.has_area() and result is some(known) { known == @scanned(bounds) }

  var at = 0
  for _ in 0..=max_zoom {
    cell = try @cells.get(at)
    if not cell.box.contains(bounds) { break }
    proof if bounds.has_area() { polygons_are_settled(@polygons, cell.box, bounds) }
    proof if bounds.contains(cell.box) and bounds.has_area() {
      polygons_are_settled(@polygons, bounds, cell.box)
    }

    match cell.contents {
      :empty => return :empty
      :full => return :full
      :quarters(first, middle) => {
        if bounds.contains(cell.box) { return :partial }
        at = first + Int(bounds.west >= middle.0) + 2 * Int(bounds.south < middle.1)
      }
      :clips(clips) => return coverage_of_clips(clips, cell.box, bounds)
      :unlisted => break
    }
  }

  none
}

// A cell that may yet be split. `copies` is about how many cells of its size each edge is in, and
// `least_load` is the least `load` of the cells above it.
type Draft {
  tile: Tile,
  box: Bounds,
  clips: List<Clip>,
  copies: F64 = 1.0,
  least_load: F64 = F64.infinity(),
}

// A region whose index is quick everywhere has no cells.
fn Region.cut_into_cells(self) -> List<Cell> {
  claim every cell in result { cell.is_of(@polygons) }

  slow_edges = @sample_slow_edges()
  if slow_edges.is_empty() { return [] }

  tile = Tile.enclosing(@index.box()) else Tile.world()
  box = tile.bounds()
  var cells = List<Cell>()
  var drafts: List<Draft> = [Draft { tile, box, clips: clips_of(@polygons, box) }]
  for _ in 0..=max_zoom {
    invariant every cell in cells { cell.is_of(@polygons) }
    invariant every draft in drafts { draft.is_of(@polygons) }

    // This is where the cells of the next zoom will start.
    end = cells.size + drafts.size
    var next = List<Draft>()
    for draft in take drafts {
      invariant every cell in cells { cell.is_of(@polygons) }
      invariant every quarter in next { quarter.is_of(@polygons) }

      contents: Contents = if draft.clips.all(clip => clip.is_empty()) {
        :empty
      } else if draft.clips.any(clip => clip.is_full()) {
        :full
      } else if draft.is_worth_splitting(slow_edges)
          and draft.quarters(proof_only(@polygons)) is some(quarters) {
        first = end + next.size
        middle = (quarters[0].box.east, quarters[0].box.south)
        next.append(quarters)
        :quarters(first, middle)
      } else if draft.is_worth_listing(self) {
        :clips(take draft.clips)
      } else {
        :unlisted
      }

      cells.push(Cell { box: draft.box, contents })
    }

    drafts = next
  }

  cells
}

fn clips_of(polygons: [Polygon], box: Bounds) -> List<Clip> {
  claim are_clips(result, polygons, box)

  polygons.map(polygon => polygon.clip(box)).filter(clip => not clip.is_empty())
}

fn Draft.quarters(self, polygons: ProofOnly<[Polygon]>) -> List<Draft>? {
  claim if result is some(quarters) { quarters.size == 4 }
  claim if @is_of(polygons) and result is some(quarters) {
    every quarter in quarters { quarter.is_of(polygons) }
  }

  var quarters = List<Draft>()
  for tile in try @tile.children() {
    box = tile.bounds()

    // A child is always inside its parent, but the prover can't follow sinh and atan.
    if not @box.contains(box) { return none }
    quarters.push(Draft { tile, box, clips: narrowed_clips(@clips, @box, box, polygons) })
  }

  copies = @copies * quarters.sum(quarter => quarter.edge_count()) / @edge_count()
  least_load = min(@least_load, @load())
  for edit quarter in quarters {
    quarter.copies = copies
    quarter.least_load = least_load
  }

  quarters
}

fn Draft.edge_count(self) -> F64 { @clips.sum(clip => F64(clip.edges.size)) }

// Once edges are longer than a cell, each split doubles their copies, and halves their count if
// they lie apart. So this stays level, unless they lie on top of one another.
fn Draft.load(self) -> F64 { @edge_count() * @copies }

fn Draft.is_worth_splitting(self, slow_edges: [Bounds]) -> Bool {
  count = @edge_count()
  if count <= few_edges or @copies >= max_copies { return false }

  // The sample only says much about a cell that has many edges.
  if count > 1000.0 and not slow_edges.any(edge => edge.overlaps(@box)) { return false }

  // No split parts repeated edges, and thousands of long ones would still be many at the limit.
  @copies < 2.0 or @load() < min(2.0 * @least_load, 1000.0 * max_copies)
}

fn Draft.is_worth_listing(self, region: Region) -> Bool {
  count = @edge_count()
  count <= few_edges or region.takes_steps(@box.middle(), count / 4.0)
}

// Tries the middle of one edge in 64, and returns the boxes of those where the index is slow.
fn Region.sample_slow_edges(self) -> List<Bounds> {
  var slow = List<Bounds>(), phase: u64 = 0
  for polygon in @polygons {
    for ring in polygon.rings {
      for at in 0..ring.points.size - 1 {
        // An even stride could pick the same edge of each ring. This one is the golden ratio.
        phase = phase +% 0x9e37_79b9_7f4a_7c15
        if phase >> 58 != 0 { continue }
        box = ring.edge(at).box()
        if @takes_steps(box.middle(), slow_steps) { slow.push(box) }
      }
    }
  }

  slow
}

// Whether a search at the spot would go into at least that many runs, of all three indexes.
fn Region.takes_steps(self, spot: Bounds, steps: F64) -> Bool {
  left = @index.steps_left(@polygons, spot, steps, (polygon, for_rings) => {
    polygon.index.steps_left(polygon.rings, spot, for_rings, (ring, for_edges) => {
      ring.index.steps_left(ring.points, spot, for_edges, (_, rest) => rest)
    })
  })

  left <= 0.0
}
