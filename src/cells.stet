// An index is slow where many of its boxes overlap, as those of slanted or scattered outlines do.
// There a region is also cut into cells, each of which lists the few edges that pass through it.
// Cells are tiles, so that a walk's bounds are never partly in one.

part of quadkey

type Cell { box: Bounds, contents: Contents }

type Contents =
  | empty
  | full
  // The cell is partial. Its four children start at this position, and meet at this point.
  | quarters(Size, Point)
  // There's a clip for each polygon that isn't empty here.
  | clips(List<Clip>)
  // The index has to be asked.
  | unlisted

// The numbers below only affect speed and memory, and never an answer. Splitting and listing take
// time and memory as a region is made, and save time in each question. After changing one, time
// test/large_region.stet, test/crowded_regions.stet and test/drawn_regions.stet.

// The index is slow at a spot if a search there takes this many steps. With fewer, more regions pay
// for cells. With more, slower searches are put up with.
const slow_steps = 100

// One edge in 2^6 is tried for that. A larger sample takes longer, and finds smaller slow places.
const sample_bits = 6

// A cell with more edges than this has about 16 or more in the sample, so it isn't split unless a
// slow one is in it. A lower limit saves cells, but may take a slow place for a quick one.
const well_sampled_edges = 1000

// A cell with this few edges is listed, and isn't split. A question may try all of them, so fewer
// make it quicker, but take more cells.
const few_edges = 16

// A cell isn't split once its edges are each in this many cells. More would shorten the lists where
// long edges are crowded, and the memory for those edges would grow in step.
const max_copies = 24.0

// Until edges are each in this many cells, most are shorter than a cell, so a split costs little
// and their load isn't looked at. More would split repeated outlines further, for nothing.
const cheap_copies = 2.0

// A cell isn't split once its load has grown by this factor, since its edges lie on top of one
// another. More would copy those for nothing, and less would give up on edges that are only close.
const max_load_growth = 2.0

// Nor is it split if it would still have this many edges at max_copies. More would spend memory on
// lists that stay slow, and less would leave more crowds of long edges as they are.
const max_edges_left = 1000.0

// A longer list is kept if the index takes a step for each this many of its edges, as that's about
// when the list is quicker. More would keep longer lists, and fewer would leave more to the index.
const edges_per_step = 4

// The region's answer, if its cells know it. The first cell has all of the others inside it.
fn Region.look_up(self, bounds: Bounds) -> Coverage? {
  claim if bounds.has_area() and result is some(known) { known == @scanned(bounds) }

  var at = 0
  for _ in 0..=max_zoom {
    cell = try @cells.get(at)
    if not cell.box.contains(bounds) { break }
    proof if bounds.has_area() { polygons_are_settled(@polygons, cell.box, bounds) }
    proof if bounds.contains(cell.box) and bounds.has_area() {
      polygons_are_settled(@polygons, bounds, cell.box)
    }

    match cell.contents {
      :empty => return :empty
      :full => return :full
      :quarters(first, middle) => {
        if bounds.contains(cell.box) { return :partial }
        at = first + quarter_with(bounds, middle)
      }
      :clips(clips) => return coverage_of_clips(clips, cell.box, bounds)
      :unlisted => break
    }
  }

  none
}

// The quarter that has the southwest corner of the bounds, which is the only one that can contain
// them. Quarters are in quadkey order, so going east adds 1 and going south adds 2.
fn quarter_with(bounds: Bounds, middle: Point) -> Digit {
  is_east = bounds.west >= middle.0
  is_south = bounds.south < middle.1
  Int(is_east) + 2 * Int(is_south)
}

// A cell that may yet be split. `copies` is about how many cells of its size each edge is in, and
// `least_load` is the least `load` of the cells above it. Both are averages, and so are floats.
type Draft {
  tile: Tile,
  box: Bounds,
  clips: List<Clip>,
  copies: F64 = 1.0,
  least_load: F64 = F64.infinity(),
}

// A region whose index is quick everywhere has no cells.
fn Region.cut_into_cells(self) -> List<Cell> {
  claim every cell in result { cell.is_of(@polygons) }

  slow_edges = @sample_slow_edges()
  if slow_edges.is_empty() { return [] }

  tile = Tile.enclosing(@index.box()) else Tile.world()
  box = tile.bounds()
  var cells = List<Cell>()
  var drafts: List<Draft> = [Draft { tile, box, clips: clips_of(@polygons, box) }]
  for _ in 0..=max_zoom {
    invariant every cell in cells { cell.is_of(@polygons) }
    invariant every draft in drafts { draft.is_of(@polygons) }

    // This is where the cells of the next zoom will start.
    end = cells.size + drafts.size
    var next = List<Draft>()
    for draft in take drafts {
      invariant every cell in cells { cell.is_of(@polygons) }
      invariant every quarter in next { quarter.is_of(@polygons) }

      contents: Contents = if draft.clips.all(clip => clip.is_empty()) {
        :empty
      } else if draft.clips.any(clip => clip.is_full()) {
        :full
      } else if draft.is_worth_splitting(slow_edges)
          and draft.quarters(proof_only(@polygons)) is some(quarters) {
        first = end + next.size
        middle = (quarters[0].box.east, quarters[0].box.south)
        next.append(quarters)
        :quarters(first, middle)
      } else if draft.is_worth_listing(self) {
        :clips(take draft.clips)
      } else {
        :unlisted
      }

      cells.push(Cell { box: draft.box, contents })
    }

    drafts = next
  }

  cells
}

fn clips_of(polygons: [Polygon], box: Bounds) -> List<Clip> {
  claim are_clips(result, polygons, box)

  polygons.map(polygon => polygon.clip(box)).filter(clip => not clip.is_empty())
}

fn Draft.quarters(self, polygons: ProofOnly<[Polygon]>) -> List<Draft>? {
  claim if result is some(quarters) { quarters.size == 4 }
  claim if @is_of(polygons) and result is some(quarters) {
    every quarter in quarters { quarter.is_of(polygons) }
  }

  var quarters = List<Draft>()
  for tile in try @tile.children() {
    box = tile.bounds()

    // A child is always inside its parent, but the prover can't follow sinh and atan.
    if not @box.contains(box) { return none }
    quarters.push(Draft { tile, box, clips: narrowed_clips(@clips, @box, box, polygons) })
  }

  copies = @copies * quarters.sum(quarter => F64(quarter.edge_count())) / F64(@edge_count())
  least_load = min(@least_load, @load())
  for edit quarter in quarters {
    quarter.copies = copies
    quarter.least_load = least_load
  }

  quarters
}

fn Draft.edge_count(self) -> Count { @clips.sum(clip => Count(clip.edges.size)) }

// Once edges are longer than a cell, each split doubles their copies, and halves their count if
// they lie apart. So this stays level, unless they lie on top of one another.
fn Draft.load(self) -> F64 { F64(@edge_count()) * @copies }

fn Draft.is_worth_splitting(self, slow_edges: [Bounds]) -> Bool {
  count = @edge_count()
  if count <= few_edges or @copies >= max_copies { return false }
  if count > well_sampled_edges and not slow_edges.any(edge => edge.overlaps(@box)) { return false }
  if @copies < cheap_copies { return true }
  @load() < max_load_growth * @least_load and @load() < max_edges_left * max_copies
}

fn Draft.is_worth_listing(self, region: Region) -> Bool {
  count = @edge_count()
  if count <= few_edges { return true }
  steps = (count - 1) / edges_per_step + 1  // This rounds up.
  region.takes_steps(@box.middle(), steps)
}

// Tries the middles of a sample of the edges, and returns the boxes of those where the index is
// slow.
fn Region.sample_slow_edges(self) -> List<Bounds> {
  var slow = List<Bounds>(), phase: u64 = 0
  for polygon in @polygons {
    for ring in polygon.rings {
      for at in 0..ring.points.size - 1 {
        // An even stride could pick the same edge of each ring. This one is the golden ratio.
        phase = phase +% 0x9e37_79b9_7f4a_7c15
        if phase >> (64 - sample_bits) != 0 { continue }
        box = ring.edge(at).box()
        if @takes_steps(box.middle(), slow_steps) { slow.push(box) }
      }
    }
  }

  slow
}

// Whether a search at the spot would go into at least that many runs, of all three indexes.
fn Region.takes_steps(self, spot: Bounds, steps: Count) -> Bool {
  @index.steps_left(spot, steps, (at, left) => @polygons[at].steps_left(spot, left)) <= 0
}

fn Polygon.steps_left(self, spot: Bounds, steps: Count) -> Count {
  @index.steps_left(spot, steps, (at, left) => @rings[at].steps_left(spot, left))
}

// A ring's items are edges, which have no index to go into.
fn Ring.steps_left(self, spot: Bounds, steps: Count) -> Count {
  @index.steps_left(spot, steps, (_, left) => left)
}
