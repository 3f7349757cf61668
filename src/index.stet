// Boxes around runs of a list's items, so that a search can skip those that are far away.

part of quadkey

// Each item starts one run, and the first item's is the whole list. The other items of a run are
// split evenly into two shorter ones. So going through the list is going through a balanced tree,
// and jumping to a run's end skips a subtree.
type Index { runs: List<Run> } where every at in 0..runs.size { at < runs[at].end <= runs.size }
  claim @runs.is_empty() or @runs[0].end == @runs.size
  claim every run in @runs { run.box.has_no_nan() }

// `end` is the position after the run's last item, and `box` contains all of its items.
type Run { box: Bounds, end: Size }

// Takes each item's box.
fn Index.new(boxes: [Bounds]) -> Index {
  proved require every box in boxes { box.has_no_nan() }
  claim result.runs.size == boxes.size
  claim every at in 0..boxes.size {
    every item in at..result.runs[at].end { result.runs[at].box.surrounds(boxes[item]) }
  }

  var runs = List<Run>()
  for at in 0..boxes.size {
    end = end_of_run(at, boxes.size)
    runs.push(Run { box: box_around(boxes[at..end]), end })
  }

  Index { runs }
}

fn Index.box(self) -> Bounds { @runs.first()?.box else nowhere }

// A number of edges or steps. Edges are added up over many lists, and the prover can't tell that
// their total would fit in an Int.
type Count = i128

// Spends a step on each run that overlaps the spot, and stops when there are none left. `visit` may
// spend more on that run's first item. It gets the item's position, and how many steps are left.
inline fn Index.steps_left(
  self,
  spot: Bounds,
  steps: Count,
  visit: fn(Size, Count) -> Count,
) -> Count {
  var left = steps, at = 0
  while left > 0 and @runs.get(at) is some(run) {
    if run.box.overlaps(spot) {
      left = visit(at, left - 1)
      at += 1
    } else {
      at = run.end
    }
  }

  left
}

fn end_of_run(at: Size, size: Size) -> Size {
  require at < size
  claim at < result <= size
  claim at > 0 or result == size

  var start = 0, end = size
  while start < at {
    middle = (start + 1 + end) / 2
    (start, end) = if at < middle { (start + 1, middle) } else { (middle, end) }
  }

  end
}

// The box around nothing, which overlaps no other.
const nowhere = Bounds {
  west: F64.infinity(),
  south: F64.infinity(),
  east: -F64.infinity(),
  north: -F64.infinity(),
}

fn box_around(boxes: [Bounds]) -> Bounds {
  claim if every box in boxes { box.has_no_nan() } {
    result.has_no_nan() and every box in boxes { result.surrounds(box) }
  }

  var around = nowhere
  for box in boxes {
    around = Bounds {
      west: min(around.west, box.west),
      south: min(around.south, box.south),
      east: max(around.east, box.east),
      north: max(around.north, box.north),
    }
  }

  around
}

// This is `contains`, for boxes that may have no area.
spec fn Bounds.surrounds(self, other: Bounds) -> Bool {
  @west <= other.west and other.east <= @east and @south <= other.south and other.north <= @north
}

spec fn Bounds.has_no_nan(self) -> Bool { @surrounds(self) }

// Reorders the items so that each run's are near one another, by cutting it across the way that
// they're most spread out. The order only affects speed.
fn group_nearby<T>(edit items: [T], box_of: fn(T) -> Bounds) {
  for at in 0..items.size {
    edit run = items[at..end_of_run(at, items.size)]
    spread = box_around(run.map(item => box_of(item).middle()))
    if spread.east - spread.west > spread.north - spread.south {
      run.sort_by(item => box_of(item).middle().west)
    } else {
      run.sort_by(item => box_of(item).middle().south)
    }
  }
}

// The middle of a box, as a box with no area.
fn Bounds.middle(self) -> Bounds {
  (longitude, latitude) = ((@west + @east) / 2.0, (@south + @north) / 2.0)
  Bounds { west: longitude, south: latitude, east: longitude, north: latitude }
}
