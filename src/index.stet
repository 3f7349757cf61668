// Boxes around runs of a list's items, so that a search can skip those that are far away.

part of quadkey

// Each item starts one run, and the first item's is the whole list. The other items of a run are
// split evenly into two shorter ones. So going through the list is going through a balanced tree,
// and jumping to a run's end skips a subtree.
type Index { runs: List<Run> } where every at in 0..runs.size { at < runs[at].end <= runs.size }

// `end` is the position after the run's last item, and `box` contains all of its items.
type Run { box: Bounds, end: Size }

// Takes each item's box.
fn Index.new(boxes: [Bounds]) -> Index {
  claim result.runs.size == boxes.size

  var runs = List<Run>()
  for at in 0..boxes.size {
    end = end_of_run(at, boxes.size)
    runs.push(Run { box: box_around(boxes[at..end]), end })
  }

  Index { runs }
}

fn Index.box(self) -> Bounds { @runs.first()?.box else nowhere }

// Returns the first position, from this one on, whose item may overlap the bounds.
fn Index.next_near(self, bounds: Bounds, from: Size) -> Size? {
  claim if result is some(at) { from <= at < @runs.size }

  var at = from
  while @runs.get(at) is some(run) {
    if run.box.overlaps(bounds) { return at }
    at = run.end
  }

  none
}

fn end_of_run(at: Size, size: Size) -> Size {
  require at < size
  claim at < result <= size

  var start = 0, end = size
  while start < at {
    middle = (start + 1 + end) / 2
    (start, end) = if at < middle { (start + 1, middle) } else { (middle, end) }
  }

  end
}

// The box around nothing, which overlaps no other.
const nowhere = Bounds {
  west: F64.infinity(),
  south: F64.infinity(),
  east: -F64.infinity(),
  north: -F64.infinity(),
}

fn box_around(boxes: [Bounds]) -> Bounds {
  var around = nowhere
  for box in boxes {
    around = Bounds {
      west: min(around.west, box.west),
      south: min(around.south, box.south),
      east: max(around.east, box.east),
      north: max(around.north, box.north),
    }
  }

  around
}

// Reorders the items so that each run's are near one another, by cutting it across the way that
// they're most spread out. The order only affects speed.
fn group_nearby<T>(edit items: [T], box_of: fn(T) -> Bounds) {
  for at in 0..items.size {
    edit run = items[at..end_of_run(at, items.size)]
    spread = box_around(run.map(item => box_of(item).middle()))
    if spread.east - spread.west > spread.north - spread.south {
      run.sort_by(item => box_of(item).middle().west)
    } else {
      run.sort_by(item => box_of(item).middle().south)
    }
  }
}

// The middle of a box, as a box with no area.
fn Bounds.middle(self) -> Bounds {
  (longitude, latitude) = ((@west + @east) / 2.0, (@south + @north) / 2.0)
  Bounds { west: longitude, south: latitude, east: longitude, north: latitude }
}
