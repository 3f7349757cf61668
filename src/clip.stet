// What a polygon is like inside one box, which is all that it takes to answer for bounds in there.

part of quadkey

// `edges` are the polygon's that pass through the box. `is_odd` says whether an odd number of the
// others cross the box's ray.
type Clip { edges: List<Edge>, is_odd: Bool }

fn Polygon.clip(self, box: Bounds) -> Clip {
  claim result.is_of(self, box)

  var edges = List<Edge>(), is_odd = false
  for done, ring in @rings {
    invariant identical(edges, passing(@edges(done), box))
    invariant is_odd == (crossings(@edges(done), box) % 2 == 1)

    for at in 0..ring.points.size - 1 {
      invariant identical(edges, passing(@edges(done), box) + passing(ring.edges(at), box))
      invariant is_odd == ((crossings(@edges(done), box) + crossings(ring.edges(at), box)) % 2 == 1)

      match ring.edge(at).meeting(box) {
        :passes_through => edges.push(ring.edge(at))
        :crosses_ray => is_odd = not is_odd
        :misses => {}
      }
    }
  }

  Clip { edges, is_odd }
}

// The polygon's clip for some bounds inside the box.
fn Clip.narrowed(self, box: Bounds, bounds: Bounds) -> Clip {
  claim identical(result.edges, passing(@edges, bounds))
  claim result.is_odd == @is_odd_for(box, bounds, @edges.size)

  var edges = List<Edge>(), is_odd = @is_odd
  for edge in @edges {
    meeting = edge.meeting(bounds)
    if meeting == :passes_through { edges.push(edge) }
    if (meeting == :crosses_ray) != edge.leads_between_rays(box, bounds) { is_odd = not is_odd }
  }

  Clip { edges, is_odd }
}

// The polygon's answer for some bounds inside the box.
fn Clip.coverage(self, box: Bounds, bounds: Bounds) -> Coverage {
  claim result == @scanned(box, bounds)

  var is_odd = @is_odd
  for at, edge in @edges {
    invariant passing(@edges[..at], bounds).size == 0
    invariant is_odd == @is_odd_for(box, bounds, at)

    meeting = edge.meeting(bounds)
    if meeting == :passes_through { return :partial }
    if (meeting == :crosses_ray) != edge.leads_between_rays(box, bounds) { is_odd = not is_odd }
  }

  if is_odd { :full } else { :empty }
}

// Whether just one end is east of the box, and between its ray and that of the bounds. The outline
// goes on from there by edges that a clip doesn't have, and they cross one ray more than the other.
inline fn Edge.leads_between_rays(self, box: Bounds, bounds: Bounds) -> Bool {
  (box.south < @low.1 <= bounds.south and box.east <= shifted(@low.0, @shift))
    != (box.south < @high.1 <= bounds.south and box.east <= shifted(@high.0, @shift))
}

fn Clip.is_empty(self) -> Bool { @edges.is_empty() and not @is_odd }
fn Clip.is_full(self) -> Bool { @edges.is_empty() and @is_odd }

// The answer of a region that has these clips in the box.
fn coverage_of_clips(clips: [Clip], box: Bounds, bounds: Bounds) -> Coverage {
  claim (result == :full) == any clip in clips { clip.scanned(box, bounds) == :full }
  claim (result == :empty) == every clip in clips { clip.scanned(box, bounds) == :empty }

  var coverage = Coverage.empty
  for clip in clips {
    match clip.coverage(box, bounds) {
      :full => return :full
      :partial => coverage = :partial
      :empty => {}
    }
  }

  coverage
}

fn narrowed_clips(
  clips: [Clip],
  box: Bounds,
  bounds: Bounds,
  polygons: ProofOnly<[Polygon]>,
) -> List<Clip> {
  spec is_given_clips = are_clips(clips, polygons, box) and are_nested(box, bounds)
  claim if is_given_clips { are_clips(result, polygons, bounds) }

  proof if is_given_clips { polygons_are_settled(polygons, box, bounds) }
  var kept = List<Clip>()
  for at, clip in clips {
    invariant if is_given_clips {
      every done in kept {
        any polygon in polygons { done.is_of(polygon, bounds) }
      }
    }

    invariant if is_given_clips {
      every polygon in polygons {
        if any wide in clips[..at] { wide.is_of(polygon, box) } {
          polygon.scanned(bounds) == :empty or any done in kept { done.is_of(polygon, bounds) }
        }
      }
    }

    narrowed = clip.narrowed(box, bounds)
    prove if is_given_clips {
      every polygon in polygons {
        if clip.is_of(polygon, box) { narrowed.is_of(polygon, bounds) }
      }
    }

    if not narrowed.is_empty() { kept.push(narrowed) }
  }

  kept
}
