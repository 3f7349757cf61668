// Why a clip answers as its whole polygon would, and so a cell as its whole region would.

part of quadkey

// The first `count` edges.
spec fn Ring.edges(self, count: Int) -> [Edge] {
  claim every edge in result { edge.is_proper() }

  if 0 < count < @points.size { @edges(count - 1) + [@edge(count - 1)] } else { [] }
}

// The edges of the first `count` rings.
spec fn Polygon.edges(self, count: Int) -> [Edge] {
  claim every edge in result { edge.is_proper() }

  if not (0 < count <= @rings.size) { return [] }
  @edges(count - 1) + @rings[count - 1].edges(@rings[count - 1].points.size - 1)
}

spec fn Polygon.outline(self) -> [Edge] { @edges(@rings.size) }

spec fn Edge.is_proper(self) -> Bool {
  is_in_range(@low) and is_in_range(@high) and is_shift(@shift) and @low.1 <= @high.1
}

spec fn passing(edges: [Edge], box: Bounds) -> [Edge] {
  edges.filter(edge => edge.meeting(box) == :passes_through)
}

spec fn crossings(edges: [Edge], box: Bounds) -> Int {
  edges.count(edge => edge.meeting(box) == :crosses_ray)
}

spec fn leads(edges: [Edge], box: Bounds, bounds: Bounds) -> Int {
  edges.count(edge => edge.leads_between_rays(box, bounds))
}

spec fn Clip.is_of(self, polygon: Polygon, box: Bounds) -> Bool {
  identical(@edges, passing(polygon.outline(), box))
    and @is_odd == (crossings(polygon.outline(), box) % 2 == 1)
}

// What `is_odd` comes to for the bounds, after the first `count` edges.
spec fn Clip.is_odd_for(self, box: Bounds, bounds: Bounds, count: Int) -> Bool {
  0 <= count <= @edges.size
    and @is_odd
      != ((crossings(@edges[..count], bounds) + leads(@edges[..count], box, bounds)) % 2 == 1)
}

spec fn Clip.scanned(self, box: Bounds, bounds: Bounds) -> Coverage {
  if passing(@edges, bounds).size > 0 { return :partial }
  if @is_odd_for(box, bounds, @edges.size) { :full } else { :empty }
}

// Each clip is a polygon's, and each polygon that isn't empty in the box has one.
spec fn are_clips(clips: [Clip], polygons: [Polygon], box: Bounds) -> Bool {
  (every clip in clips {
    any polygon in polygons { clip.is_of(polygon, box) }
  })
    and every polygon in polygons {
      polygon.scanned(box) == :empty or any clip in clips { clip.is_of(polygon, box) }
    }
}

proof fn edge_leads_alike(edge: Edge, box: Bounds, bounds: Bounds) {
  require edge.is_proper(), are_nested(box, bounds)

  spec ends = edge.whole()

  claim edge.leads_between_rays(box, bounds)
    == (is_between_rays(ends.low_x, ends.low_y, box.whole(), bounds.whole())
      != is_between_rays(ends.high_x, ends.high_y, box.whole(), bounds.whole()))

  order_is_kept(edge.low.1, box.south)
  order_is_kept(edge.low.1, bounds.south)
  order_is_kept(edge.high.1, box.south)
  order_is_kept(edge.high.1, bounds.south)
  shift_keeps_order(edge.low.0, edge.shift, box.east)
  shift_keeps_order(edge.high.0, edge.shift, box.east)
}

proof fn edge_outside_clip(edge: Edge, box: Bounds, bounds: Bounds) {
  require edge.is_proper(), are_nested(box, bounds), edge.meeting(box) != :passes_through
  claim edge.meeting(bounds) != :passes_through
  claim ((edge.meeting(box) == :crosses_ray) != (edge.meeting(bounds) == :crosses_ray))
    == edge.leads_between_rays(box, bounds)

  edge_meets_alike(edge, bounds)
  edge_leads_alike(edge, box, bounds)
  order_is_kept(edge.low.1, edge.high.1)
  boxes_nest(box, bounds)
  edge_between_rays(edge.whole(), box.whole(), bounds.whole())
}

proof fn edges_outside_clip(edges: [Edge], box: Bounds, bounds: Bounds) {
  require are_nested(box, bounds), every edge in edges { edge.is_proper() }
  decreases edges.size

  spec kept = passing(edges, box)

  claim identical(passing(kept, bounds), passing(edges, bounds))
  claim (crossings(edges, box) + crossings(kept, bounds) + leads(kept, box, bounds)) % 2
    == (crossings(edges, bounds) + leads(edges, box, bounds)) % 2

  if edges.last() is some(last) {
    edges_outside_clip(edges[..edges.size - 1], box, bounds)
    if last.meeting(box) != :passes_through { edge_outside_clip(last, box, bounds) }
  }
}

proof fn ring_leads(ring: Ring, box: Bounds, bounds: Bounds, count: Int) {
  require are_nested(box, bounds), 0 <= count < ring.points.size
  decreases count
  claim (leads(ring.edges(count), box, bounds) % 2 == 1)
    == (ring.is_between_rays(0, box, bounds) != ring.is_between_rays(count, box, bounds))

  if count > 0 {
    ring_leads(ring, box, bounds, count - 1)
    edge_leads_alike(ring.edge(count - 1), box, bounds)
  }
}

// A ring ends where it starts, so it leads out from between the rays as often as it leads in.
proof fn leads_pair_up(polygon: Polygon, box: Bounds, bounds: Bounds, count: Int) {
  require are_nested(box, bounds), 0 <= count <= polygon.rings.size
  decreases count
  claim leads(polygon.edges(count), box, bounds) % 2 == 0

  if count > 0 {
    leads_pair_up(polygon, box, bounds, count - 1)
    ring_leads(polygon.rings[count - 1], box, bounds, polygon.rings[count - 1].points.size - 1)
  }
}

proof fn ring_by_edges(ring: Ring, bounds: Bounds, count: Int) {
  require 0 <= count < ring.points.size
  decreases count
  claim (passing(ring.edges(count), bounds).size > 0)
    == any at in 0..count { ring.edge(at).meeting(bounds) == :passes_through }
  claim (crossings(ring.edges(count), bounds) % 2 == 1) == ring.crosses_odd(bounds, count)

  if count > 0 { ring_by_edges(ring, bounds, count - 1) }
}

proof fn rings_by_edges(polygon: Polygon, bounds: Bounds, count: Int) {
  require 0 <= count <= polygon.rings.size
  decreases count
  claim (passing(polygon.edges(count), bounds).size > 0)
    == any at in 0..count { polygon.rings[at].scanned(bounds) == :partial }
  claim if passing(polygon.edges(count), bounds).size == 0 {
    (crossings(polygon.edges(count), bounds) % 2 == 1) == polygon.is_in_odd(bounds, count)
  }

  if count > 0 {
    rings_by_edges(polygon, bounds, count - 1)
    ring_by_edges(polygon.rings[count - 1], bounds, polygon.rings[count - 1].points.size - 1)
  }
}

proof fn clip_answers_for_its_box(clip: Clip, polygon: Polygon, box: Bounds) {
  require clip.is_of(polygon, box)

  about clip.is_of(polygon, box)
  claim clip.is_empty() == (polygon.scanned(box) == :empty)
  claim clip.is_full() == (polygon.scanned(box) == :full)

  rings_by_edges(polygon, box, polygon.rings.size)
}

proof fn clip_answers_inside(clip: Clip, polygon: Polygon, box: Bounds, bounds: Bounds) {
  require clip.is_of(polygon, box), are_nested(box, bounds)

  about clip.is_of(polygon, box), are_nested(box, bounds)
  claim identical(passing(clip.edges, bounds), passing(polygon.outline(), bounds))
  claim clip.is_odd_for(box, bounds, clip.edges.size)
    == (crossings(polygon.outline(), bounds) % 2 == 1)
  claim clip.scanned(box, bounds) == polygon.scanned(bounds)

  edges_outside_clip(polygon.outline(), box, bounds)
  leads_pair_up(polygon, box, bounds, polygon.rings.size)
  rings_by_edges(polygon, bounds, polygon.rings.size)
}

spec fn Draft.is_of(self, polygons: [Polygon]) -> Bool {
  not @box.has_area() or (@box.is_proper() and are_clips(@clips, polygons, @box))
}

spec fn Cell.is_of(self, polygons: [Polygon]) -> Bool {
  if not @box.has_area() { return true }
  @box.is_proper() and match @contents {
    :empty => scan(polygons, @box) == :empty
    :full => scan(polygons, @box) == :full
    :quarters(_, _) => scan(polygons, @box) == :partial
    :clips(clips) => are_clips(clips, polygons, @box)
    :unlisted => true
  }
}
