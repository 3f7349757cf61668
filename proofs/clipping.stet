// Why a clip answers as its whole polygon would, and so a cell as its whole region would.

part of quadkey

spec fn Clip.is_of(self, polygon: Polygon, box: Bounds) -> Bool {
  identical(@edges, passing(polygon.outline(), box))
    and @is_odd == (crossings(polygon.outline(), box) % 2 == 1)
}

// What `is_odd` comes to for the bounds, after the first `count` edges.
spec fn Clip.is_odd_for(self, box: Bounds, bounds: Bounds, count: Int) -> Bool {
  0 <= count <= @edges.size
    and @is_odd
      != ((crossings(@edges[..count], bounds) + leads(@edges[..count], box, bounds)) % 2 == 1)
}

spec fn Clip.scanned(self, box: Bounds, bounds: Bounds) -> Coverage {
  if passing(@edges, bounds).size > 0 { return :partial }
  if @is_odd_for(box, bounds, @edges.size) { :full } else { :empty }
}

// Each clip is a polygon's, and each polygon that isn't empty in the box has one.
spec fn are_clips(clips: [Clip], polygons: [Polygon], box: Bounds) -> Bool {
  (every clip in clips {
    any polygon in polygons { clip.is_of(polygon, box) }
  })
    and every polygon in polygons {
      polygon.scanned(box) == :empty or any clip in clips { clip.is_of(polygon, box) }
    }
}

proof fn clip_answers_for_its_box(clip: Clip, polygon: Polygon, box: Bounds) {
  require clip.is_of(polygon, box)

  about clip.is_of(polygon, box)
  claim clip.is_empty() == (polygon.scanned(box) == :empty)
  claim clip.is_full() == (polygon.scanned(box) == :full)

  rings_by_edges(polygon, box, polygon.rings.size)
}

proof fn clip_answers_inside(clip: Clip, polygon: Polygon, box: Bounds, bounds: Bounds) {
  require clip.is_of(polygon, box), are_nested(box, bounds)

  about clip.is_of(polygon, box), are_nested(box, bounds)
  claim identical(passing(clip.edges, bounds), passing(polygon.outline(), bounds))
  claim clip.is_odd_for(box, bounds, clip.edges.size)
    == (crossings(polygon.outline(), bounds) % 2 == 1)
  claim clip.scanned(box, bounds) == polygon.scanned(bounds)

  edges_outside_box(polygon.outline(), box, bounds)
  leads_pair_up(polygon, box, bounds, polygon.rings.size)
  rings_by_edges(polygon, bounds, polygon.rings.size)
}

spec fn Draft.is_of(self, polygons: [Polygon]) -> Bool {
  not @box.has_area() or (@box.is_proper() and are_clips(@clips, polygons, @box))
}

spec fn Cell.is_of(self, polygons: [Polygon]) -> Bool {
  if not @box.has_area() { return true }
  @box.is_proper() and match @contents {
    :empty => scanned_together(polygons, @box) == :empty
    :full => scanned_together(polygons, @box) == :full
    :quarters(_, _) => scanned_together(polygons, @box) == :partial
    :clips(clips) => are_clips(clips, polygons, @box)
    :unlisted => true
  }
}
