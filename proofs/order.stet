// Why comparing two tiles' paths is the same as comparing their quadkeys.

part of quadkey

// Goes along the digits that the two keys share. The first that differs decides both orders, and if
// a key ends first, its tile is the other's ancestor.
internal proof fn keys_sort_alike_from(a: Tile, b: Tile, at: Int) {
  require 0 <= at <= min(a.zoom, b.zoom)
  require a.ancestor(at) == b.ancestor(at), a.quadkey()[..at] == b.quadkey()[..at]
  decreases max_zoom - at
  claim (a < b) == (a.quadkey() < b.quadkey())

  less_past(a.quadkey().bytes, b.quadkey().bytes, at)
  if at == min(a.zoom, b.zoom) {
    // One key has ended, and the shorter comes first.
    prove (a < b) == (a.zoom < b.zoom) by bits
  } else if a.digit(at) != b.digit(at) {
    prove (a < b) == (a.digit(at) < b.digit(at)) by bits
  } else {
    prove a.ancestor(at + 1) == b.ancestor(at + 1) by bits
    keys_sort_alike_from(a, b, at + 1)
  }
}
