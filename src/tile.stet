// A tile, its coordinates, and its parent and children.

part of quadkey

// At this zoom a tile is 2 cm wide at the equator, and its column and row still fit in an i32.
pub const max_zoom = 31

pub type Zoom = Int where 0 <= it <= max_zoom

// `path` has the quadkey's digits, two bits each, padded with zeros to max_zoom digits. That's also
// the tile's place among the tiles of max_zoom: it covers `span(zoom)` of them, starting at `path`.
pub type Tile { path: u64, pub readonly zoom: Zoom } where path < 1 << (2 * max_zoom)
  claim @path & (span(@zoom) - 1) == 0

// Comparing the path and then the zoom sorts tiles as their quadkeys would sort.
Tile is Ordered

Tile is Shown {
  fn text(self) -> Text { "{@zoom}/{@column()}/{@row()}" }
}

pub type BadCoordinates = zoom(Int) | column(Int) | row(Int)

BadCoordinates is Shown {
  fn text(self) -> Text {
    match self {
      :zoom(zoom) => "zoom {zoom} isn't from 0 to {max_zoom}"
      :column(column) => "column {column} is off the map at that zoom"
      :row(row) => "row {row} is off the map at that zoom"
    }
  }
}

// How many tiles of max_zoom there are in one tile of this zoom.
fn span(zoom: Zoom) -> u64 { u64(1) << (2 * (max_zoom - zoom)) }

pub fn Tile.world() -> Tile {
  claim result.zoom == 0

  Tile { path: 0, zoom: 0 }
}

// Columns don't wrap around the world, so -1 is refused, and so is 2^zoom.
pub fn Tile.new(zoom: Int, column: Int, row: Int) -> Tile fails BadCoordinates {
  claim succeeds == (0 <= zoom <= 31 and 0 <= column < 1 << zoom and 0 <= row < 1 << zoom)
  claim if succeeds {
    result.zoom == zoom and result.column() == column and result.row() == row
  }

  if zoom < 0 or zoom > max_zoom { fail :zoom(zoom) }
  if column < 0 or column >= 1 << zoom { fail :column(column) }
  if row < 0 or row >= 1 << zoom { fail :row(row) }
  tile_at(zoom, u32(column), u32(row))
}

fn tile_at(zoom: Zoom, column: u32, row: u32) -> Tile {
  proved require column < 1 << zoom and row < 1 << zoom
  claim result.zoom == zoom and result.column() == column and result.row() == row

  Tile { path: interleave(column, row) <<% (2 * (max_zoom - zoom)), zoom }
}

pub fn Tile.column(self) -> Int {
  claim 0 <= result < 1 << @zoom

  even_bits(@path) >> (max_zoom - @zoom)
}

pub fn Tile.row(self) -> Int {
  claim 0 <= result < 1 << @zoom

  even_bits(@path >> 1) >> (max_zoom - @zoom)
}

// The world has no parent.
pub fn Tile.parent(self) -> Tile? {
  claim (result is none) == (@zoom == 0)
  claim if result is some(parent) {
    parent.zoom == @zoom - 1 and parent.column() == @column() / 2 and parent.row() == @row() / 2
  }

  if @zoom == 0 { none } else { @ancestor(@zoom - 1) }
}

// Returns the northwest, northeast, southwest and southeast quarters, which is quadkey order. A
// tile of max_zoom has none.
pub fn Tile.children(self) -> [Tile; 4]? {
  claim (result is none) == (@zoom == max_zoom)
  claim if result is some(children) {
    every i in 0..4 {
      children[i].zoom == @zoom + 1
        and children[i].column() == 2 * @column() + i % 2
        and children[i].row() == 2 * @row() + i / 2
    }
  }

  if @zoom == max_zoom { return none }
  [@child(0), @child(1), @child(2), @child(3)]
}

// Whether the other tile is this one, or is below it at any depth.
pub fn Tile.contains(self, other: Tile) -> Bool {
  claim result
    == (other.zoom >= @zoom
      and other.column() >> (other.zoom - @zoom) == @column()
      and other.row() >> (other.zoom - @zoom) == @row()) by bits

  other.zoom >= @zoom and other.ancestor(@zoom) == self
}

type Digit = Int where 0 <= it <= 3

fn Tile.child(self, digit: Digit) -> Tile {
  require @zoom < max_zoom
  claim result.zoom == @zoom + 1
  claim result.column() == 2 * @column() + (digit & 1) by bits
  claim result.row() == 2 * @row() + (digit >> 1) by bits
  claim result.digit(@zoom) == digit by bits
  claim every at in 0..max_zoom { at == @zoom or result.digit(at) == @digit(at) } by bits

  Tile { path: @path | (u64(digit) << (2 * (max_zoom - @zoom - 1))), zoom: @zoom + 1 }
}

fn Tile.ancestor(self, zoom: Zoom) -> Tile {
  require zoom <= @zoom

  Tile { path: @path & ~(span(zoom) - 1), zoom }
}
