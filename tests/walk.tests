import io
import quadkey { Pyramid, Tile, max_zoom }
import sim
import system { FakeDisk }
import tasks
import ./helpers { Pick, key_of }
import ./walk_models { ConsistentJob, coverage_by_keys, read_coverage }

fn keys(tiles: [Tile]) -> List<Text> { tiles.map(tile => tile.quadkey()) }

test "tiles are listed in quadkey order, with each parent before its children" {
  tiles = Pyramid { deepest: 3 }.tiles(bounds => coverage_by_keys(["30", "031"], key_of(bounds)))
  expect keys(tiles) == ["", "0", "03", "031", "3", "30", "300", "301", "302", "303"]
}

test "the smallest walks" {
  expect Pyramid { deepest: max_zoom }.tiles(_ => :empty).is_empty()
  expect Pyramid { deepest: 0 }.tiles(_ => :partial) == [Tile.world()]
  expect Pyramid { deepest: 1, root: Tile(2, 0, 0) }.tiles(_ => :full).is_empty()
}

test "a pyramid has the tiles that are in its root and at its zooms" {
  pyramid = Pyramid { shallowest: 3, deepest: 4, root: Tile.from_quadkey("12") }
  for key in ["120", "1203"] { expect pyramid.has(Tile.from_quadkey(key)) }
  for key in ["", "1", "12", "12030", "130"] { expect not pyramid.has(Tile.from_quadkey(key)) }
}

test "a copy of a walk goes on by itself" {
  var walk = Pyramid { deepest: 1 }.walk()
  for key in ["", "0"] {
    expect walk.next(_ => :full) == (Tile.from_quadkey(key), :full)
  }

  var other = copy walk
  for key in ["1", "2", "3"] {
    expect walk.next(_ => :full) == (Tile.from_quadkey(key), :full)
  }

  expect walk.next(_ => :full) is none
  for key in ["1", "2", "3"] {
    expect other.next(_ => :full) == (Tile.from_quadkey(key), :full)
  }

  expect other.next(_ => :full) is none
}

test "a pyramid with impossible zooms is the caller's bug, and panics" {
  sim.allow_panics(1)
  (shallowest, deepest) = each((3, 2), (-1, 2), (0, 32))
  expect tasks.isolated(() => Pyramid { shallowest, deepest }) fails tasks.StopReport { .. }
}

test "a walk reaches the last tile of the deepest zoom, and then stays finished" {
  root = Tile.from_quadkey("3".repeat(30))
  var walk = Pyramid { shallowest: max_zoom, deepest: max_zoom, root }.walk()
  for digit in 0..4 {
    expect walk.next(_ => :full) == (Tile.from_quadkey("{root.quadkey()}{digit}"), :full)
  }

  expect walk.next(_ => :full) is none and walk.next(_ => :full) is none
}

test "a box that's one tile gives that tile's ancestors and children, and no neighbor" (
  pick: Pick,
) {
  tile = pick.tile()
  key = tile.quadkey()
  var expected = List<Tile>()
  for size in 0..=key.size { expected.push(Tile.from_quadkey(key[..size])) }
  if tile.children() is some(children) { expected.extend(children) }

  pyramid = Pyramid { deepest: min(tile.zoom + 1, max_zoom) }
  expect pyramid.tiles(bounds => tile.bounds().coverage(bounds)) == expected
}

test "a walk matches asking about each tile alone" (job: ConsistentJob) {
  expect job.by_walking() == job.by_asking_each()
}

test "if the test contradicts itself, its answer for the ancestor stands" {
  tiles = Pyramid { deepest: 2 }.tiles(bounds => match key_of(bounds) {
    "" => :partial
    "0" | "10" => :full
    else => :empty
  })

  expect keys(tiles) == ["", "0", "00", "01", "02", "03"]
}

test "a test may read files, and a walk goes on from where one failed" with Fs = FakeDisk.new() {
  for (key, answer) in [("", "partial"), ("0", "empty"), ("2", "full"), ("3", "empty")] {
    Fs.files["tile{key}"] = copy answer.bytes
  }

  pyramid = Pyramid { shallowest: 1, deepest: 1 }
  expect pyramid.tiles(read_coverage) fails io.Error { reason: :missing, .. }

  var walk = pyramid.walk()
  expect walk.next(read_coverage) fails io.Error { reason: :missing, .. }
  Fs.files["tile1"] = copy "partial".bytes
  expect walk.next(read_coverage) == (Tile(1, 1, 0), :partial)
  expect walk.next(read_coverage) == (Tile(1, 0, 1), :full)
  expect walk.next(read_coverage) is none
}
