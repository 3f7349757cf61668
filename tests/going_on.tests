// Walks that go on after a saved tile.

import io
import quadkey { Bounds, Coverage, Pyramid, Region, Tile, max_zoom }
import system { FakeDisk }
import ./helpers { Pick, collect }
import ./walk_models {
  ConsistentJob, Digits, Job, Outlines, StoredAnswers, asked_by_tiles, outcome_of_walk,
  read_coverage, stored_coverage,
}

// What's left after the tile with this key, as in "2 partial". A list has to have the same tiles.
fn rest(pyramid: Pyramid, key: Str, test: readonly fn(Bounds) -> Coverage) -> List<Text> {
  after = Tile.from_quadkey(key)
  found = collect(pyramid.walk(after), test)
  expect pyramid.tiles(test, after) == found.map(((tile, _)) => tile)
  found.map(((tile, coverage)) => "{tile.quadkey()} {coverage}")
}

// At zooms 0 to 2, the whole walk is the world, 1, 12, 2, 21, 3 and 30.
fn rest_of_triangle(pyramid: Pyramid, key: Str) -> List<Text> {
  triangle = Region.from_polygons([[[(-40.0, -40.0), (40.0, 40.0), (40.0, -40.0)]]])
  rest(pyramid, key, bounds => triangle.coverage(bounds))
}

fn partial(keys: Str) -> List<Text> { keys.words().map(key => "{key} partial") }

test "a walk goes on with the tile that follows the saved one" {
  expect rest_of_triangle(Pyramid { deepest: 2 }, "12") == partial("2 21 3 30")
  expect rest_of_triangle(Pyramid { deepest: 2 }, "2") == partial("21 3 30")
}

test "going on after the first tile gives the others, and after the last gives none" {
  expect rest_of_triangle(Pyramid { deepest: 2 }, "") == partial("1 12 2 21 3 30")
  expect rest_of_triangle(Pyramid { deepest: 2 }, "30").is_empty()
}

test "the saved tile may be too shallow or too deep to be listed" {
  expect rest_of_triangle(Pyramid { shallowest: 2, deepest: 2 }, "2") == partial("21 30")
  expect rest_of_triangle(Pyramid { deepest: 2 }, "213") == partial("3 30")
}

test "the saved tile may be one that the test calls empty, or below one" {
  expect rest_of_triangle(Pyramid { deepest: 2 }, each("0", "03", "031"))
    == partial("1 12 2 21 3 30")
}

test "the saved tile may be before, above, at or after the root" {
  pyramid = Pyramid { deepest: 2, root: Tile.from_quadkey("2") }
  expect rest_of_triangle(pyramid, "12") == partial("2 21")
  expect rest_of_triangle(pyramid, "") == partial("2 21")
  expect rest_of_triangle(pyramid, "2") == partial("21")
  expect rest_of_triangle(pyramid, "3").is_empty()
}

test "the tiles that are left are partial or full as usual" {
  paris = Bounds(2.22, 48.81, 2.47, 48.91)
  pyramid = Pyramid { shallowest: 10, deepest: 14 }
  expect pyramid.tiles(bounds => paris.coverage(bounds)).size == 137

  found = rest(pyramid, "1202200110111", bounds => paris.coverage(bounds))
  expect found.size == 72
  expect found[..5] == [
    "12022001101110 partial",
    "12022001101111 partial",
    "12022001101112 full",
    "12022001101113 full",
    "1202200110112 full",
  ]
}

test "going on is immediate, even with all but two tiles of the world done" {
  threes = "3".repeat(30)
  coverage = each(Coverage.partial, :full)
  expect rest(Pyramid { deepest: max_zoom }, "{threes}1", _ => coverage)
    == ["{threes}2 {coverage}", "{threes}3 {coverage}"]
  expect rest(Pyramid { deepest: max_zoom }, "{threes}3", _ => coverage).is_empty()
}

test "going on after any tile matches asking about each later tile alone" (
  job: ConsistentJob,
  saved: Digits,
) {
  later = job.by_asking_each().filter(((key, _)) => key > saved.key())
  expect job.by_walking(after: Tile.from_quadkey(saved.key())) == later
}

test "going on lists the rest, and only asks again on the way down to the saved tile" (
  job: Job,
  below: Digits,
  elsewhere: Pick,
) {
  inside = job.key_below(below)
  above = job.root.tile().quadkey().first_bytes(elsewhere.zoom)
  saved = each(inside.first_bytes(max_zoom), above, elsewhere.tile().quadkey()[..])
  var expected = job.by_recursion()
  expected.listed.retain(((key, _)) => key > saved)
  expected.asked.retain(key => key > saved or saved.starts_with(key))

  after = Tile.from_quadkey(saved)
  expect outcome_of_walk(job.pyramid(), job.answers(), after) == expected
  expect asked_by_tiles(job.pyramid(), job.answers(), after) == expected.asked
}

test "however often a job stops, its parts are one unbroken walk" (job: Job, part_sizes: List<u8>) {
  with Outlines = StoredAnswers { answers: job.answers() } {
    var saved: Tile? = none, done = List<(Text, Coverage)>()
    for size in part_sizes {
      var walk = job.pyramid().walk(after: saved)
      for _ in 0..size {
        (tile, coverage) = walk.next(stored_coverage) else break
        done.push((tile.quadkey(), coverage))
        saved = tile
      }
    }

    last_part = outcome_of_walk(job.pyramid(), job.answers(), saved).listed
    expect done + last_part == job.by_recursion().listed
  }
}

test "a test that fails on the way down to the saved tile loses and repeats nothing"
    with Fs = FakeDisk.new() {
  var walk = Pyramid { deepest: 2 }.walk(after: Tile.from_quadkey("32"))
  for (key, answer) in [("", "partial"), ("3", "full")] {
    expect walk.next(read_coverage) fails io.Error { reason: :missing, .. }
    Fs.files["tile{key}"] = copy answer.bytes
  }

  expect walk.next(read_coverage) == (Tile.from_quadkey("33"), :full)
  expect walk.next(read_coverage) is none
}
