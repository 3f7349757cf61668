// What a walk asks its test. These tests use a port, which the proofs about walks leave out.

import quadkey { Bounds, Coverage, Pyramid, Tile, max_zoom }
import ./helpers { Pick, collect_keys, key_of }

port Outlines {
  coverage(key: Str) readonly -> Coverage
}

// A tile that isn't listed is partial.
type StoredAnswers { answers: Map<Text, Coverage> }

StoredAnswers is Outlines {
  fn coverage(self, key: Str) -> Coverage { @answers.get(key) else :partial }
}

fn stored_coverage(bounds: Bounds) -> Coverage { Outlines.coverage(key_of(bounds)) }

data Outcome { asked: List<Text> = [], listed: List<(Text, Coverage)> = [] }

fn walk_all(pyramid: Pyramid, answers: Map<Text, Coverage>, after: Tile? = none) -> Outcome {
  with Outlines = StoredAnswers { answers } {
    listed = collect_keys(pyramid.walk(after), stored_coverage)
    Outcome { asked: Outlines.coverage.calls.map(call => call.args.key), listed }
  }
}

fn asked_by_tiles(
  pyramid: Pyramid,
  answers: Map<Text, Coverage>,
  after: Tile? = none,
) -> List<Text> {
  with Outlines = StoredAnswers { answers } {
    earlier = Outlines.coverage.calls.size  // The list has all the calls since the test began.
    _ = pyramid.tiles(stored_coverage, after)
    Outlines.coverage.calls[earlier..].map(call => call.args.key)
  }
}

// SPEC.md's walk, as a plain recursion on quadkeys.
fn Outcome.visit(
  edit self,
  pyramid: Pyramid,
  answers: Map<Text, Coverage>,
  key: Str,
  is_in_full: Bool,
) {
  if key.size > pyramid.deepest { return }
  if not is_in_full { @asked.push(key) }
  coverage: Coverage = if is_in_full { :full } else { answers.get(key) else :partial }
  if coverage == :empty { return }
  if key.size >= pyramid.shallowest { @listed.push((key, coverage)) }
  for digit in 0..4 { @visit(pyramid, answers, "{key}{digit}", coverage == :full) }
}

test "nothing below a full or an empty tile is asked about, at any zoom" {
  zoom = each(0..=max_zoom)
  key = "2130".repeat(8)[..zoom]
  pyramid = Pyramid { deepest: min(zoom + 2, max_zoom), root: Tile.from_quadkey(key) }
  outcome = walk_all(pyramid, Map.of_pairs([(copy key, each(Coverage.empty, :full))]))
  expect outcome.asked == [key]
}

type Depth = Int where 0 <= it <= 4

// An answer for the tile that's some digits below the root.
data Answer { depth: Depth, digits: u8, coverage: Coverage }

// A pyramid at any zoom, and a test that may contradict itself.
data Job { root: Pick, depths: (Depth, Depth), given: List<Answer> }

fn Job.key_below(self, depth: Depth, digits: u8) -> Text {
  "{@root.tile().quadkey()}{u64(digits).to_radix(4, 4).last_bytes(depth)}"
}

fn Job.answers(self) -> Map<Text, Coverage> {
  Map.of(@given, answer => (@key_below(answer.depth, answer.digits), answer.coverage))
}

fn Job.pyramid(self) -> Pyramid {
  Pyramid {
    shallowest: min(@root.zoom + min(@depths.0, @depths.1), max_zoom),
    deepest: min(@root.zoom + max(@depths.0, @depths.1), max_zoom),
    root: @root.tile(),
  }
}

fn Job.by_recursion(self) -> Outcome {
  var outcome = Outcome {}
  outcome.visit(@pyramid(), @answers(), @root.tile().quadkey(), false)
  outcome
}

test "a walk asks and lists what a plain recursion does, even if the test contradicts itself" (
  job: Job,
) {
  expected = job.by_recursion()
  expect walk_all(job.pyramid(), job.answers()) == expected
  expect asked_by_tiles(job.pyramid(), job.answers()) == expected.asked
}

test "going on lists the rest, and only asks again on the way down to the saved tile" (
  job: Job,
  below: (Depth, u8),
  elsewhere: Pick,
) {
  inside = job.key_below(below.0, below.1)
  above = job.root.tile().quadkey().first_bytes(elsewhere.zoom)
  saved = each(inside.first_bytes(max_zoom), above, elsewhere.tile().quadkey()[..])
  var expected = job.by_recursion()
  expected.listed.retain(((key, _)) => key > saved)
  expected.asked.retain(key => key > saved or saved.starts_with(key))

  after = Tile.from_quadkey(saved)
  expect walk_all(job.pyramid(), job.answers(), after) == expected
  expect asked_by_tiles(job.pyramid(), job.answers(), after) == expected.asked
}

test "however often a job stops, its parts are one unbroken walk" (job: Job, part_sizes: List<u8>) {
  with Outlines = StoredAnswers { answers: job.answers() } {
    var saved: Tile? = none, done = List<(Text, Coverage)>()
    for size in part_sizes {
      var walk = job.pyramid().walk(after: saved)
      for _ in 0..size {
        (tile, coverage) = walk.next(stored_coverage) else break
        done.push((tile.quadkey(), coverage))
        saved = tile
      }
    }

    last_part = walk_all(job.pyramid(), job.answers(), saved).listed
    expect done + last_part == job.by_recursion().listed
  }
}
