// What a walk asks its test. These tests use a port, which the proofs about walks leave out.

import quadkey { Bounds, Coverage, Pyramid, Tile, max_zoom }
import ./helpers { Pick, key_of }

port Outlines {
  coverage(key: Str) readonly -> Coverage
}

// A tile that isn't listed is partial.
type StoredAnswers { answers: Map<Text, Coverage> }

StoredAnswers is Outlines {
  fn coverage(self, key: Str) -> Coverage { @answers.get(key) else :partial }
}

fn stored_coverage(bounds: Bounds) -> Coverage { Outlines.coverage(key_of(bounds)) }

data Outcome { asked: List<Text> = [], listed: List<(Text, Coverage)> = [] }

fn walk_all(pyramid: Pyramid, answers: Map<Text, Coverage>) -> Outcome {
  with Outlines = StoredAnswers { answers } {
    var outcome = Outcome {}, walk = pyramid.walk()
    while walk.next(stored_coverage) is some((tile, coverage)) {
      outcome.listed.push((tile.quadkey(), coverage))
    }

    outcome.asked = Outlines.coverage.calls.map(call => call.args.key)
    outcome
  }
}

fn asked_by_tiles(pyramid: Pyramid, answers: Map<Text, Coverage>) -> List<Text> {
  with Outlines = StoredAnswers { answers } {
    earlier = Outlines.coverage.calls.size  // The list has all the calls since the test began.
    _ = pyramid.tiles(stored_coverage)
    Outlines.coverage.calls[earlier..].map(call => call.args.key)
  }
}

// SPEC.md's walk, as a plain recursion on quadkeys.
fn Outcome.visit(
  edit self,
  pyramid: Pyramid,
  answers: Map<Text, Coverage>,
  key: Str,
  is_in_full: Bool,
) {
  if key.size > pyramid.deepest { return }
  if not is_in_full { @asked.push(key) }
  coverage: Coverage = if is_in_full { :full } else { answers.get(key) else :partial }
  if coverage == :empty { return }
  if key.size >= pyramid.shallowest { @listed.push((key, coverage)) }
  for digit in 0..4 { @visit(pyramid, answers, "{key}{digit}", coverage == :full) }
}

test "nothing below a full or an empty tile is asked about, at any zoom" {
  zoom = each(0..=max_zoom)
  key = "2130".repeat(8)[..zoom]
  pyramid = Pyramid { deepest: min(zoom + 2, max_zoom), root: Tile.from_quadkey(key) }
  outcome = walk_all(pyramid, Map.of_pairs([(copy key, each(Coverage.empty, :full))]))
  expect outcome.asked == [key]
}

type Depth = Int where 0 <= it <= 4

// An answer for the tile that's some digits below the root.
data Answer { depth: Depth, digits: u8, coverage: Coverage }

test "a walk asks and lists what a plain recursion does, even if the test contradicts itself" (
  root: Pick,
  depths: (Depth, Depth),
  given: List<Answer>,
) {
  key = root.tile().quadkey()
  answers = Map.of(
    given,
    answer => (
      "{key}{u64(answer.digits).to_radix(4, 4).last_bytes(answer.depth)}",
      answer.coverage,
    ),
  )
  pyramid = Pyramid {
    shallowest: min(root.zoom + min(depths.0, depths.1), max_zoom),
    deepest: min(root.zoom + max(depths.0, depths.1), max_zoom),
    root: root.tile(),
  }

  var expected = Outcome {}
  expected.visit(pyramid, answers, key, false)
  expect walk_all(pyramid, answers) == expected
  expect asked_by_tiles(pyramid, answers) == expected.asked
}
