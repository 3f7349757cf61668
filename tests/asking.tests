// What a walk asks its test. These tests use a port, which the proofs about walks leave out.

import quadkey { Coverage, Pyramid, Tile, max_zoom }
import ./walk_models {
  Job, Outlines, StoredAnswers, asked_by_tiles, outcome_of_walk, stored_coverage,
}

test "nothing below a full or an empty tile is asked about, at any zoom" {
  zoom = each(0..=max_zoom)
  key = "2130".repeat(8)[..zoom]
  pyramid = Pyramid { deepest: min(zoom + 2, max_zoom), root: Tile.from_quadkey(key) }
  outcome = outcome_of_walk(pyramid, Map.of_pairs([(copy key, each(Coverage.empty, :full))]))
  expect outcome.asked == [key]
}

test "a walk asks and lists what a plain recursion does, even if the test contradicts itself" (
  job: Job,
) {
  expected = job.by_recursion()
  expect outcome_of_walk(job.pyramid(), job.answers()) == expected
  expect asked_by_tiles(job.pyramid(), job.answers()) == expected.asked
}

test "the test is asked once about the root and each partial tile's children, and no more" {
  answers = Map.of(["0", "1", "2", "30", "31", "32", "33"], key => {
    (copy key, if key == "1" or key == "32" { Coverage.full } else { :empty })
  })

  with Outlines = StoredAnswers { answers } {
    expect Pyramid { shallowest: 6, deepest: 6 }.tiles(stored_coverage).size == 1024 + 256
    expect Outlines.coverage.calls.map(call => call.args.key)
      == ["", "0", "1", "2", "3", "30", "31", "32", "33"]
  }
}
