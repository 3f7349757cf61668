// Two slow models of a walk, which work on quadkeys as text, and the coverage tests that go with
// them.

import io
import quadkey { Bounds, Coverage, Pyramid, Tile, max_zoom }
import ./helpers { Pick, collect_keys, key_of }

pub type Depth = Int where 0 <= it <= 4

// A few digits of a quadkey. There are few enough that two which are drawn often nest.
pub data Digits { depth: Depth, number: u8 }

pub fn Digits.key(self) -> Text { u64(@number).to_radix(4, 4).last_bytes(@depth) }

// The test of a region that's made of whole tiles, which are named by their quadkeys.
pub fn coverage_by_keys(region: [Text], key: Str) -> Coverage {
  if region.any(part => key.starts_with(part)) { return :full }
  if region.any(part => part.starts_with(key)) { :partial } else { :empty }
}

// A test that reads each tile's answer from a file, and fails if that's missing.
pub fn read_coverage(bounds: Bounds) -> Coverage {
  Coverage.from_name(io.read_text("tile{key_of(bounds)}")) else panic("the file names no coverage")
}

// A shallow pyramid, and a region of whole tiles, whose test never contradicts itself.
pub data ConsistentJob { parts: List<Digits>, root: Digits, zooms: (Depth, Depth) }

fn ConsistentJob.pyramid(self) -> Pyramid {
  Pyramid {
    shallowest: min(@zooms.0, @zooms.1),
    deepest: max(@zooms.0, @zooms.1),
    root: Tile.from_quadkey(@root.key()),
  }
}

pub fn ConsistentJob.by_walking(self, after: Tile? = none) -> List<(Text, Coverage)> {
  region = @parts.map(part => part.key())
  collect_keys(@pyramid().walk(after), bounds => coverage_by_keys(region, key_of(bounds)))
}

// The first model asks about each tile alone.
pub fn ConsistentJob.by_asking_each(self) -> List<(Text, Coverage)> {
  region = @parts.map(part => part.key())
  var accepted = List<(Text, Coverage)>()
  for depth in min(@zooms.0, @zooms.1)..=max(@zooms.0, @zooms.1) {
    for number in 0..1 << (2 * depth) {
      key = Digits { depth, number: u8(number) }.key()
      coverage = coverage_by_keys(region, key)
      if key.starts_with(@root.key()) and coverage != :empty { accepted.push((key, coverage)) }
    }
  }

  accepted.sorted_by(((key, _)) => key[..])
}

// A port keeps a list of its calls, which shows what a walk asked.
pub port Outlines {
  coverage(key: Str) readonly -> Coverage
}

// A tile that isn't listed is partial.
pub data StoredAnswers { answers: Map<Text, Coverage> }

pub StoredAnswers is Outlines {
  fn coverage(self, key: Str) -> Coverage { @answers.get(key) else :partial }
}

pub fn stored_coverage(bounds: Bounds) -> Coverage { Outlines.coverage(key_of(bounds)) }

pub data Outcome { asked: List<Text> = [], listed: List<(Text, Coverage)> = [] }

pub fn outcome_of_walk(
  pyramid: Pyramid,
  answers: Map<Text, Coverage>,
  after: Tile? = none,
) -> Outcome {
  with Outlines = StoredAnswers { answers } {
    listed = collect_keys(pyramid.walk(after), stored_coverage)
    Outcome { asked: Outlines.coverage.calls.map(call => call.args.key), listed }
  }
}

pub fn asked_by_tiles(
  pyramid: Pyramid,
  answers: Map<Text, Coverage>,
  after: Tile? = none,
) -> List<Text> {
  with Outlines = StoredAnswers { answers } {
    earlier = Outlines.coverage.calls.size  // The list has all the calls since the test began.
    _ = pyramid.tiles(stored_coverage, after)
    Outlines.coverage.calls[earlier..].map(call => call.args.key)
  }
}

// A pyramid at any zoom, and a test that may contradict itself. Its answers are given for tiles
// that are a few digits below the root.
pub data Job { root: Pick, depths: (Depth, Depth), given: List<(Digits, Coverage)> }

pub fn Job.key_below(self, digits: Digits) -> Text { @root.tile().quadkey() + digits.key() }

pub fn Job.answers(self) -> Map<Text, Coverage> {
  Map.of(@given, ((digits, coverage)) => (@key_below(digits), coverage))
}

pub fn Job.pyramid(self) -> Pyramid {
  Pyramid {
    shallowest: min(@root.zoom + min(@depths.0, @depths.1), max_zoom),
    deepest: min(@root.zoom + max(@depths.0, @depths.1), max_zoom),
    root: @root.tile(),
  }
}

// The second model is SPEC.md's walk, as a plain recursion.
pub fn Job.by_recursion(self) -> Outcome {
  var outcome = Outcome {}
  outcome.visit(@pyramid(), @answers(), @root.tile().quadkey(), false)
  outcome
}

fn Outcome.visit(
  edit self,
  pyramid: Pyramid,
  answers: Map<Text, Coverage>,
  key: Str,
  is_in_full: Bool,
) {
  if key.size > pyramid.deepest { return }
  if not is_in_full { @asked.push(key) }
  coverage: Coverage = if is_in_full { :full } else { answers.get(key) else :partial }
  if coverage == :empty { return }
  if key.size >= pyramid.shallowest { @listed.push((key, coverage)) }
  for digit in 0..4 { @visit(pyramid, answers, "{key}{digit}", coverage == :full) }
}
