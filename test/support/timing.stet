// Makes a region and counts its tiles, within the time that NOTES.md allows.

import quadkey { Pyramid, Region }
import unix { Process }
import ./shapes { grouped, islands }

// It's for making one region and walking it.
pub type TimeLimit { time: Duration }

pub data TooSlow { name: Text, tiles: Int, limit: Duration }
pub data WrongCounts { name: Text, counts: List<Int>, expected: List<Int> }

// Ten seconds, on a machine where the islands take 1.5 as a polygon each, or on a faster one.
pub fn TimeLimit.for_this_machine() -> TimeLimit {
  start = cpu_time()
  pyramid = Pyramid { shallowest: 12, deepest: 16 }
  generous = TimeLimit { time: 60s }
  _ = generous.count_tiles("plain islands", pyramid, () => {
    Region.from_polygons(grouped(islands(), 1))
  })

  TimeLimit { time: max(10s, (cpu_time() - start) * 100 / 15) }
}

// Makes the region, and counts its tiles at each of the pyramid's zooms. It fails as soon as the
// time is up.
pub fn TimeLimit.count_tiles<E>(
  self,
  name: Str,
  pyramid: Pyramid,
  make: fn() -> Region fails E,
) -> List<Int> {
  start = cpu_time()
  counts = count_tiles_while(make(), pyramid, () => cpu_time() - start <= @time)
  time = cpu_time() - start
  if time > @time { fail TooSlow { name, tiles: counts.sum(), limit: @time } }
  Console.print("{name}: {counts.sum().with_commas()} tiles in {time}")
  counts
}

pub fn TimeLimit.check_counts<E>(
  self,
  name: Str,
  pyramid: Pyramid,
  expected: [Int],
  make: fn() -> Region fails E,
) {
  counts = @count_tiles(name, pyramid, make)
  if counts != expected { fail WrongCounts { name, counts, expected } }
}

// Counts the tiles at each of the pyramid's zooms, and asks after each thousand whether to go on.
pub fn count_tiles_while(region: Region, pyramid: Pyramid, goes_on: fn() -> Bool) -> List<Int> {
  var counts = List.filled(pyramid.deepest + 1 - pyramid.shallowest, 0), walk = pyramid.walk()
  while walk.next(bounds => region.coverage(bounds)) is some((tile, _)) {
    counts[tile.zoom - pyramid.shallowest] += 1
    if counts.sum() % 1000 == 0 and not goes_on() { break }
  }

  counts
}

// This leaves out the time that other scripts take from this one.
fn cpu_time() -> Duration { Duration.from_ms(Process.read_clock(:thread) / 1_000_000) }
