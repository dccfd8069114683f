import random
import ./toy { frame }
import ./windows { Times, Window }

fn entry(id: Str, ends: [(Int, Int)]) -> Entry {
  times = Times.of_all(ends.map(((first, last)) => Window { first, last }))
  Entry { frame: frame(id, 0), times, concern: none }
}

test "there's a gap only where two frames are surely more than a step apart" {
  ordered = [
    entry("z0", []),
    entry("a0", [(0, 2)]),
    entry("a1", [(12, 14)]),
    entry("b0", [(25, 26)]),
  ]
  expect in_timeline(ordered, 10) == [Gap { after: "a1", before: "b0", from: 14, to: 25 }]
  expect in_timeline([], 10).is_empty()
}

// The counter ticks once a minute, so a1, which is really at 15, sorts after the known a2.
test "there's no gap where a frame of the timeline may be" {
  ordered = [
    entry("a0", [(5, 5)]),
    entry("a2", [(25, 25)]),
    entry("a1", [(0, 59)]),
    entry("b0", [(130, 130)]),
    entry("b1", [(120, 179)]),
  ]
  expect in_timeline(ordered, 10) == [Gap { after: "a1", before: "b1", from: 59, to: 120 }]
}

test "an ambiguous frame doesn't close a gap, but each gap that it may be in says so" {
  ordered = [
    entry("a0", [(0, 0)]),
    entry("x0", [(5, 6), (8, 9), (45, 46)]),
    entry("y0", [(7, 7), (20, 20)]),
    entry("b0", [(20, 20)]),
    entry("c0", [(40, 40)]),
    entry("d0", [(60, 60)]),
  ]
  expect in_timeline(ordered, 10).map(gap => gap.ambiguous_frames) == [2, 0, 1]
}

test "positions are missing only within a recording" {
  frames = ["a7", "b9", "a3", "a4", "a4"].map(id => frame(id, 0))
  expect in_recordings(frames)
    == [Missing { recording: "a", first_position: 5, last_position: 6, after: "a4", before: "a7" }]
}

test "the gaps are just the long stretches between frames in which no frame may be" (seed: u64) {
  var rng = random.new(seed)
  ends = List.filled_by(rng.below(8), _ => {
    first = rng.below(60)
    (first, first + rng.below(if rng.chance(0.3) { 30 } else { 3 }))
  })

  var expected = List<(Int, Int)>(), latest: Int? = none
  for time in 0..90 {
    if not ends.any(((first, last)) => first <= time <= last) { continue }
    if latest is some(from) and time - from > 4 { expected.push((from, time)) }
    latest = time
  }

  var ordered = ends.map(each => entry("a0", [each]))
  ordered.sort_by(each => each.sort_key())
  expect in_timeline(ordered, 4).map(gap => (gap.from, gap.to)) == expected
}
