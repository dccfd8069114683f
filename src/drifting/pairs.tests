import random
import ../calibration
import ../counters { Counter, Ticks }
import ../input { BadInput, Frame }
import ../sightings { known_sightings }
import ../toy { Zeroed, known, second }

fn check(take frames: List<Frame>) { calibration.check_known_frames(toy.drifting(9000, frames)) }

test "known frames are refused only if neither drift nor a reset explains them" {
  check([known("a0", 10), known("a1", 14, Zeroed { nine: 12 })])
  check([known("a0", 10), known("b0", 10)])

  expect check([known("a0", 10), known("a1", 14, Zeroed { nine: 6 })]) fails BadInput {
    message: "known frames a0 and a1 disagree about nine, and no reset explains it",
  }

  expect check([known("a0", 10), known("a1", 14, Zeroed { eleven: 13, nine: 6 })]) fails BadInput {
    message: "known frames a0 and a1 disagree about nine, and no reset explains it",
  }

  expect check([known("a0", 10), known("a1", 10, Zeroed { nine: 10 })]) fails BadInput { .. }
}

// One counter, whose readings wander off a tick at a time, at known frames that are close together.
fn creeping(seed: Size) -> Playback {
  var rng = random.new(seed), frames = List<Frame>(), time = 0, error = 0
  counter = Counter { name: "c", size: 256, jitter: rng.below(3), microsecond: 1, tick: second }
  for at in 0..20 {
    time += rng.below(200 * second)
    if rng.chance(0.4) { error += rng.between(-1, 1) }
    readings = [Ticks((time / second + error).floor_mod(256))]
    frames.push(Frame { ..known("a{at}", 0), readings, known_time: time })
  }

  Playback { ..toy.drifting(9000, frames), counters: [counter] }
}

test "a counter that creeps is caught at the first known frame that any earlier one doesn't fit" {
  var far_apart = 0
  for seed in 0..1000 {
    playback = creeping(seed)
    all_known = known_sightings(playback)
    var expected = List<Misfit>(), start = 0
    for at, later in all_known {
      earlier =
        all_known[start..at].last_where(each => not fit(playback, each, later)) else continue
      expected.push(Misfit { earlier, later })
      if earlier != all_known[at - 1] { far_apart += 1 }
      start = at
    }

    expect misfits(playback, all_known) == expected
  }

  expect far_apart > 100
}
