import ./counters { Counter }
import ./toy { Zeroed, frame }

fn describe(earlier: Frame, later: Frame, playback: Playback = toy.playback(600, [])) -> Text {
  match between(playback, earlier, later) {
    :steady => "steady"
    :reset(explanations) => "{explanations.map(each => each.reset)}"
    :unexplained => "unexplained"
  }
}

test "neighbors are steady across any wrap" {
  time = each(0..22)
  expect describe(frame("a0", time), frame("a1", time + each(2, 3, 4))) == "steady"
}

test "the counter that the others disagree with is the one that reset" {
  expect describe(frame("a0", 103), frame("a1", 106, Zeroed { nine: 105 })) == "[[1]]"
}

test "a reboot resets every counter" {
  rebooted = Zeroed { eleven: 159, nine: 159, seven: 159 }
  expect describe(frame("a0", 157), frame("a1", 160, rebooted)) == "[[0, 1, 2]]"
}

test "if either of two counters could be to blame, both are kept" {
  earlier = Frame { ..frame("a0", 0), readings: [0, 8, 4] }
  later = Frame { ..frame("a1", 0), readings: [2, 2, 1] }
  expect describe(earlier, later) == "[[2], [0]]"
}

test "a reading that's too high to follow a reset is unexplained" {
  expect describe(frame("a0", 100), frame("a1", 103, Zeroed { eleven: 94 })) == "unexplained"
}

test "neighbors are steady if the clock can have gained or lost that much" {
  playback = Playback { ..toy.drifting(5000, []), frame_step: Window.at(toy.second) }
  for (reading, link) in [(2996, false), (2997, true), (3003, true), (3004, false)] {
    expect is_steady(playback, frame("a0", 0), frame("a3000", reading)) == link
  }
}

test "with drift, counters of one rate have to count the same ticks" {
  ahead = frame("a1", 111, Zeroed { eleven: -1 })
  expect describe(frame("a0", 108), ahead) == "steady"
  expect describe(frame("a0", 108), ahead, toy.drifting(600, [])) == "[[0]]"
}

test "with drift, a reset is still put down to the fewest counters that can have reset" {
  playback = toy.drifting(600, [])
  expect describe(frame("a0", 103), frame("a1", 106, Zeroed { nine: 105 }), playback) == "[[1]]"
  expect describe(frame("a0", 100), frame("a1", 103, Zeroed { eleven: 94 }), playback)
    == "unexplained"

  earlier = Frame { ..frame("a0", 0), readings: [0, 8, 4] }
  later = Frame { ..frame("a1", 0), readings: [2, 2, 0] }
  expect describe(earlier, later, playback) == "[[0]]"
  expect describe(earlier, Frame { ..later, readings: [2, 2, 1] }, playback)
    == "[[1, 2], [0, 2], [0, 1]]"
}

// Two sightings whose windows overlap may be either way round, so their step may be negative.
test "no reset fits in a step that goes backward" {
  micros = Counter { name: "micros", size: 10 * toy.second, jitter: 0, microsecond: 1, tick: 1 }
  seconds = Counter { ..micros, name: "seconds", size: 100, tick: toy.second }
  playback = Playback { ..toy.drifting(600, []), counters: [seconds, micros] }
  earlier = Frame { ..frame("a0", 0), readings: [50, 500_000] }
  later = Frame { ..frame("b0", 0), readings: [0, 0] }
  step = Window { first: -toy.second, last: toy.second }
  expect stamps.explain(playback, earlier, later, step).map(each => each.reset) == [[0, 1]]
}
