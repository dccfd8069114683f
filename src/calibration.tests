import ./counters { Counter }
import ./input { BadInput }
import ./sightings { known_sightings }
import ./toy { Zeroed, frame, known, second }

fn solutions(until: Int, known_frames: List<Frame>, unknown: Frame) -> Times {
  playback = toy.playback(until, known_frames)
  Calibration(playback, known_sightings(playback)).solve(unknown, Times.of(playback.search))
}

test "one known frame is enough to solve another to the tick" {
  expect solutions(600, [known("a0", 10)], frame("b0", 500)).windows
    == [Window { first: 500 * second, last: 501 * second - 1 }]
}

test "known frames with opposite jitter fix the phase more closely than one does" {
  counter = Counter { name: "c", size: 100, jitter: 1, microsecond: 1, tick: second }
  early = Frame { ..known("a0", 10), readings: [9] }
  late = Frame { ..known("a1", 20), readings: [21] }
  unknown = Frame { ..frame("b0", 50), readings: [50] }
  for (count, first, end) in [(1, 49, 54), (2, 49, 52)] {
    playback = Playback { ..toy.playback(99, [early, late][..count]), counters: [counter] }
    calibration = Calibration(playback, known_sightings(playback))
    expect calibration.solve(unknown, Times.of(playback.search)).windows
      == [Window { first: first * second, last: end * second - 1 }]
  }
}

test "a frame has a solution in each repeat of the counters, before the known frame too" {
  expect toy.seconds(solutions(2000, [known("a0", 900)], frame("b0", 50))) == [50, 743, 1436]
}

test "a known frame has only its own time" {
  expect solutions(2000, [known("a0", 9)], known("a0", 9)).only() == Window.at(9 * second)
}

test "between known frames that disagree, a frame may have either phase" {
  reset = Zeroed { nine: 300 }
  both = [known("a0", 10), known("c0", 680, reset)]
  expect toy.seconds(solutions(690, both, frame("b0", 100))) == [100, 562]
  expect toy.seconds(solutions(690, both, frame("b0", 5))) == [5, 467]
  expect toy.seconds(solutions(690, both, frame("b0", 685, reset))) == [223, 685]
}

test "known frames that no reset can reconcile are refused" {
  check_known_frames(toy.playback(99, [known("a0", 10), known("a1", 14, Zeroed { nine: 12 })]))

  too_soon = toy.playback(99, [known("a0", 10), known("a1", 14, Zeroed { nine: 6 })])
  expect check_known_frames(too_soon) fails BadInput {
    message: "known frames a0 and a1 disagree about nine, and no reset explains it",
  }

  at_once = toy.playback(99, [known("a0", 10), known("a1", 10, Zeroed { nine: 10 })])
  expect check_known_frames(at_once) fails BadInput { .. }
}
