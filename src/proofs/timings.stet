// A claim about every truth that explains a playback would say nothing if none ever did. So here's
// one that does, with a wrap, some jitter, and recordings with and without positions.
part of timings

const example = Playback {
  search: Window { first: 0, last: 100 },
  frame_step: Window { first: 4, last: 6 },
  longest_recording: 20,
  counters: [Counter { name: "c", size: 10, jitter: 1, microsecond: 1, tick: 2 }],
  frames: [
    Frame { id: "a", recording: "x", position: 0, readings: [7], known_time: 20 },
    Frame { id: "b", recording: "x", position: 1, readings: [0] },
    Frame { id: "c", recording: "y", position: none, readings: [2] },
    Frame { id: "d", recording: "y", position: none, readings: [6] },
  ],
}

pub proof fn example_is_explained(truth: Truth) {
  require truth.phases == [3]
  require truth.timing.by_id.get("a") == 20, truth.timing.by_id.get("b") == 25
  require truth.timing.by_id.get("c") == 70, truth.timing.by_id.get("d") == 60
  claim example.is_valid() and truth.explains(example)
}
