// A claim about every truth that explains a playback would say nothing if none ever did. So here's
// one that does, with a wrap, some jitter, and recordings with and without positions.
part of timings

const example = Playback {
  search: Window { first: 0, last: 100 },
  frame_step: Window { first: 4, last: 6 },
  longest_recording: 20,
  counters: [Counter { name: "c", size: 10, jitter: 1, microsecond: 1, tick: 2 }],
  frames: [
    Frame { id: "a", recording: "x", position: 0, readings: [7], known_time: 20 },
    Frame { id: "b", recording: "x", position: 1, readings: [0] },
    Frame { id: "c", recording: "y", position: none, readings: [2] },
    Frame { id: "d", recording: "y", position: none, readings: [6] },
  ],
}

pub proof fn example_is_explained(truth: Truth) {
  require truth.phases == [3]
  require truth.timing.by_id.get("a") == 20, truth.timing.by_id.get("b") == 25
  require truth.timing.by_id.get("c") == 70, truth.timing.by_id.get("d") == 60
  claim example.is_valid() and truth.explains(example)
}

// In this one the clock gains a microsecond, the most that it may.
const drifting_example = Playback { ..example, drift: Drift { parts: 1 } }

pub proof fn drifting_example_is_explained(wander: Wander) {
  require wander.phases == [3], wander.offsets == [1]
  require wander.timing.by_id.get("a") == 20, wander.timing.by_id.get("b") == 25
  require wander.timing.by_id.get("c") == 70, wander.timing.by_id.get("d") == 60
  require wander.clock.by_id.get("a") == 20, wander.clock.by_id.get("b") == 26
  require wander.clock.by_id.get("c") == 71, wander.clock.by_id.get("d") == 60
  claim drifting_example.is_valid() and wander.explains(drifting_example)
}

// True if the timing is one that the setup allows, and every two frames fit each other in it.
pub spec fn Timing.keeps_drift(self, playback: Playback) -> Bool {
  not playback.drift.is_zero() and every frame in playback.frames {
    playback.search.has(@of(frame))
      and (frame.known_time is none or frame.known_time == @of(frame))
      and every other in playback.frames {
        stamps.fits(playback, frame, other, @of(other) - @of(frame))
          and if other.recording == frame.recording { @spaces(playback, frame, other) }
      }
  }
}

pub proof fn all_fit(wander: Wander, playback: Playback) {
  require wander.explains(playback)
  claim wander.timing.keeps_drift(playback)

  prove every from in playback.frames {
    every to in playback.frames {
      stamps.fits(playback, from, to, wander.timing.of(to) - wander.timing.of(from))
    }
  } by {
    stamps_fit(wander, playback, from, to)
  }
}

proof fn stamps_fit(wander: Wander, playback: Playback, from: Frame, to: Frame) {
  require wander.explains_stamp(playback, from), wander.explains_stamp(playback, to)
  require wander.offsets.size == playback.counters.size,
    every a, one in playback.counters {
      every b, other in playback.counters {
        if one.has_rate_of(other) { wander.offsets[a] == wander.offsets[b] }
      }
    }

  claim advances.is_steady(
    playback.counters,
    [],
    from.readings,
    to.readings,
    wander.clock.of(to) - wander.clock.of(from),
  )

  prove every index, counter in playback.counters {
    advances.suits_rate(
      playback.counters,
      [],
      from.readings,
      to.readings,
      counter,
      wander.clock.of(to) - wander.clock.of(from),
    )
  } by {
    start = wander.clock.of(from) + wander.offsets[index]
    end = wander.clock.of(to) + wander.offsets[index]
    passed = counter.count(end) - counter.count(start)
    counters.ticks_are_rounded(counter, start, end)
    prove every at, other in playback.counters {
      if other.has_rate_of(counter) { other.may_count(from.readings[at], to.readings[at], passed) }
    } by {
      counters.ticks_are_counted(
        other,
        from.readings[at],
        to.readings[at],
        wander.phases[at],
        start,
        end,
      )
    }
  }
}
