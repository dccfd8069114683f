import random
import ../counters { Ticks }
import ../windows { Times }
import ./advances

// A world of a few thousand microseconds, in which the rounding of the drift matters.
fn small_world(edit rng: random.Rng) -> Playback {
  Playback {
    search: Window { first: 0, last: 9000 },
    frame_step: Window.at(1),
    drift: Drift { parts: rng.between(1, 1_000_000_000) },
    counters: [
      Counter { name: "a", size: 6 * rng.between(1, 4), jitter: 0, microsecond: 1, tick: 10 },
      Counter {
        name: "b",
        size: 12,
        jitter: rng.below(2),
        microsecond: rng.between(1, 2),
        tick: 5,
      },
    ],
    frames: [],
  }
}

// Returns the times at which a frame fits a stamp of zeros in some window, within that one's span.
fn fitting(playback: Playback, readings: [Ticks], windows: [Window], spans: [Window]) -> Times {
  any_advance = Times.of(Window { first: -10_000, last: 10_000 })
  steady = advances.steady(playback.counters, [], [0, 0], readings, any_advance)
  steps = playback.drift.steps_for(steady)
  var found = Times.empty()
  for at, window in windows { found = found.union(steps.after(window).within(spans[at])) }
  found
}

test "the shorter spans allow just the times that whole ones would, and are far shorter" {
  var whole_length = 0, length = 0
  for seed in 0..1000 {
    var rng = random.new(seed)
    playback = small_world(edit rng)
    period = common_period(playback.counters) else panic("it's short")
    spacing = [period, period, period / 2, rng.between(20, 300)][rng.below(4)]
    var windows = List.filled_by(8000 / spacing, at => {
      first = 100 + at * spacing + rng.below(3)
      Window { first, last: first + rng.below(4) + if rng.chance(0.02) { 300 } else { 0 } }
    })

    rng.shuffle(edit windows)
    (spans, whole) = if rng.chance(0.5) {
      (until(playback, windows, 9000), windows.map(each => Window { ..each, last: 9000 }))
    } else {
      (since(playback, windows, 0), windows.map(each => Window { ..each, first: 0 }))
    }

    for _ in 0..5 {
      readings = playback.counters.map(counter => Ticks(rng.below(counter.size)))
      expect fitting(playback, readings, windows, spans)
        == fitting(playback, readings, windows, whole)
    }

    whole_length += whole.sum(span => span.last - span.first)
    length += spans.sum(span => span.last - span.first)
  }

  expect length < whole_length / 3
}

test "counters whose common period is too long to hold have none" {
  huge = Counter { name: "huge", size: 1 << 48, jitter: 0, microsecond: 1, tick: 1_000_000 }
  expect common_period([huge]) is none
  expect common_period([Counter { ..huge, size: 12, microsecond: 8, tick: 5 }]) == 15
}
