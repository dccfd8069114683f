import random
import ./report
import ./wander

// The search of a small world, whose every microsecond a model can try.
const end_of_search = 4000

// Returns frames from a clock that drifts and never resets, and their true times.
fn small_world(edit rng: random.Rng) -> (Playback, List<Int>) {
  drift = Drift { parts: [1, 400_000_000, 1_000_000_000][rng.below(3)] }
  shortest = rng.below(300)
  frame_step = Window { first: shortest, last: shortest + [0, 3, 100][rng.below(3)] }
  var frames = List<Frame>(), truth = List<Int>()
  for recording in 0..rng.between(1, 4) {
    var time = if truth.size > 0 and rng.chance(0.2) { truth[0] } else { rng.below(3000) }
    for position in 0..rng.between(1, 3) {
      known_time = if frames.is_empty() or rng.chance(0.3) { some(time) } else { none }
      id = "{frames.size}"
      frames.push(Frame { id, recording: "{recording}", position, readings: [], known_time })
      truth.push(time)
      time += rng.between(frame_step.first, frame_step.last)
    }
  }

  clock = wander.clock_at(edit rng, drift, truth)
  rates = [(1, 1), (2, 5), (1, 7), (1, 60)]
  offsets = rates.map(((_, tick)) => rng.below(tick))
  var all_counters = List<Counter>()
  for index in 0..rng.between(1, 3) {
    (rate, jitter) = (rng.below(4), rng.below(2))
    (microsecond, tick) = rates[rate]
    size = 4 * jitter + rng.between(2, 60)
    all_counters.push(Counter { name: "c{index}", size, jitter, microsecond, tick })
    phase = rng.below(size)
    for at, edit frame in frames {
      count = (clock[at] * microsecond + offsets[rate]).floor_div(tick) - phase
      frame.readings.push((count + rng.between(-jitter, jitter)).floor_mod(size))
    }
  }

  search = Window { first: 0, last: end_of_search }
  (Playback { search, frame_step, drift, counters: all_counters, frames }, truth)
}

// Tries every advance that the drift allows, and for each rate, its ticks rounded both ways.
fn model_fits(playback: Playback, earlier: Frame, later: Frame, step: Int) -> Bool {
  slack = (step * playback.drift.parts).ceil_div(1_000_000_000_000)
  any advance in step - slack..=step + slack {
    every rate in playback.counters {
      length = advance * rate.microsecond
      any ticks in length / rate.tick..=length.ceil_div(rate.tick) {
        every index, counter in playback.counters {
          error = (earlier.readings[index] + ticks - later.readings[index]).floor_mod(counter.size)
          counter.tick != rate.tick or min(error, counter.size - error) <= 2 * counter.jitter
        }
      }
    }
  }
}

// True if the time fits each known frame that has no other between it and this time. At a known
// frame's own time, those on either one side of it will do.
fn model_allows(playback: Playback, frame: Frame, time: Int) -> Bool {
  if frame.known_time is some(given) { return time == given }

  known_times = playback.frames.filter_map(other => other.known_time)
  any just_before in time - 1..=time {
    behind = known_times.filter(each => each <= just_before).max()
    ahead = known_times.filter(each => each > just_before).min()
    playback.frames.all(other => {
      given = other.known_time else return true
      (behind != given or model_fits(playback, other, frame, time - given))
        and (ahead != given or model_fits(playback, frame, other, given - time))
    })
  }
}

fn holds(times: Times, time: Int) -> Bool {
  times.windows.any(window => window.first <= time <= window.last)
}

test "a frame has just the times that fit the nearest known frames on each side" {
  for seed in 0..300 {
    var rng = random.new(seed)
    playback = small_world(edit rng).0
    dials = calibration.Calibration(playback, calibration.known_sightings(playback))
    frame = playback.frames[playback.frames.size - 1]
    found = dials.solve(frame, Times.of(Window { first: -5, last: end_of_search + 5 }))
    for time in -5..=end_of_search + 5 {
      expect holds(found, time)
        == (0 <= time <= end_of_search and model_allows(playback, frame, time))
    }
  }
}

test "however the clock wanders, each frame keeps its true time and nothing is said to be wrong" {
  for seed in 0..3000 {
    var rng = random.new(seed)
    var (playback, truth) = small_world(edit rng)
    if rng.chance(0.3) {
      playback.longest_recording = 2 * playback.frame_step.last
      for edit frame in playback.frames { frame.position = none }
    }

    found = report.unwrap(playback)
    expect found.resets.is_empty() and found.breaks.is_empty()
    for entry in found.entries {
      expect entry.concern is none
      expect holds(entry.times, truth[entry.frame.id.to_int() else panic("ids are indexes")])
    }
  }
}
