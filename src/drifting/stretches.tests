import random
import ../calibration { Calibration }
import ../missions
import ../report
import ../sightings { known_sightings }
import ../toy { Zeroed, known, second }
import ../true_times { count_doubts, holds, keeps_true_times }
import ../wander

// The search of a small world, whose every microsecond a model can try.
const end_of_search = 4000

// Returns frames from a clock that drifts and never resets, and their true times.
fn small_world(edit rng: random.Rng) -> (Playback, List<Int>) {
  drift = Drift { parts: [1, 400_000_000, 1_000_000_000][rng.below(3)] }
  shortest = rng.below(300)
  frame_step = Window { first: shortest, last: shortest + [0, 3, 100][rng.below(3)] }
  var frames = List<Frame>(), truth = List<Int>()
  for recording in 0..rng.between(1, 4) {
    var time = if truth.size > 0 and rng.chance(0.2) { truth[0] } else { rng.below(3000) }
    for position in 0..rng.between(1, 3) {
      known_time = if frames.is_empty() or rng.chance(0.3) { some(time) } else { none }
      id = "{frames.size}"
      frames.push(Frame { id, recording: "{recording}", position, readings: [], known_time })
      truth.push(time)
      time += rng.between(frame_step.first, frame_step.last)
    }
  }

  clock = wander.clock_at(edit rng, drift, truth)
  rates = [(1, 1), (2, 5), (1, 7), (1, 60)]
  offsets = rates.map(((_, tick)) => rng.below(tick))
  var all_counters = List<Counter>()
  for index in 0..rng.between(1, 3) {
    (rate, jitter) = (rng.below(4), rng.below(2))
    (microsecond, tick) = rates[rate]
    size = 4 * jitter + rng.between(2, 60)
    all_counters.push(Counter { name: "c{index}", size, jitter, microsecond, tick })
    phase = rng.below(size)
    for at, edit frame in frames {
      count = (clock[at] * microsecond + offsets[rate]).floor_div(tick) - phase
      frame.readings.push((count + rng.between(-jitter, jitter)).floor_mod(size))
    }
  }

  search = Window { first: 0, last: end_of_search }
  (Playback { search, frame_step, drift, counters: all_counters, frames }, truth)
}

// Tries every advance that the drift allows, and for each rate, its ticks rounded both ways.
fn model_fits(playback: Playback, earlier: Frame, later: Frame, step: Int) -> Bool {
  slack = (step * playback.drift.parts).ceil_div(1_000_000_000_000)
  any advance in step - slack..=step + slack {
    every rate in playback.counters {
      length = advance * rate.microsecond
      any ticks in length / rate.tick..=length.ceil_div(rate.tick) {
        every index, counter in playback.counters {
          error = (earlier.readings[index] + ticks - later.readings[index]).floor_mod(counter.size)
          counter.tick != rate.tick or min(error, counter.size - error) <= 2 * counter.jitter
        }
      }
    }
  }
}

// True if the time fits each known frame that has no other between it and this time. At a known
// frame's own time, those on either one side of it will do.
fn model_allows(playback: Playback, frame: Frame, time: Int) -> Bool {
  if frame.known_time is some(given) { return time == given }

  known_times = playback.frames.filter_map(other => other.known_time)
  any just_before in time - 1..=time {
    behind = known_times.filter(each => each <= just_before).max()
    ahead = known_times.filter(each => each > just_before).min()
    playback.frames.all(other => {
      given = other.known_time else return true
      (behind != given or model_fits(playback, other, frame, time - given))
        and (ahead != given or model_fits(playback, frame, other, given - time))
    })
  }
}

test "a frame has just the times that fit the nearest known frames on each side" {
  for seed in 0..300 {
    var rng = random.new(seed)
    playback = small_world(edit rng).0
    calibration = Calibration(playback, known_sightings(playback))
    frame = playback.frames[playback.frames.size - 1]
    found = calibration.solve(frame, Times.of(Window { first: -5, last: end_of_search + 5 }))
    for time in -5..=end_of_search + 5 {
      expect holds(found, time)
        == (0 <= time <= end_of_search and model_allows(playback, frame, time))
    }
  }
}

test "however the clock wanders, each frame keeps its true time and nothing is said to be wrong" {
  for seed in 0..3000 {
    var rng = random.new(seed)
    var (playback, truth) = small_world(edit rng)
    if rng.chance(0.3) {
      playback.longest_recording = 2 * playback.frame_step.last
      for edit frame in playback.frames { frame.position = none }
    }

    found = report.unwrap(playback)
    expect found.resets.is_empty() and found.breaks.is_empty()
    expect keeps_true_times(found, truth)
  }
}

// After two resets, the fine counter often fits the known frames again, as drift would explain it.
test "through one or two resets that neighbors show, every frame keeps its true time" {
  ppm = each(1, 30, 1000)
  for seed in 0..200 {
    var rng = random.new(seed)
    resetting: List<Int> = if seed % 4 == 0 { [2] } else { [1, 3] }
    var (playback, clock) = missions.mission(edit rng, resetting)
    truth = missions.let_drift(edit rng, edit playback, clock, ppm)
    found = report.unwrap(playback)
    expect keeps_true_times(found, truth)
    expect found.resets.size >= resetting.size
    expect found.resets.all(reset => reset.counters.has(["fine"]))
  }
}

test "through three resets, a frame keeps its true time or is doubted, and few are doubted" {
  ppm = each(1, 1000)
  var doubted = 0
  for seed in 0..150 {
    var rng = random.new(seed)
    var (playback, clock) = missions.mission(edit rng, [1, 2, 3])
    truth = missions.let_drift(edit rng, edit playback, clock, ppm)
    doubted += count_doubts(report.unwrap(playback), truth)
  }

  expect doubted < 150 * 60 / 10
}

// Between recordings, only the known frames show it, and drift often hides the fine counter's part.
test "through a reboot, every frame keeps its true time, and no reset is listed anywhere else" {
  ppm = each(1, 30, 1000)
  for seed in 0..200 {
    var rng = random.new(seed)
    var (playback, clock) = missions.mission(edit rng, [])
    later = 10 * rng.between(1, 4) + if seed % 2 == 0 { 0 } else { rng.between(2, 8) }
    time = rng.between(clock[later - 1] + 1, clock[later])
    for index in 0..3 { missions.zero(edit rng, edit playback, clock, index, time) }

    truth = missions.let_drift(edit rng, edit playback, clock, ppm)
    found = report.unwrap(playback)
    expect keeps_true_times(found, truth) and not found.resets.is_empty()
    expect found.resets.all(reset => {
      reset.time is not some(span) or (span.first <= truth[later - 1] and truth[later] <= span.last)
    })
  }
}

test "if known frames show a reset between recordings, every frame keeps its true time" {
  ppm = each(1, 1000)
  var shown = 0
  for seed in 0..200 {
    var rng = random.new(seed)
    var (playback, clock) = missions.mission(edit rng, [])
    later = 10 * rng.between(1, 5)
    time = rng.between(clock[later - 1] + 1, clock[later])
    missions.zero(edit rng, edit playback, clock, rng.below(3), time)

    truth = missions.let_drift(edit rng, edit playback, clock, ppm)
    found = report.unwrap(playback)
    if found.clock?.size == 1 { continue }

    expect keeps_true_times(found, truth) and not found.resets.is_empty()
    shown += 1
  }

  expect shown > 190
}

test "with drift, the order of playback makes no difference, and known frames keep their times" (
  seed: u64,
) {
  var rng = random.new(seed)
  var playback = missions.troubled(edit rng)
  playback.drift = Drift { parts: [1, 30_000_000, 1_000_000_000][rng.below(3)] }
  in_order = report.unwrap(playback)
  for entry in in_order.entries {
    if entry.frame.known_time is some(time) { expect entry.times.only() == Window.at(time) }
  }

  rng.shuffle(edit playback.frames)
  expect report.unwrap(playback) == in_order
}

// Returns the middle of each of the frame's windows, to the nearest second.
fn seconds_of(playback: Playback, id: Str) -> List<Int> {
  entry =
    report.unwrap(playback).entries.first_where(each => each.frame.id == id) else panic("lost")
  entry.times.windows.map(window => (window.middle() + second / 2) / second)
}

test "between known frames, a frame can be after one counter's reset and before another's" {
  frames: List<Frame> = [
    known("a0", 5),
    toy.frame("b0", 35, Zeroed { nine: 20 }),
    known("c0", 60, Zeroed { nine: 20, seven: 50 }),
  ]
  expect seconds_of(toy.drifting(60, frames), "b0").has(35)
}

test "with drift, a reset that may be in either repeat of the counters keeps both" {
  reset = Zeroed { nine: 105 }
  frames: List<Frame> = [known("z0", 0), toy.frame("a1", 103), toy.frame("a2", 106, reset)]
  expect seconds_of(toy.drifting(600, frames), "a2") == [106]
  expect seconds_of(toy.drifting(810, frames), "a2") == [106, 799]
}

test "a reboot of forty counters isn't tried in every combination" {
  all_counters = List.filled_by(40, index => {
    Counter { name: "{index}", size: 2000 - index, jitter: 0, microsecond: 1, tick: second + index }
  })

  var frames = List<Frame>()
  for at, (time, zeroed) in [(0, -900), (50, -900), (150, 100), (200, 100)] {
    readings = all_counters.map(counter => Ticks((time - zeroed) * second / counter.tick))
    known_time = if at % 3 == 0 { some(time * second) } else { none }
    frames.push(Frame { id: "{at}", recording: "{at}", position: 0, readings, known_time })
  }

  playback = Playback { ..toy.drifting(200, frames), counters: all_counters }
  expect seconds_of(playback, "1") == [50] and seconds_of(playback, "2") == [150]
}

// Only the last counter is fine enough to tell a frame's time to the second.
test "a counter that resets again and again doesn't blur what another's new phase tells" {
  coarse = Counter { name: "coarse", size: 10_000, jitter: 0, microsecond: 1, tick: 2 * second }
  again = Counter { ..coarse, name: "again", size: 5000 }
  fine = Counter { ..coarse, name: "fine", size: 5000, jitter: 1, tick: second / 4 }
  var frames = List<Frame>()
  for position in 0..100 {
    time = 100 * position
    since_again = if position < 5 { 3000 + time } else { (time - 480) % 500 }
    since_fine = if position < 2 { 500 + time } else { time - 190 }
    readings = [Ticks(time / 2), Ticks(since_again / 2), Ticks(4 * since_fine % 5000)]
    known_time = if position == 0 { some(0) } else { none }
    frames.push(Frame { id: "{position}", recording: "a", position, readings, known_time })
  }

  playback = Playback {
    search: Window { first: 0, last: 10_000 * second },
    frame_step: Window { first: 99 * second + 900_000, last: 100 * second + 100_000 },
    drift: Drift { parts: 1 },
    counters: [coarse, again, fine],
    frames,
  }

  found = report.unwrap(playback)
  expect found.resets.size == 20
  expect found.entries.all(entry => entry.times.only() is some(window) and window.margin() < second)
}

test "a counter that would take longer to wrap than a time can hold is solved too" {
  huge = Counter { name: "huge", size: 1 << 48, jitter: 0, microsecond: 1, tick: second }
  frames: List<Frame> = [
    Frame { ..known("a0", 0), readings: [500, 500] },
    Frame { ..toy.frame("b0", 0), readings: [530, 530] },
    Frame { ..toy.frame("c0", 0), readings: [530, 400] },
  ]
  playback = Playback {
    ..toy.drifting(100, frames),
    counters: [huge, Counter { ..huge, name: "b" }],
  }

  expect seconds_of(playback, "b0") == [30] and seconds_of(playback, "c0") == []
}

fn fits_known(playback: Playback, given: Frame, frame: Frame, time: Int, ignored: [Size]) -> Bool {
  at = given.known_time else panic("it's known")
  pairs.fit(
    playback,
    Sighting { frame: given, time: Window.at(at) },
    Sighting { frame, time: Window.at(time) },
    ignored,
  )
}

test "across a reset, a time fits one known frame by all counters, and the other by the rest" {
  ppm = each(1, 1000)
  for seed in 0..100 {
    var rng = random.new(seed)
    var (playback, clock) = missions.mission(edit rng, [])
    later = 10 * rng.between(1, 4) + if seed % 2 == 0 { 0 } else { rng.between(2, 8) }
    missions.zero(
      edit rng,
      edit playback,
      clock,
      1,
      rng.between(clock[later - 1] + 1, clock[later]),
    )
    _ = missions.let_drift(edit rng, edit playback, clock, ppm)

    ends = playback.frames.filter(frame => frame.known_time is not none)
    found = report.unwrap(playback)
    expect found.resets.count(reset => reset.time is not none) == 1
    expect found.resets.all(reset => reset.counters.has(["medium"]))

    // With much drift, the known frames alone can't tell the medium counter's reset from the
    // fine's.
    [earlier, last] = known_sightings(playback) else panic("two are known")
    choices: List<List<Size>> = if seed % 2 == 0 {
      pairs.blame(playback, earlier, last)
    } else {
      [[1]]
    }

    for entry in found.entries {
      for time in entry.times.windows.flat_map(window => [window.first, window.last]) {
        expect ends.any(end => fits_known(playback, end, entry.frame, time, []))
        expect choices.any(
          reset => ends.all(end => fits_known(playback, end, entry.frame, time, reset))
        )
      }
    }
  }
}

// Recording c shares a's reboot, but also fits an earlier one at the very start of the search. The
// phase before that one gives b's reset a second spot, so b isn't settled by a guess.
test "a phase that's supposed at the very start of the search can end there" {
  frames: List<Frame> = [
    Frame { ..toy.frame("a0", 0), readings: [116], known_time: 231_296_169 },
    Frame { ..toy.frame("a3", 0), readings: [17], known_time: 257_616_733 },
    Frame { ..toy.frame("b0", 0), readings: [98] },
    Frame { ..toy.frame("b1", 0), readings: [6] },
    Frame { ..toy.frame("c0", 0), readings: [120] },
    Frame { ..toy.frame("c1", 0), readings: [3] },
  ]
  playback = Playback {
    ..toy.drifting(300, frames),
    frame_step: Window { first: 5 * second, last: 15 * second },
    counters: [Counter { name: "c", size: 256, jitter: 1, microsecond: 1, tick: second }],
  }

  expect seconds_of(playback, "b1") == [5, 13, 121]
  expect seconds_of(playback, "c0") == [11, 108, 235]
}
