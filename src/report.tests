import random
import ./counters { Counter, Ticks }
import ./missions
import ./true_times { keeps_its_time, true_time }
import ./windows { Times }

// The search of a small world, whose every microsecond a model can try.
const end_of_search = 150

// Returns frames from a recorder that never resets, and their true times.
fn small_world(edit rng: random.Rng) -> (Playback, List<Int>) {
  var all_counters = List<Counter>(), phases = List<Int>()
  for index in 0..rng.between(1, 3) {
    jitter = rng.below(2)
    size = 4 * jitter + rng.between(2, 9)
    microsecond = rng.between(1, 2)
    tick = rng.between(microsecond, 7)
    all_counters.push(Counter { name: "c{index}", size, jitter, microsecond, tick })
    phases.push(rng.below(size))
  }

  shortest = rng.below(4)
  frame_step = Window { first: shortest, last: shortest + rng.below(4) }
  var frames = List<Frame>(), truth = List<Int>()
  for recording in 0..rng.between(1, 3) {
    var time = rng.below(90), position = 0
    for _ in 0..rng.between(1, 4) {
      var readings = List<Ticks>()
      for index, counter in all_counters {
        error = rng.between(-counter.jitter, counter.jitter)
        readings.push((true_count(counter, phases[index], time) + error).floor_mod(counter.size))
      }

      known_time = if frames.is_empty() or rng.chance(0.15) { some(time) } else { none }
      frames.push(Frame {
        id: "{frames.size}",
        recording: "{recording}",
        position,
        readings,
        known_time,
      })

      truth.push(time)
      for _ in 0..rng.between(1, 2) {
        position += 1
        time += rng.between(frame_step.first, frame_step.last)
      }
    }
  }

  search = Window { first: 0, last: end_of_search }
  (Playback { search, frame_step, counters: all_counters, frames }, truth)
}

fn true_count(counter: Counter, phase: Int, time: Int) -> Int {
  time * counter.microsecond / counter.tick - phase
}

fn may_show(counter: Counter, phase: Int, time: Int, reading: Int) -> Bool {
  distance = (true_count(counter, phase, time) - reading).floor_mod(counter.size)
  min(distance, counter.size - distance) <= counter.jitter
}

// Tries every time with every phase that all of the known frames allow.
fn model_solutions(playback: Playback, frame: Frame) -> List<Int> {
  var found = List.filled_by(end_of_search + 1, time => Int(time))
  if frame.known_time is some(time) { return [time] }
  for index, counter in playback.counters {
    phases = List.filled_by(counter.size, phase => phase).filter(phase => {
      playback.frames.all(other => {
        other.known_time is not some(time) or may_show(counter, phase, time, other.readings[index])
      })
    })

    found.retain(time => phases.any(phase => may_show(counter, phase, time, frame.readings[index])))
  }

  found
}

// Drops times that a neighbor has no match for, until none can be dropped.
fn model_times(playback: Playback) -> List<List<Int>> {
  var found = playback.frames.map(frame => model_solutions(playback, frame))
  loop {
    before = copy found
    for later in 1..found.size {
      (a, b) = (playback.frames[later - 1], playback.frames[later])
      if a.recording != b.recording { continue }
      positions = (b.position else panic("it has one")) - (a.position else panic("it has one"))
      least = positions * playback.frame_step.first
      most = positions * playback.frame_step.last
      found[later].retain(end => before[later - 1].any(start => least <= end - start <= most))
      found[later - 1].retain(start => before[later].any(end => least <= end - start <= most))
    }

    if found == before { return found }
  }
}

fn every_time(times: Times) -> List<Int> {
  var listed = List<Int>()
  for window in times.windows {
    for time in window.first..=window.last { listed.push(time) }
  }

  listed
}

test "each frame has just the times that trying them all leaves, the true one included" (
  seed: u64,
) {
  var rng = random.new(seed)
  (playback, truth) = small_world(edit rng)
  expected = model_times(playback)
  found = unwrap(playback)
  expect found.breaks.is_empty() and found.resets.is_empty()
  expect found.entries.size == playback.frames.size
  for index, frame in playback.frames {
    entry = found.entries.first_where(entry => entry.frame == frame) else panic("a frame was lost")
    expect every_time(entry.times) == expected[index]
    expect keeps_its_time(entry, truth)
    expect (entry.status() == :ambiguous)
      == any at in 1..expected[index].size { expected[index][at] > expected[index][at - 1] + 1 }
  }
}

test "the order of playback makes no difference, even with damaged readings" (seed: u64) {
  var rng = random.new(seed)
  var playback = small_world(edit rng).0
  for edit frame in playback.frames {
    if frame.known_time is none and rng.chance(0.2) {
      frame.readings[0] = rng.below(playback.counters[0].size)
    }
  }

  in_order = unwrap(playback)
  rng.shuffle(edit playback.frames)
  expect unwrap(playback) == in_order
}

test "the order of playback makes no difference, with resets and without positions" (seed: u64) {
  var rng = random.new(seed)
  var playback = missions.troubled(edit rng)
  in_order = unwrap(playback)
  rng.shuffle(edit playback.frames)
  expect unwrap(playback) == in_order
}

test "whatever else goes wrong, a known frame is reported at its own time" (seed: u64) {
  var rng = random.new(seed)
  for entry in unwrap(missions.troubled(edit rng)).entries {
    time = entry.frame.known_time else continue
    expect entry.times.only() == Window.at(time) and entry.status() == :known
  }
}

test "without positions, each frame has just the times that share a stretch with the rest" (
  seed: u64,
) {
  var rng = random.new(seed)
  var playback = small_world(edit rng).0
  longest = 6 * playback.frame_step.last
  playback.longest_recording = longest
  for edit frame in playback.frames { frame.position = none }

  for entry in unwrap(playback).entries {
    neighbors = playback.frames
      .filter(frame => frame.recording == entry.frame.recording)
      .map(frame => model_solutions(playback, frame))
    expected = model_solutions(playback, entry.frame).filter(time => {
      any start in time - longest..=time {
        neighbors.all(others => others.any(other => start <= other <= start + longest))
      }
    })

    expect every_time(entry.times) == expected and entry.concern is none
  }
}

// One counter tells the time roughly. The other is short, has much jitter, and reads anything.
fn erratic_world(edit rng: random.Rng) -> Playback {
  slow = Counter { name: "slow", size: 1000, jitter: 0, microsecond: 1, tick: rng.between(1, 6) }
  jitter = rng.between(1, 3)
  short = Counter { ..slow, name: "short", size: 4 * jitter + rng.between(2, 8), jitter, tick: 1 }
  var frames = List<Frame>(), time = 0, recording = 0
  for position in 0..rng.between(3, 12) {
    time += rng.between(1, 30)
    if rng.chance(0.8) { recording += 1 }
    frames.push(Frame {
      id: "{position}",
      recording: "{recording}",
      position,
      readings: [Ticks(time / slow.tick), Ticks(rng.below(short.size))],
      known_time: if position == 0 or rng.chance(0.25) { some(time) } else { none },
    })
  }

  Playback {
    search: Window { first: 0, last: time + 5 },
    frame_step: Window { first: 0, last: 30 },
    counters: [slow, short],
    frames,
  }
}

test "whatever a counter reads, there's a refusal or a report, which lists a reset if it must" {
  var reports = 0
  for seed in 0..10_000 {
    var rng = random.new(seed)
    playback = erratic_world(edit rng)
    found = unwrap(playback) catch _ { continue }
    short = playback.counters[1]
    known_frames_agree = any phase in 0..short.size {
      playback.frames.all(frame => {
        frame.known_time is not some(time) or may_show(short, phase, time, frame.readings[1])
      })
    }

    expect known_frames_agree or not found.resets.is_empty()
    reports += 1
  }

  expect reports > 9000
}

// How far a time is from the nearest of these, or none if there are none.
fn distance(times: Times, time: Int) -> Int? {
  times.windows.map(window => max(0, max(window.first - time, time - window.last))).min()
}

// A stamp that still agrees with a neighbor can't be told from a sound one, or from a reset beside
// it. Taken as sound, it can trim a neighbor's window too far. Taken for a reset, it gives the
// frames beyond it a wrong phase, but only by as much as the step between frames can vary.
test "one flipped bit only misleads within its own recording, a little, and seldom" {
  var false_resets = 0, misled = 0
  for seed in 0..900 {
    var rng = random.new(seed)
    var (playback, truth) = missions.mission(edit rng, [])
    damaged = playback.frames[missions.flip_a_bit(edit rng, edit playback)]
    found = unwrap(playback)
    for reset in found.resets {
      expect reset.after == damaged.id or reset.before == damaged.id
      false_resets += 1
    }

    var is_misled = false
    for entry in found.entries {
      if entry.frame == damaged or entry.concern is not none { continue }

      error = distance(entry.times, true_time(entry.frame, truth))
      if error == 0 { continue }

      expect entry.frame.recording == damaged.recording
      limit = if found.resets.is_empty() { 100_000 } else { 2_000_000 }
      expect error is some(microseconds) and microseconds < limit
      is_misled = true
    }

    if is_misled { misled += 1 }
  }

  expect false_resets <= 5 and misled <= 3  // README.md quotes these.
}
