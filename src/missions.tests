// Simulated missions, whose true times are known. The counters have realistic sizes and jitter.
import random
import ./counters { Counter, Ticks }
import ./drift { Drift }
import ./input { Frame, Playback }
import ./toy
import ./wander
import ./windows { Window }

pub const fine_tick = toy.second / 64

const all_counters: List<Counter> = [
  Counter { name: "coarse", size: 65_536, jitter: 0, microsecond: 1, tick: 60 * toy.second },
  Counter { name: "medium", size: 4096, jitter: 1, microsecond: 1, tick: toy.second },
  Counter { name: "fine", size: 4096, jitter: 1, microsecond: 1, tick: fine_tick },
]

pub fn ten_days(take frames: List<Frame>) -> Playback {
  Playback {
    search: Window { first: 0, last: 864_000 * toy.second },
    frame_step: Window { first: 9 * toy.second, last: 11 * toy.second },
    counters: all_counters,
    frames,
  }
}

// Makes ten days of recordings, of ten frames each. In each recording that's listed, the fine
// counter resets at the first frame where it would read about half its size, so the neighbors show
// it. At least `lead` frames come before that.
pub fn mission(edit rng: random.Rng, resetting: [Int], lead: Int = 2) -> (Playback, List<Int>) {
  var phases = all_counters.map(counter => rng.below(counter.size))
  var frames = List<Frame>(), truth = List<Int>(), time = 0
  for recording in 0..6 {
    var will_reset = resetting.has(recording)
    time += rng.between(1000, 140_000) * toy.second
    for position in 0..10 {
      time += rng.between(9 * toy.second, 11 * toy.second)
      if will_reset
          and position >= lead
          and 1100 <= (time / fine_tick - phases[2]).floor_mod(4096) <= 3000 {
        phases[2] = time / fine_tick - rng.below(500)
        will_reset = false
      }

      var readings = List<Ticks>()
      for index, counter in all_counters {
        error = rng.between(-counter.jitter, counter.jitter)
        readings.push((time / counter.tick - phases[index] + error).floor_mod(counter.size))
      }

      frames.push(Frame { id: "{frames.size}", recording: "{recording}", position, readings })
      truth.push(time)
    }
  }

  for index in [rng.below(10), 50 + rng.below(10)] { frames[index].known_time = truth[index] }
  (ten_days(frames), truth)
}

// Zeroes the counter at `index` at this time, and stamps the frames from then on again.
pub fn zero(edit rng: random.Rng, edit playback: Playback, truth: [Int], index: Size, time: Int) {
  counter = all_counters[index]
  for at, edit frame in playback.frames {
    if truth[at] < time { continue }

    count = truth[at] / counter.tick - time / counter.tick
    frame.readings[index] =
      (count + rng.between(-counter.jitter, counter.jitter)).floor_mod(counter.size)
  }
}

// Flips one bit of one stamp, in a frame that isn't known or at either end of its recording, and
// returns that frame's index.
pub fn flip_a_bit(edit rng: random.Rng, edit playback: Playback) -> Int {
  loop {
    index = 10 * rng.below(6) + rng.between(1, 8)
    if playback.frames[index].known_time is not none { continue }

    edit reading = playback.frames[index].readings[rng.below(3)]
    reading = reading ^ (1 << rng.below(12))
    return index
  }
}

// Returns a mission with a bit of everything: resets, damage, lost frames, a frame that's played
// back twice, a recording with no positions, and a search that's long enough to be ambiguous.
pub fn troubled(edit rng: random.Rng) -> Playback {
  resetting = [0, 1, 2, 3, 4, 5].filter(_ => rng.chance(0.3))
  var playback = mission(edit rng, resetting, lead: 1).0
  for _ in 0..rng.below(4) { _ = flip_a_bit(edit rng, edit playback) }
  playback.frames.push(Frame { ..playback.frames[rng.below(60)], id: "again" })
  playback.frames.retain(frame => frame.known_time is not none or rng.chance(0.9))

  unordered = "{rng.below(6)}"
  playback.longest_recording = 100 * toy.second
  for edit frame in playback.frames {
    if frame.recording == unordered { frame.position = none }
  }

  if rng.chance(0.3) { playback.search.last = 100_000_000 * toy.second }
  playback
}

// Makes a mission's clock drift by up to this many parts per million. Its stamps stay as they are,
// so what were its true times are now the clock's readings, and this returns the new true times.
pub fn let_drift(
  edit rng: random.Rng,
  edit playback: Playback,
  clock: [Int],
  ppm: Int,
) -> List<Int> {
  // Seen from the clock, it's true time that wanders, by a little less than the drift.
  truth = wander.clock_at(edit rng, Drift { parts: ppm * 998_000 }, clock)
  for at, edit frame in playback.frames {
    if frame.known_time is not none { frame.known_time = truth[at] }
  }

  slack = 11 * ppm
  playback.frame_step = Window { first: 9 * toy.second - slack, last: 11 * toy.second + slack }
  playback.drift = Drift { parts: ppm * 1_000_000 }
  truth
}
