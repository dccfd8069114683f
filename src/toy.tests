// A recorder that's small enough to follow by hand. Its counters tick once a second, with no
// jitter, and wrap at 11, 9 and 7, so together they repeat every 693 seconds.
import ./counters { Counter, Ticks }
import ./drift { Drift }
import ./input { Frame, Playback }
import ./windows { Times, Window }

pub const second = 1_000_000

// The seconds at which each counter was last zeroed.
pub data Zeroed { eleven: Int = 0, nine: Int = 0, seven: Int = 0 }

// A frame such as "a3" is at position 3 of recording a.
pub fn frame(id: Str, time: Int, zeroed: Zeroed = Zeroed {}) -> Frame {
  Frame {
    id,
    recording: id[..1],
    position: id[1..].to_int() else panic("an id ends with a position"),
    readings: [
      Ticks((time - zeroed.eleven).floor_mod(11)),
      Ticks((time - zeroed.nine).floor_mod(9)),
      Ticks((time - zeroed.seven).floor_mod(7)),
    ],
  }
}

pub fn known(id: Str, time: Int, zeroed: Zeroed = Zeroed {}) -> Frame {
  Frame { ..frame(id, time, zeroed), known_time: time * second }
}

fn counter(name: Str, size: Int) -> Counter {
  Counter { name, size, jitter: 0, microsecond: 1, tick: second }
}

// Frames are two to four seconds apart.
pub fn playback(until: Int, take frames: List<Frame>) -> Playback {
  Playback {
    search: Window { first: 0, last: until * second },
    frame_step: Window { first: 2 * second, last: 4 * second },
    counters: [counter("eleven", 11), counter("nine", 9), counter("seven", 7)],
    frames,
  }
}

// The same, with a clock that may gain or lose a second in every thousand.
pub fn drifting(until: Int, take frames: List<Frame>) -> Playback {
  Playback { ..playback(until, frames), drift: Drift { parts: 1_000_000_000 } }
}

// The second at which each window begins.
pub fn seconds(times: Times) -> List<Int> { times.windows.map(window => window.first / second) }
