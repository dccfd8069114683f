// What's left of a frame's times once the rest of its recording has narrowed them. That's done by
// chain_narrowing.stet if the recording has positions, and otherwise by cluster_narrowing.stet.
import ./calibration { Calibration }
import ./input { Playback }
import ./timings { Timing }
import ./windows { Times }

pub data Narrowed {
  index: Size,  // in the playback's frames
  times: Times,
  part: Size = 0,  // a recording with breaks has several parts, which don't narrow each other
  is_trusted: Bool = false,
}

// True if each of these frames has only times that reproduce its readings.
pub spec fn are_sound(playback: Playback, calibration: Calibration, members: [Narrowed]) -> Bool {
  every member in members {
    member.index < playback.frames.size and every time: Int {
      if member.times.has(time) { calibration.allows(playback.frames[member.index], time) }
    }
  }
}

// True if each of these frames still has its time, and nothing casts doubt on it.
pub spec fn agree_with(playback: Playback, members: [Narrowed], timing: Timing) -> Bool {
  every member in members {
    member.index < playback.frames.size
      and member.times.has(timing.of(playback.frames[member.index]))
      and member.part == 0
      and member.is_trusted
  }
}
