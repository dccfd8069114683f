// What may really have happened. This is only for claims, which hold for every such timing, and so
// for the true one.
import ./calibration { Calibration }
import ./counters { Counter }
import ./input { Frame, Playback }
import ./links
import ./times { Window }

part proofs/timings

// When each frame was recorded, by its id.
pub data Timing { by_id: Map<Text, Int> }

pub spec fn Timing.of(self, frame: Frame) -> Int { @by_id.get(frame.id) else 0 }

// True if the frame's time is in the search, and reproduces its counters with these phases.
pub spec fn Timing.fits(self, playback: Playback, dials: Calibration, frame: Frame) -> Bool {
  playback.search.has(@of(frame)) and dials.allows(frame, @of(frame))
}

// True if the setup lets two frames of one recording be this far apart.
pub spec fn Timing.spaces(self, playback: Playback, a: Frame, b: Frame) -> Bool {
  if a.position is some(from) and b.position is some(to) {
    from > to or links.is_step(playback, a, b, @of(b) - @of(a))
  } else {
    playback.longest_recording is some(longest) and @of(b) - @of(a) <= longest
  }
}

// True if the frames with these indexes fit, and may be one recording.
pub spec fn Timing.fits_all(self, playback: Playback, dials: Calibration, group: [Size]) -> Bool {
  (every index in group {
    index < playback.frames.size and @fits(playback, dials, playback.frames[index])
  })
    and every a in group {
      every b in group { @spaces(playback, playback.frames[a], playback.frames[b]) }
    }
}

// What happened in a mission with no resets: each frame's time, and each counter's one phase.
pub data Truth { timing: Timing, phases: List<Int> }

// True if the setup is right about this mission, and the frames are what it would play back with no
// damage. This uses nothing that the program works out.
pub spec fn Truth.explains(self, playback: Playback) -> Bool {
  every frame in playback.frames {
    @explains_stamp(playback, frame) and every other in playback.frames {
      if other.recording == frame.recording { @timing.spaces(playback, frame, other) }
    }
  }
}

pub spec fn Truth.explains_stamp(self, playback: Playback, frame: Frame) -> Bool {
  time = @timing.of(frame)
  playback.search.has(time)
    and (frame.known_time is none or frame.known_time == time)
    and every index, counter in playback.counters {
      index < @phases.size
        and index < frame.readings.size
        and counter.is_within_jitter(frame.readings[index], @phases[index], time)
    }
}
