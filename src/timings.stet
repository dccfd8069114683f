// What may really have happened. This is only for claims, which hold for every such timing, and so
// for the true one.
import ./calibration { Calibration }
import ./counters { Counter }
import ./drift { Drift }
import ./drifting/advances
import ./drifting/stamps
import ./input { Frame, Playback }
import ./links
import ./windows { Window }

part proofs/timings

// When each frame was recorded, by its id.
pub data Timing { by_id: Map<Text, Int> }

pub spec fn Timing.of(self, frame: Frame) -> Int { @by_id.get(frame.id) else 0 }

// True if the frame's time is in the search, and reproduces its counters with these phases.
pub spec fn Timing.fits(self, playback: Playback, calibration: Calibration, frame: Frame) -> Bool {
  playback.search.has(@of(frame)) and calibration.allows(frame, @of(frame))
}

// True if the setup lets two frames of one recording be this far apart.
pub spec fn Timing.spaces(self, playback: Playback, a: Frame, b: Frame) -> Bool {
  if a.position is some(from) and b.position is some(to) {
    from > to or links.is_step(playback, a, b, @of(b) - @of(a))
  } else {
    playback.longest_recording is some(longest) and @of(b) - @of(a) <= longest
  }
}

// True if the frames with these indexes fit, and may be one recording.
pub spec fn Timing.fits_all(
  self,
  playback: Playback,
  calibration: Calibration,
  group: [Size],
) -> Bool {
  (every index in group {
    index < playback.frames.size and @fits(playback, calibration, playback.frames[index])
  })
    and every a in group {
      every b in group { @spaces(playback, playback.frames[a], playback.frames[b]) }
    }
}

// What happened in a mission with no resets: each frame's time, and each counter's one phase.
pub data Truth { timing: Timing, phases: List<Int> }

// True if the setup is right about this mission, and the frames are what it would play back with no
// damage. This uses nothing that the program works out.
pub spec fn Truth.explains(self, playback: Playback) -> Bool {
  playback.drift.is_zero() and every frame in playback.frames {
    @explains_stamp(playback, frame) and every other in playback.frames {
      if other.recording == frame.recording { @timing.spaces(playback, frame, other) }
    }
  }
}

pub spec fn Truth.explains_stamp(self, playback: Playback, frame: Frame) -> Bool {
  time = @timing.of(frame)
  playback.search.has(time)
    and (frame.known_time is none or frame.known_time == time)
    and every index, counter in playback.counters {
      index < @phases.size
        and index < frame.readings.size
        and counter.is_within_jitter(frame.readings[index], @phases[index], time)
    }
}

// The same, for a clock that drifts. It also has the clock's reading when each frame was recorded,
// and how far each counter's ticks are from lining up with the clock's zero.
pub data Wander { timing: Timing, clock: Timing, phases: List<Int>, offsets: List<Int> }

// An advance has to fit in an Int. The longest search is under a twentieth of this.
const most_reading = 1 << 62

pub spec fn Wander.explains(self, playback: Playback) -> Bool {
  not playback.drift.is_zero()
    and @phases.size == playback.counters.size
    and @offsets.size == playback.counters.size
    and (every a, one in playback.counters {
      every b, other in playback.counters {
        if one.has_rate_of(other) { @offsets[a] == @offsets[b] }
      }
    })
    and every frame in playback.frames {
      @explains_stamp(playback, frame) and every other in playback.frames {
        playback.drift.allows(
          @timing.of(other) - @timing.of(frame),
          @clock.of(other) - @clock.of(frame),
        ) and if other.recording == frame.recording { @timing.spaces(playback, frame, other) }
      }
    }
}

pub spec fn Wander.explains_stamp(self, playback: Playback, frame: Frame) -> Bool {
  time = @timing.of(frame)
  playback.search.has(time)
    and (frame.known_time is none or frame.known_time == time)
    and -most_reading < @clock.of(frame) < most_reading
    and every index, counter in playback.counters {
      index < @phases.size
        and index < @offsets.size
        and index < frame.readings.size
        and counter.is_within_jitter(
          frame.readings[index],
          @phases[index],
          @clock.of(frame) + @offsets[index],
        )
    }
}
