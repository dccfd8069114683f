// Narrows the frames of a recording that has no positions. All that's known of its frames is that
// they lie within one stretch of time, which is no longer than the longest recording.
import ./calibration { Calibration }
import ./input { Playback }
import ./narrowing { Narrowed }
import ./timings { Timing }
import ./windows { Times, Window }

spec fn earliest(playback: Playback, timing: Timing, recording: [Size]) -> Int {
  require recording.size > 0, every index in recording { index < playback.frames.size }
  claim every index in recording { result <= timing.of(playback.frames[index]) }
  claim any index in recording { result == timing.of(playback.frames[index]) }

  last = timing.of(playback.frames[recording[recording.size - 1]])
  if recording.size == 1 { return last }
  min(last, earliest(playback, timing, recording[..recording.size - 1]))
}

spec fn is_timing(
  playback: Playback,
  calibration: Calibration,
  recording: [Size],
  timing: Timing,
) -> Bool {
  recording.size > 0
    and timing.fits_all(playback, calibration, recording)
    and every index in recording { playback.frames[index].position is none }
}

// Keeps exactly the times that share a stretch with some time of every other frame. A frame that
// has no such time keeps all of its own. Then it isn't trusted, and the others are only trusted if
// one of them is known.
pub fn narrow(playback: Playback, calibration: Calibration, recording: [Size]) -> List<Narrowed> {
  claim narrowing.are_sound(playback, calibration, result)
  claim every member in result { recording.has(member.index) }
  claim every index in recording {
    any member in result { member.index == index }
  }

  // No timing that the counters and the longest recording allow is lost, so the true one isn't.
  claim every timing: Timing {
    if is_timing(playback, calibration, recording, timing) {
      narrowing.agree_with(playback, result, timing)
    }
  }

  longest = playback.longest_recording else panic("frames with no position were checked for this")
  offset = Window { first: 0, last: longest }  // from the start of the stretch to a frame in it
  search = Times.of(playback.search)

  // Known frames go first, as they narrow the most, and can't be the ones that are wrong.
  members = recording.sorted_by(index => playback.frames[index].known_time is none)
  var starts = search.after(offset.reversed())
  var fitting = List<Narrowed>(), outliers = List<Narrowed>()
  prove every timing: Timing {
    if is_timing(playback, calibration, recording, timing) {
      search.has(earliest(playback, timing, recording)) and every index in members {
        offset.has(timing.of(playback.frames[index]) - earliest(playback, timing, recording))
      }
    }
  }

  for at, index in members {
    invariant every member in fitting + outliers {
      recording.has(member.index) and member.part == 0
    }

    invariant every done in members[..at] {
      any member in fitting + outliers { member.index == done }
    }

    invariant every timing: Timing {
      if is_timing(playback, calibration, recording, timing) {
        outliers.is_empty()
          and starts.has(earliest(playback, timing, recording))
          and every member in fitting { member.times.has(timing.of(playback.frames[member.index])) }
      }
    }

    found = calibration.solve(playback.frames[index], starts.after(offset).intersection(search))
    if found.is_empty() {
      outliers.push(Narrowed { index, times: calibration.solve(playback.frames[index], search) })
    } else {
      starts = starts.intersection(found.after(offset.reversed()))
      fitting.push(Narrowed { index, times: found })
    }
  }

  is_trusted = outliers.is_empty() or playback.frames[members[0]].known_time is not none
  stretches = starts.after(offset)
  for edit member in fitting {
    member.times = member.times.intersection(stretches)
    member.is_trusted = is_trusted
  }

  fitting + outliers
}
