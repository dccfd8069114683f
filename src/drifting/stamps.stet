// Finds how much time may have passed between two frames' stamps, if the clock drifts.
import ../input { Frame, Playback }
import ../links { Explanation }
import ../windows { Times, Window }
import ./advances

// True if, over a step of this length, a clock that drifts can advance by an amount that takes
// every counter from the one frame's reading to the other's.
pub spec fn fits(playback: Playback, from: Frame, to: Frame, length: Int) -> Bool {
  any advance: Int { fits_by(playback, from, to, length, advance) }
}

pub spec fn fits_by(playback: Playback, from: Frame, to: Frame, length: Int, advance: Int) -> Bool {
  playback.drift.allows(length, advance)
    and advances.is_steady(playback.counters, [], from.readings, to.readings, advance)
}

// True if every two known frames fit each other.
pub spec fn known_frames_fit(playback: Playback) -> Bool {
  every from in playback.frames {
    every to in playback.frames {
      if from.known_time is some(start) and to.known_time is some(end) {
        fits(playback, from, to, end - start)
      }
    }
  }
}

pub spec fn fits_all_known(playback: Playback, frame: Frame, time: Int) -> Bool {
  every known in playback.frames {
    if known.known_time is some(given) { fits(playback, known, frame, time - given) }
  }
}

// True if no known frame is on the way from `given` to `time`, or at the end of it.
pub spec fn is_nearest(playback: Playback, given: Int, time: Int) -> Bool {
  every other in playback.frames {
    if other.known_time is some(between) {
      not (given < between <= time or time <= between < given)
    }
  }
}

// True if the time fits the nearest known frame on each side, or one of them where several tie.
pub spec fn fits_nearest_known(playback: Playback, frame: Frame, time: Int) -> Bool {
  every nearest in playback.frames {
    if nearest.known_time is some(given) and is_nearest(playback, given, time) {
      any known in playback.frames {
        known.known_time == given and fits(playback, known, frame, time - given)
      }
    }
  }
}

// Returns how far the clock may have advanced between two frames, over one of these steps and with
// no reset.
pub fn steady_advances(playback: Playback, from: Frame, to: Frame, steps: Window) -> Times {
  claim every length: Int, advance: Int {
    if steps.has(length) and fits_by(playback, from, to, length, advance) { result.has(advance) }
  }

  candidates = Times.of(playback.drift.advances_over(steps))
  advances.steady(playback.counters, [], from.readings, to.readings, candidates)
}

// Splits the clock's possible advances by which counters would have to reset over them. A step
// allows many advances, so it can be in several explanations.
pub fn explain(
  playback: Playback,
  earlier: Frame,
  later: Frame,
  step: Window,
) -> List<Explanation> {
  claim every each in result { not each.steps.is_empty() }

  candidates = Times.of(playback.drift.advances_over(step))
  var explanations = List<Explanation>()
  for split in advances.splits(playback.counters, earlier.readings, later.readings, candidates) {
    var amounts = copy split.amounts
    for index in split.reset {
      amounts = playback.counters[index].steps_with_reset(later.readings[index], amounts)
    }

    steps = playback.drift.steps_for(amounts).intersection(Times.of(step))
    if not steps.is_empty() { explanations.push(Explanation { reset: split.reset, steps }) }
  }

  explanations
}
