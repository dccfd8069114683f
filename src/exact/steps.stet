// Finds how much time may have passed between two frames' stamps, if tick rates are exact.
import ../input { Frame, Playback }
import ../links { Explanation }
import ../windows { Times, Window }

// True if the counter at `index` may run steadily from one frame at `start` to the other at `end`.
pub spec fn may_run(
  playback: Playback,
  index: Int,
  earlier: Frame,
  later: Frame,
  start: Int,
  end: Int,
) -> Bool {
  0 <= index < playback.counters.size
    and index < earlier.readings.size
    and index < later.readings.size
    and playback.counters[index].may_run(earlier.readings[index], later.readings[index], start, end)
}

pub spec fn all_may_run(
  playback: Playback,
  earlier: Frame,
  later: Frame,
  start: Int,
  end: Int,
) -> Bool {
  every index in 0..playback.counters.size { may_run(playback, index, earlier, later, start, end) }
}

// True if none of the counters that the explanation blames can run steadily over any of its steps.
pub spec fn is_fair(
  explanation: Explanation,
  playback: Playback,
  earlier: Frame,
  later: Frame,
) -> Bool {
  every index in explanation.reset {
    every start: Int, end: Int {
      if end >= start and explanation.steps.has(end - start) {
        not may_run(playback, index, earlier, later, start, end)
      }
    }
  }
}

// Returns the lengths in `step` over which every counter may run from the one frame to the other.
pub fn steady(playback: Playback, earlier: Frame, later: Frame, step: Window) -> Times {
  claim every start: Int, end: Int {
    if end >= start
        and step.has(end - start)
        and all_may_run(playback, earlier, later, start, end) {
      result.has(end - start)
    }
  }

  var lengths = Times.of(step)
  for index, counter in playback.counters {
    lengths = counter.steady_steps(earlier.readings[index], later.readings[index], lengths)
    if lengths.is_empty() { break }
  }

  lengths
}

// Splits the possible steps by which counters would have to reset over them. No step is in two
// explanations, so there isn't one for every subset of the counters.
pub fn explain(
  playback: Playback,
  earlier: Frame,
  later: Frame,
  step: Window,
) -> List<Explanation> {
  claim every each in result {
    is_fair(each, playback, earlier, later) and not each.steps.is_empty()
  }

  var explanations: List<Explanation> = [Explanation { reset: [], steps: Times.of(step) }]
  for index, counter in playback.counters {
    invariant every each in explanations {
      is_fair(each, playback, earlier, later) and not each.steps.is_empty()
    }

    var refined = List<Explanation>()
    for each in explanations {
      invariant every done in refined { is_fair(done, playback, earlier, later) }

      steady = counter.steady_steps(earlier.readings[index], later.readings[index], each.steps)
      unsteady = counter.steps_with_reset(later.readings[index], each.steps.without(steady))
      refined.push(Explanation { reset: each.reset, steps: steady })
      refined.push(Explanation { reset: each.reset + [index], steps: unsteady })
    }

    refined.retain(each => not each.steps.is_empty())
    explanations = refined
  }

  explanations
}
