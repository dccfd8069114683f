// Compares two neighbors' readings with each other. This needs no calibration, so it finds resets
// and damaged stamps that no known frame is near.
import ./counters { Ticks }
import ./drifting/advances
import ./input { Frame, Playback }
import ./times { Times, Window }

// One way to get from a frame's readings to the next frame's.
pub data Explanation {
  reset: List<Size>,  // the counters that would have to reset, by index
  steps: Times,       // the time that may pass
}

pub type Link =
  | steady
  | reset(List<Explanation>)  // all of those that need the fewest counters to reset
  | unexplained

// True if the setup allows this much time between two frames of a recording.
pub spec fn is_step(playback: Playback, earlier: Frame, later: Frame, length: Int) -> Bool {
  earlier.position is some(from)
    and later.position is some(to)
    and from <= to
    and (to - from) * playback.frame_step.first <= length <= (to - from) * playback.frame_step.last
    and length <= playback.search.last - playback.search.first
}

// True if the counter at `index` may run steadily from one frame at `start` to the other at `end`.
pub spec fn may_run(
  playback: Playback,
  index: Int,
  earlier: Frame,
  later: Frame,
  start: Int,
  end: Int,
) -> Bool {
  0 <= index < playback.counters.size
    and index < earlier.readings.size
    and index < later.readings.size
    and playback.counters[index].may_run(earlier.readings[index], later.readings[index], start, end)
}

// True if, over a step of this length, a clock that drifts can advance by an amount that takes
// every counter from the one frame's reading to the other's.
pub spec fn fits(playback: Playback, from: Frame, to: Frame, length: Int) -> Bool {
  any advance: Int { fits_by(playback, from, to, length, advance) }
}

pub spec fn fits_by(playback: Playback, from: Frame, to: Frame, length: Int, advance: Int) -> Bool {
  playback.drift.allows(length, advance)
    and advances.is_steady(playback.counters, [], from.readings, to.readings, advance)
}

// True if the two frames may be an allowed step apart, with no reset between them.
pub spec fn may_be_steady(playback: Playback, earlier: Frame, later: Frame) -> Bool {
  if not playback.drift.is_zero() {
    return any start: Int, end: Int {
      is_step(playback, earlier, later, end - start) and fits(playback, earlier, later, end - start)
    }
  }

  any start: Int, end: Int {
    is_step(playback, earlier, later, end - start) and every index in 0..playback.counters.size {
      may_run(playback, index, earlier, later, start, end)
    }
  }
}

// True if the frames are in this order in one recording, and can't both be right with no reset.
pub spec fn disagree(playback: Playback, earlier: Frame, later: Frame) -> Bool {
  earlier.recording == later.recording
    and earlier.position is some(from)
    and later.position is some(to)
    and from <= to
    and not may_be_steady(playback, earlier, later)
}

pub spec fn all_agree(playback: Playback) -> Bool {
  every earlier in playback.frames {
    every later in playback.frames { not disagree(playback, earlier, later) }
  }
}

// True if none of the counters that it blames can run steadily over any of its steps.
pub spec fn Explanation.is_fair(self, playback: Playback, earlier: Frame, later: Frame) -> Bool {
  every index in @reset {
    every start: Int, end: Int {
      if end >= start and @steps.has(end - start) {
        not may_run(playback, index, earlier, later, start, end)
      }
    }
  }
}

// Returns the time that may pass between two frames of a recording, or none if it's too long to
// fit in the search.
pub fn step_between(playback: Playback, earlier: Frame, later: Frame) -> Window? {
  claim every length: Int {
    if is_step(playback, earlier, later, length) { result is some(step) and step.has(length) }
  }

  (some(from), some(to)) = (earlier.position, later.position) else panic("a chain has positions")
  positions = i128(to - from)
  longest = playback.search.last - playback.search.first
  first = try Int.of(positions * playback.frame_step.first)
  Window.between(first, Int(min(positions * playback.frame_step.last, longest)))
}

// Returns how far a clock that drifts may have advanced between two frames, over one of these steps
// and with no reset.
pub fn steady_advances(playback: Playback, from: Frame, to: Frame, steps: Window) -> Times {
  claim every length: Int, advance: Int {
    if steps.has(length) and fits_by(playback, from, to, length, advance) { result.has(advance) }
  }

  candidates = Times.of(playback.drift.advances_over(steps))
  advances.steady(playback.counters, [], from.readings, to.readings, candidates)
}

pub fn is_steady(playback: Playback, earlier: Frame, later: Frame) -> Bool {
  claim if may_be_steady(playback, earlier, later) { result }

  step = step_between(playback, earlier, later) else return false
  if not playback.drift.is_zero() {
    return not steady_advances(playback, earlier, later, step).is_empty()
  }

  var steps = Times.of(step)
  for index, counter in playback.counters {
    invariant every start: Int, end: Int {
      if is_step(playback, earlier, later, end - start)
          and every each in 0..playback.counters.size {
            may_run(playback, each, earlier, later, start, end)
          } {
        steps.has(end - start)
      }
    }

    steps = counter.steady_steps(earlier.readings[index], later.readings[index], steps)
  }

  not steps.is_empty()
}

pub fn between(playback: Playback, earlier: Frame, later: Frame) -> Link {
  claim if may_be_steady(playback, earlier, later) { result is :steady }
  claim if result is :reset(explanations) {
    every each in explanations {
      (each.is_fair(playback, earlier, later) or not playback.drift.is_zero())
        and not each.steps.is_empty()
    }
  }

  if is_steady(playback, earlier, later) { return :steady }

  step = step_between(playback, earlier, later) else return :unexplained
  explanations = if playback.drift.is_zero() {
    explain(playback, earlier, later, step)
  } else {
    explain_with_drift(playback, earlier, later, step)
  }

  fewest = explanations.map(each => each.reset.size).min() else return :unexplained
  :reset(explanations.filter(each => each.reset.size == fewest))
}

// Returns the steps during which every counter may have been zeroed at one instant, before `later`.
pub fn reboot_steps(playback: Playback, later: Frame, step: Window) -> Times {
  within_step = Window.between(0, step.last) else return Times.empty()
  var since_reboot = Times.of(within_step)
  if playback.drift.is_zero() {
    for index, counter in playback.counters {
      since_reboot = counter.steady_steps(0, later.readings[index], since_reboot)
    }
  } else {
    zeroed = Frame { ..later, readings: later.readings.map(_ => Ticks(0)) }
    since_reboot = playback.drift.steps_for(steady_advances(playback, zeroed, later, within_step))
  }

  since_reboot.after(within_step).intersection(Times.of(step))
}

// Splits the possible steps by which counters would have to reset over them. No step is in two
// explanations, so there isn't one for every subset of the counters.
fn explain(playback: Playback, earlier: Frame, later: Frame, step: Window) -> List<Explanation> {
  claim every each in result {
    each.is_fair(playback, earlier, later) and not each.steps.is_empty()
  }

  var explanations: List<Explanation> = [Explanation { reset: [], steps: Times.of(step) }]
  for index, counter in playback.counters {
    invariant every each in explanations {
      each.is_fair(playback, earlier, later) and not each.steps.is_empty()
    }

    var refined = List<Explanation>()
    for each in explanations {
      invariant every done in refined { done.is_fair(playback, earlier, later) }

      steady = counter.steady_steps(earlier.readings[index], later.readings[index], each.steps)
      unsteady = counter.steps_with_reset(later.readings[index], each.steps.without(steady))
      refined.push(Explanation { reset: each.reset, steps: steady })
      refined.push(Explanation { reset: each.reset + [index], steps: unsteady })
    }

    refined.retain(each => not each.steps.is_empty())
    explanations = refined
  }

  explanations
}

// The same for a clock that drifts, whose advances are split in place of the steps. So here one
// step can be in several explanations.
pub fn explain_with_drift(
  playback: Playback,
  earlier: Frame,
  later: Frame,
  step: Window,
) -> List<Explanation> {
  claim every each in result { not each.steps.is_empty() }

  candidates = Times.of(playback.drift.advances_over(step))
  var explanations = List<Explanation>()
  for split in advances.splits(playback.counters, earlier.readings, later.readings, candidates) {
    var amounts = copy split.amounts
    for index in split.reset {
      amounts = playback.counters[index].steps_with_reset(later.readings[index], amounts)
    }

    steps = playback.drift.steps_for(amounts).intersection(Times.of(step))
    if not steps.is_empty() { explanations.push(Explanation { reset: split.reset, steps }) }
  }

  explanations
}
