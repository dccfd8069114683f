// Compares two neighbors' readings with each other. This needs no calibration, so it finds resets
// and damaged stamps that no known frame is near.
import ./counters { Ticks }
import ./drifting/stamps
import ./exact/steps
import ./input { Frame, Playback }
import ./windows { Times, Window }

// One way to get from a frame's readings to the next frame's.
pub data Explanation {
  reset: List<Size>,  // the counters that would have to reset, by index
  steps: Times,       // the time that may pass
}

pub type Link =
  | steady
  | reset(List<Explanation>)  // all of those that need the fewest counters to reset
  | unexplained

// True if the setup allows this much time between two frames of a recording.
pub spec fn is_step(playback: Playback, earlier: Frame, later: Frame, length: Int) -> Bool {
  earlier.position is some(from)
    and later.position is some(to)
    and from <= to
    and (to - from) * playback.frame_step.first <= length <= (to - from) * playback.frame_step.last
    and length <= playback.search.last - playback.search.first
}

// True if the two frames may be an allowed step apart, with no reset between them.
pub spec fn may_be_steady(playback: Playback, earlier: Frame, later: Frame) -> Bool {
  any start: Int, end: Int {
    is_step(playback, earlier, later, end - start)
      and if playback.drift.is_zero() {
        steps.all_may_run(playback, earlier, later, start, end)
      } else {
        stamps.fits(playback, earlier, later, end - start)
      }
  }
}

// True if the frames are in this order in one recording, and can't both be right with no reset.
pub spec fn disagree(playback: Playback, earlier: Frame, later: Frame) -> Bool {
  earlier.recording == later.recording
    and earlier.position is some(from)
    and later.position is some(to)
    and from <= to
    and not may_be_steady(playback, earlier, later)
}

pub spec fn all_agree(playback: Playback) -> Bool {
  every earlier in playback.frames {
    every later in playback.frames { not disagree(playback, earlier, later) }
  }
}

// Returns the time that may pass between two frames of a recording, or none if it's too long to
// fit in the search.
pub fn step_between(playback: Playback, earlier: Frame, later: Frame) -> Window? {
  claim every length: Int {
    if is_step(playback, earlier, later, length) { result is some(step) and step.has(length) }
  }

  (some(from), some(to)) = (earlier.position, later.position) else panic("a chain has positions")
  positions = i128(to - from)
  longest = playback.search.last - playback.search.first
  first = try Int.of(positions * playback.frame_step.first)
  Window.between(first, Int(min(positions * playback.frame_step.last, longest)))
}

pub fn is_steady(playback: Playback, earlier: Frame, later: Frame) -> Bool {
  claim if may_be_steady(playback, earlier, later) { result }

  step = step_between(playback, earlier, later) else return false
  if playback.drift.is_zero() {
    not steps.steady(playback, earlier, later, step).is_empty()
  } else {
    not stamps.steady_advances(playback, earlier, later, step).is_empty()
  }
}

pub fn between(playback: Playback, earlier: Frame, later: Frame) -> Link {
  claim if may_be_steady(playback, earlier, later) { result is :steady }
  claim if result is :reset(explanations) {
    every each in explanations {
      (steps.is_fair(each, playback, earlier, later) or not playback.drift.is_zero())
        and not each.steps.is_empty()
    }
  }

  if is_steady(playback, earlier, later) { return :steady }

  step = step_between(playback, earlier, later) else return :unexplained
  explanations = if playback.drift.is_zero() {
    steps.explain(playback, earlier, later, step)
  } else {
    stamps.explain(playback, earlier, later, step)
  }

  fewest = explanations.map(each => each.reset.size).min() else return :unexplained
  :reset(explanations.filter(each => each.reset.size == fewest))
}

// Returns the steps during which every counter may have been zeroed at one instant, before `later`.
pub fn reboot_steps(playback: Playback, later: Frame, step: Window) -> Times {
  within_step = Window.between(0, step.last) else return Times.empty()
  zeroed = Frame { ..later, readings: later.readings.map(_ => Ticks(0)) }
  since_reboot = if playback.drift.is_zero() {
    steps.steady(playback, zeroed, later, within_step)
  } else {
    playback.drift.steps_for(stamps.steady_advances(playback, zeroed, later, within_step))
  }

  since_reboot.after(within_step).intersection(Times.of(step))
}

// Returns when `later` can be, if `earlier` is at one of these times.
pub fn reach_forward(playback: Playback, earlier: Frame, times: Times, later: Frame) -> Times {
  claim every start: Int, end: Int {
    if times.has(start) and is_step(playback, earlier, later, end - start) { result.has(end) }
  }

  step = step_between(playback, earlier, later) else return Times.empty()
  times.after(step)
}

// Returns when `earlier` can be, if `later` is at one of these times.
pub fn reach_back(playback: Playback, earlier: Frame, later: Frame, times: Times) -> Times {
  claim every start: Int, end: Int {
    if times.has(end) and is_step(playback, earlier, later, end - start) { result.has(start) }
  }

  step = step_between(playback, earlier, later) else return Times.empty()
  times.after(step.reversed())
}
