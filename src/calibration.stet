// What's known of the recorder's clock, by which frames are solved. This module only chooses
// between the two kinds of clock. One with exact rates is worked out in exact/, and one that drifts
// in drifting/.
import ./drifting/pairs
import ./drifting/stamps
import ./drifting/stretches { Course }
import ./exact/dials { Dial, Panel }
import ./exact/phases
import ./input { Frame, Playback }
import ./sightings { Extent, Lifetime, Sighting, are_in_time_order, are_known }
import ./windows { Times, Window }

// With exact rates each counter is followed by itself. A clock that drifts is followed as a whole.
pub type Calibration = exact(Panel) | drifting(Course)

pub spec fn Calibration.is_for(self, playback: Playback) -> Bool {
  match self {
    :exact(panel) => playback.drift.is_zero() and panel.is_for(playback)
    :drifting(course) => not playback.drift.is_zero()
      and course.counters == playback.counters
      and course.drift == playback.drift
      and course.search == playback.search
  }
}

// True if it allows what the known frames do, as far as they agree with each other.
pub spec fn Calibration.is_by_known(self, playback: Playback) -> Bool {
  match self {
    :exact(panel) => panel.is_by_known(playback)
    :drifting(course) => not stamps.known_frames_fit(playback) or course.is_by_known(playback)
  }
}

// True if the time reproduces every one of the frame's readings, and is its known time if it has
// one.
pub spec fn Calibration.allows(self, frame: Frame, time: Int) -> Bool {
  (frame.known_time is none or frame.known_time == time) and match self {
    :exact(panel) => panel.reproduces(frame, time)
    :drifting(course) => if frame.known_time is none {
      course.allows(frame, time)
    } else {
      course.search.has(time)
    }
  }
}

// Fails if known frames disagree in a way that no reset explains, as when a time was mistyped.
pub fn check_known_frames(playback: Playback) {
  claim if playback.drift.is_zero()
      and every index in 0..playback.counters.size { phases.known_frames_agree(playback, index) } {
    succeeds
  }

  claim if not playback.drift.is_zero() and stamps.known_frames_fit(playback) { succeeds }

  if playback.drift.is_zero() {
    phases.check_streaks(playback)
  } else {
    pairs.check_misfits(playback)
  }
}

// The sightings have to be in order of time, here and in the two below.
pub fn Calibration.new(playback: Playback, sightings: [Sighting]) -> Calibration {
  claim result.is_for(playback)
  claim if playback.is_valid() and are_known(playback, sightings) and are_in_time_order(sightings) {
    result.is_by_known(playback)
  }

  if playback.drift.is_zero() {
    :exact(Panel(playback, sightings))
  } else {
    :drifting(Course(playback, sightings, :at_reboots))
  }
}

// This is for as long as some jump is still open, so that the sightings beside it are missing.
pub fn Calibration.provisional(playback: Playback, sightings: [Sighting]) -> Calibration {
  claim result.is_for(playback)

  if playback.drift.is_zero() {
    :exact(Panel(playback, sightings))
  } else {
    :drifting(Course(playback, sightings, :where_sightings_disagree))
  }
}

// Sightings can seem to agree across a reset that moves a counter only a little. So this one lets a
// reset be between any two of them.
pub fn Calibration.loose(playback: Playback, sightings: [Sighting]) -> Calibration {
  if playback.drift.is_zero() {
    :exact(Panel.loose(playback, sightings))
  } else {
    :drifting(Course(playback, sightings, :everywhere))
  }
}

// Adds the new phases that each of these sightings would show, without ruling out any other.
pub fn Calibration.suppose(edit self, playback: Playback, seen: [Sighting], lifetime: Lifetime) {
  claim every other: Playback {
    if (old self).is_for(other) { @is_for(other) }
  }

  match edit self {
    :exact(panel) => panel.suppose(seen, lifetime)
    :drifting(course) => course.suppose(playback, seen, lifetime)
  }
}

// Returns the times between sightings that show no reset.
pub fn Calibration.confirmed(self, search: Window) -> Times {
  match self {
    :exact(panel) => panel.confirmed(search)
    :drifting(course) => course.confirmed
  }
}

// Solves a frame's remainder equations: keeps the times that reproduce all of its readings.
pub fn Calibration.solve(self, frame: Frame, take candidates: Times) -> Times {
  claim every time: Int {
    result.has(time) == ((old candidates).has(time) and @allows(frame, time))
  }

  if frame.known_time is some(time) {
    candidates = candidates.intersection(Times.of(Window.at(time)))

    // With drift, a known frame's stamp is what gives the clock's reading at its time.
    if self is :drifting(course) { return candidates.intersection(Times.of(course.search)) }
  }

  @solve_others(frame, [], candidates)
}

// Keeps the times that reproduce the readings of every counter that isn't in `ignored`.
pub fn Calibration.solve_others(
  self,
  frame: Frame,
  ignored: [Size],
  take candidates: Times,
) -> Times {
  claim if ignored.is_empty() and self is :exact(panel) {
    every time: Int {
      result.has(time) == ((old candidates).has(time) and panel.reproduces(frame, time))
    }
  }

  claim if ignored.is_empty() and self is :drifting(course) {
    every time: Int {
      result.has(time) == ((old candidates).has(time) and course.allows(frame, time))
    }
  }

  match self {
    :exact(panel) => panel.solve_others(frame, ignored, candidates)
    :drifting(course) => course.solve_others(frame, ignored, candidates)
  }
}

// Keeps the times that reproduce these counters' readings, in that part of a phase's time.
pub fn Calibration.solve_counters(
  self,
  frame: Frame,
  indexes: [Size],
  extent: Extent,
  take candidates: Times,
) -> Times {
  match self {
    :exact(panel) => panel.solve_counters(frame, indexes, extent, candidates)
    :drifting(course) => course.solve_counters(frame, indexes, extent, candidates)
  }
}

// This is for claims. A clock that drifts has none.
pub spec fn Calibration.dials(self) -> [Dial] {
  if self is :exact(panel) { panel.dials } else { [] }
}
