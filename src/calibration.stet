// Works out each counter's phase from frames whose times are known, and solves other frames by it.
import ./counters { Arc, Counter, Ticks }
import ./drifting/pairs
import ./drifting/stamps
import ./drifting/stretches { Course, Excused, Leeway }
import ./input { Frame, Playback }
import ./sightings { Sighting, are_in_time_order, are_known, disagreement, known_sightings }
import ./times { Times, Window }

part proofs/calibration

// The sightings from `first` to `last`, between which a counter may have run without a reset.
pub data Run { first: Size, last: Size, phases: Arc }

// What's known of a counter between two resets. The exact instant of a reset is unknown, so the
// spans on either side of it overlap.
pub data Setting { phases: Arc, span: Window, first_seen: Window, last_seen: Window }

// How much of a setting's span to use.
pub type Extent = whole | before_first_seen | after_last_seen

pub data Dial { counter: Counter, settings: List<Setting> }

// A clock with exact rates has a dial for each counter. One that drifts is followed as a whole.
pub type Calibration = exact(List<Dial>) | drifting(Course)

pub fn phases_of(sighting: Sighting, counter: Counter, index: Size) -> Arc {
  claim every phase: Int {
    if allows_phase(sighting, counter, index, phase) { counter.is_on(result, phase) }
  }

  counter.phases_showing(sighting.frame.readings[index], sighting.time)
}

// The same phases, each taken modulo the counter's size.
pub fn phase_set(sighting: Sighting, counter: Counter, index: Size) -> Times {
  claim every phase: Int {
    if allows_phase(sighting, counter, index, phase) { result.has(phase.floor_mod(counter.size)) }
  } by {
    arc = phases_of(sighting, counter, index)
    counters.offsets_add(phase, arc.start, 0, counter.size)
    counters.offsets_add(phase.floor_mod(counter.size), arc.start, 0, counter.size)
  }

  counter.remainders(phases_of(sighting, counter, index))
}

// True if the counter at `index` reproduces every known frame with this one phase.
pub spec fn fits_known(playback: Playback, index: Int, phase: Int) -> Bool {
  0 <= index < playback.counters.size and every frame in playback.frames {
    if frame.known_time is some(time) {
      index < frame.readings.size
        and playback.counters[index].is_within_jitter(frame.readings[index], phase, time)
    }
  }
}

pub spec fn known_frames_agree(playback: Playback, index: Int) -> Bool {
  any phase: Int { fits_known(playback, index, phase) }
}

// True if the time is in the search, and the counter at `index` may show this reading then, with a
// phase that reproduces every known frame too.
pub spec fn follows_from_known(playback: Playback, index: Int, reading: Int, time: Int) -> Bool {
  0 <= index < playback.counters.size
    and playback.search.has(time)
    and any phase in 0..playback.counters[index].size {
      fits_known(playback, index, phase)
        and playback.counters[index].is_within_jitter(reading, phase, time)
    }
}

// True if each counter that the known frames agree on has just the phases that they allow. With
// drift, a time is allowed if it fits all of those frames, and only if it fits the nearest.
pub spec fn Calibration.is_by_known(self, playback: Playback) -> Bool {
  match self {
    :exact(dials) => every index, dial in dials { dial.is_by_known(playback, index) }
    :drifting(course) => not stamps.known_frames_fit(playback) or course.is_by_known(playback)
  }
}

pub spec fn Dial.is_by_known(self, playback: Playback, index: Int) -> Bool {
  not known_frames_agree(playback, index) or every reading: Int, time: Int {
    @reproduces(reading, time) == follows_from_known(playback, index, reading, time)
  }
}

// True if the counter at `index` may show the frame's reading with this phase, at some time in the
// sighting's window.
pub spec fn allows_phase(sighting: Sighting, counter: Counter, index: Int, phase: Int) -> Bool {
  0 <= index < sighting.frame.readings.size and any time: Int {
    sighting.time.has(time)
      and counter.is_within_jitter(sighting.frame.readings[index], phase, time)
  }
}

// True if the counter at `index` may have kept this phase through all of the sightings.
pub spec fn all_allow(sightings: [Sighting], counter: Counter, index: Int, phase: Int) -> Bool {
  every sighting in sightings {
    allows_phase(sighting, counter, index, phase) and sighting.just_reset.is_empty()
  }
}

// Splits sightings that are in order of time wherever the counter at `index` changes its phase.
pub fn steady_runs(counter: Counter, index: Size, sightings: [Sighting]) -> List<Run> {
  claim are_runs(result, sightings.size)

  // A run's phases all reproduce each of its sightings that has an exact time.
  claim if 4 * counter.jitter < counter.size {
    every run in result { run.respects(counter, index, sightings) }
  }

  // Sightings that one phase fits are one run, which has that phase.
  claim every phase: Int {
    if sightings.size > 0 and all_allow(sightings, counter, index, phase) {
      result.size == 1 and counter.is_on(result[0].phases, phase)
    }
  }

  var runs = List<Run>()
  for at, sighting in sightings {
    invariant are_runs(runs, at)
    invariant if 4 * counter.jitter < counter.size {
      every run in runs { run.respects(counter, index, sightings) }
    }

    phases = phases_of(sighting, counter, index)
    if runs.last() is some(run)
        and not sighting.just_reset.has(index)
        and counter.common_phases(run.phases, phases) is some(common) {
      prove if 4 * counter.jitter < counter.size {
        every earlier in run.first..=run.last { bounds(sightings[earlier], counter, index, common) }
      } by {
        prove every earlier in run.first..=run.last {
          bounds(sightings[earlier], counter, index, common)
        } by {
          still_bounds(sightings[earlier], counter, index, run.phases, common)
        }
      }

      prove if 4 * counter.jitter < counter.size { bounds(sighting, counter, index, common) }
      runs[runs.size - 1] = Run { first: run.first, last: at, phases: common }
    } else {
      runs.push(Run { first: at, last: at, phases })
    }
  }

  runs
}

// Returns the latest sighting that shares no phase with all those after it, so that the counter
// must have reset since. There has to be one.
pub fn last_before_reset(counter: Counter, index: Size, sightings: [Sighting]) -> Size {
  claim result < sightings.size
  claim every phase: Int {
    any at in result..sightings.size { not allows_phase(sightings[at], counter, index, phase) }
  }

  var phases = phase_set(sightings[sightings.size - 1], counter, index)
  for at, sighting in reverse sightings {
    invariant every phase: Int {
      if allows_phase(sightings[sightings.size - 1], counter, index, phase)
          and every later in at..sightings.size {
            allows_phase(sightings[later], counter, index, phase)
          } {
        phases.has(phase.floor_mod(counter.size))
      }
    }

    phases = phases.intersection(phase_set(sighting, counter, index))
    if phases.is_empty() { return at }
  }

  panic("no one phase fits these sightings")
}

// Fails if known frames disagree in a way that no reset explains, as when a time was mistyped.
pub fn check_known_frames(playback: Playback) {
  claim if playback.drift.is_zero()
      and every index in 0..playback.counters.size { known_frames_agree(playback, index) } {
    succeeds
  }

  claim if not playback.drift.is_zero() and stamps.known_frames_fit(playback) { succeeds }

  known = known_sightings(playback)
  prove if stamps.known_frames_fit(playback) {
    every earlier in known {
      every later in known { pairs.may_fit(playback, earlier, later) }
    }
  } by {
    prove every earlier in known {
      every later in known { pairs.may_fit(playback, earlier, later) }
    } by {
      prove earlier.time.has(earlier.time.first) and later.time.has(later.time.first)
    }
  }

  if not playback.drift.is_zero() { return pairs.check_known_frames(playback, known) }

  for index, counter in playback.counters {
    prove every phase: Int {
      if fits_known(playback, index, phase) { all_allow(known, counter, index, phase) }
    }

    for run in steady_runs(counter, index, known)[1..] {
      later = known[run.first]
      earlier = known[last_before_reset(counter, index, known[..=run.first])]
      ticks = counter.ticks_at(later.time.first) - counter.ticks_at(earlier.time.first)
      if later.time == earlier.time or ticks < counter.ticks_to_reach(later.frame.readings[index]) {
        fail disagreement(earlier, later, counter)
      }
    }
  }
}

pub spec fn Calibration.is_for(self, playback: Playback) -> Bool {
  match self {
    :exact(dials) => playback.drift.is_zero()
      and dials.size == playback.counters.size
      and every index, dial in dials { dial.counter == playback.counters[index] }
    :drifting(course) => not playback.drift.is_zero()
      and course.counters == playback.counters
      and course.drift == playback.drift
      and course.search == playback.search
  }
}

// The sightings have to be in order of time. The leeway is only for a clock that drifts.
pub fn Calibration.new(
  playback: Playback,
  sightings: [Sighting],
  leeway: Leeway = :at_reboots,
) -> Calibration {
  claim result.is_for(playback)
  claim if playback.is_valid()
      and are_known(playback, sightings)
      and are_in_time_order(sightings)
      and leeway is :at_reboots {
    result.is_by_known(playback)
  }

  if not playback.drift.is_zero() { return :drifting(Course(playback, sightings, leeway)) }

  var dials = List<Dial>()
  for index, counter in playback.counters {
    runs = steady_runs(counter, index, sightings)
    settings = runs.map(run => setting_of(run, sightings, playback.search))
    dial = Dial { counter, settings }
    prove if playback.is_valid()
        and are_known(playback, sightings)
        and known_frames_agree(playback, index) {
      dial.is_by_known(playback, index)
    } by {
      prove every phase: Int {
        if fits_known(playback, index, phase) { all_allow(sightings, counter, index, phase) }
      }

      run_fits_known(playback, index, sightings, runs[0])
      one_setting_is_by_known(playback, index, dial)
    }

    dials.push(dial)
  }

  :exact(dials)
}

// Sightings can seem to share a phase across a reset that moves it only a little. So here a setting
// has every phase that any one of its sightings allows, and may end or begin between two of them.
pub fn Calibration.loose(playback: Playback, sightings: [Sighting]) -> Calibration {
  if not playback.drift.is_zero() { return :drifting(Course(playback, sightings, :everywhere)) }

  var dials = List<Dial>()
  for index, counter in playback.counters {
    settings = steady_runs(counter, index, sightings).map(run => {
      Setting { span, first_seen, last_seen, .. } = setting_of(run, sightings, playback.search)
      arcs = sightings[run.first..=run.last].map(sighting => phases_of(sighting, counter, index))
      phases = counter.widened(run.phases, arcs)
      Setting { phases, span, first_seen: last_seen, last_seen: first_seen }
    })

    dials.push(Dial { counter, settings })
  }

  :exact(dials)
}

fn setting_of(run: Run, sightings: [Sighting], search: Window) -> Setting {
  first = if run.first == 0 { search.first } else { sightings[run.first - 1].time.first }
  last = if sightings.get(run.last + 1) is some(next) { next.time.last } else { search.last }
  Setting {
    phases: run.phases,
    span: Window { first, last },
    first_seen: sightings[run.first].time,
    last_seen: sightings[run.last].time,
  }
}

// Allows each of these counters one more setting during `span`, without ruling out any other.
pub fn Calibration.allow(edit self, indexes: [Size], seen: Sighting, span: Window) {
  claim every playback: Playback {
    if (old self).is_for(playback) { @is_for(playback) }
  }

  match edit self {
    :exact(dials) => for index in indexes { dials[index].allow(index, seen, span) }
    :drifting(course) => course.allow(seen, span)
  }
}

fn Dial.allow(edit self, index: Size, seen: Sighting, span: Window) {
  var phases = phases_of(seen, @counter, index)
  phases.start = phases.start.floor_mod(@counter.size)

  // Each repeat of the counters suggests the same phases again.
  for edit setting in @settings {
    if setting.phases == phases and setting.span.overlap(span) is not none {
      setting.span = Window {
        first: min(setting.span.first, span.first),
        last: max(setting.span.last, span.last),
      }

      return
    }
  }

  @settings.push(Setting { phases, span, first_seen: seen.time, last_seen: seen.time })
}

// Returns the times at which every counter is between two sightings of one setting.
pub fn Calibration.confirmed(self, search: Window) -> Times {
  dials = match self {
    :exact(dials) => dials
    :drifting(course) => return course.confirmed
  }

  var confirmed = Times.of(search)
  for dial in dials {
    seen = dial.settings.map(setting => Window {
      first: setting.first_seen.first,
      last: setting.last_seen.last,
    })

    confirmed = confirmed.intersection(Times.of_all(seen))
  }

  confirmed
}

fn Setting.window(self, extent: Extent) -> Window {
  match extent {
    :whole => @span
    :before_first_seen => Window { first: @span.first, last: @first_seen.last }
    :after_last_seen => Window { first: @last_seen.first, last: @span.last }
  }
}

// With drift, a counter that's past its last sighting is one that needn't fit a later one.
fn Extent.excusing(self, indexes: [Size]) -> Excused {
  match self {
    :whole => Excused {}
    :before_first_seen => Excused { earlier: indexes }
    :after_last_seen => Excused { later: indexes }
  }
}

pub spec fn Dial.reproduces(self, reading: Int, time: Int) -> Bool {
  any setting in @settings {
    setting.span.has(time) and @counter.may_show(reading, setting.phases, time)
  }
}

// True if the time reproduces every one of the frame's readings, and is its known time if it has
// one.
pub spec fn Calibration.allows(self, frame: Frame, time: Int) -> Bool {
  (frame.known_time is none or frame.known_time == time) and match self {
    :exact(dials) => reproduce_all(dials, frame, time)
    :drifting(course) => if frame.known_time is none {
      course.allows(frame, time)
    } else {
      course.search.has(time)
    }
  }
}

pub spec fn reproduce_all(dials: [Dial], frame: Frame, time: Int) -> Bool {
  every index, dial in dials {
    index < frame.readings.size and dial.reproduces(frame.readings[index], time)
  }
}

fn Dial.times_showing(self, reading: Ticks, extent: Extent, candidates: Times) -> Times {
  claim if extent is :whole {
    every time: Int {
      result.has(time) == (candidates.has(time) and @reproduces(reading, time))
    }
  }

  var found = Times.empty()
  hull = candidates.hull() else return found
  for setting in @settings {
    // With many resets, this skips most of them.
    if setting.span.overlap(hull) is none { continue }

    in_span = candidates.intersection(Times.of(setting.window(extent)))
    found = found.union(@counter.times_showing(reading, setting.phases, in_span))
  }

  found
}

// Solves a frame's remainder equations: keeps the times that reproduce all of its readings.
pub fn Calibration.solve(self, frame: Frame, take candidates: Times) -> Times {
  claim every time: Int {
    result.has(time) == ((old candidates).has(time) and @allows(frame, time))
  }

  if frame.known_time is some(time) {
    candidates = candidates.intersection(Times.of(Window.at(time)))

    // With drift, a known frame's stamp is what gives the clock's reading at its time.
    if self is :drifting(course) { return candidates.intersection(Times.of(course.search)) }
  }

  @solve_others(frame, [], candidates)
}

// Keeps the times that reproduce the readings of every counter that isn't in `ignored`.
pub fn Calibration.solve_others(
  self,
  frame: Frame,
  ignored: [Size],
  take candidates: Times,
) -> Times {
  claim if ignored.is_empty() and self is :exact(dials) {
    every time: Int {
      result.has(time) == ((old candidates).has(time) and reproduce_all(dials, frame, time))
    }
  }

  claim if ignored.is_empty() and self is :drifting(course) {
    every time: Int {
      result.has(time) == ((old candidates).has(time) and course.allows(frame, time))
    }
  }

  dials = match self {
    :exact(dials) => dials
    :drifting(course) =>
      return course.solve(frame, Excused { earlier: ignored, later: ignored }, candidates)
  }

  for index, dial in dials {
    if not ignored.has(index) {
      candidates = dial.times_showing(frame.readings[index], :whole, candidates)
    }
  }

  candidates
}

// Keeps the times that reproduce these counters' readings, in that part of a setting's span.
pub fn Calibration.solve_counters(
  self,
  frame: Frame,
  indexes: [Size],
  extent: Extent,
  take candidates: Times,
) -> Times {
  dials = match self {
    :exact(dials) => dials
    :drifting(course) => return course.solve(frame, extent.excusing(indexes), candidates)
  }

  for index in indexes {
    candidates = dials[index].times_showing(frame.readings[index], extent, candidates)
  }

  candidates
}
