// Why a counter that the known frames agree on has just the phases that they allow.
part of calibration

// True if the runs follow each other, and cover this many sightings.
spec fn are_runs(runs: [Run], count: Int) -> Bool {
  (every run in runs { run.first <= run.last < count })
    and (every at in 1..runs.size { runs[at].first == runs[at - 1].last + 1 })
    and if runs.is_empty() {
      count == 0
    } else {
      runs[0].first == 0 and runs[runs.size - 1].last == count - 1
    }
}

// True if the sighting has no exact time, or all of these phases are ones that it allows.
spec fn bounds(sighting: Sighting, counter: Counter, index: Int, phases: Arc) -> Bool {
  sighting.time.first != sighting.time.last
    or (0 <= index < sighting.frame.readings.size
      and (
        phases.start
          - (counter.count(sighting.time.first) - sighting.frame.readings[index] - counter.jitter)
      ).floor_mod(counter.size) + phases.width <= 2 * counter.jitter)
}

spec fn Run.respects(self, counter: Counter, index: Int, sightings: [Sighting]) -> Bool {
  @last < sightings.size
    and every at in @first..=@last { bounds(sightings[at], counter, index, @phases) }
}

proof fn still_bounds(sighting: Sighting, counter: Counter, index: Int, phases: Arc, fewer: Arc) {
  require 4 * counter.jitter < counter.size, bounds(sighting, counter, index, phases)
  require 2 * phases.width >= counter.size or counter.is_inside(fewer, phases)
  claim bounds(sighting, counter, index, fewer)

  if sighting.time.first == sighting.time.last {
    start = counter.count(sighting.time.first) - sighting.frame.readings[index] - counter.jitter
    counters.offsets_add(fewer.start, start, phases.start, counter.size)
  }
}

proof fn run_fits_known(playback: Playback, index: Int, sightings: [Sighting], run: Run) {
  require 0 <= index < playback.counters.size, are_known(playback, sightings)
  require run.first == 0,
    run.last == sightings.size - 1,
    run.respects(playback.counters[index], index, sightings)
  claim every phase in run.phases.start..=run.phases.start + run.phases.width {
    fits_known(playback, index, phase)
  }
}

proof fn one_setting_is_by_known(playback: Playback, index: Int, dial: Dial) {
  require 0 <= index < playback.counters.size, dial.counter == playback.counters[index]
  require dial.settings.size == 1, dial.settings[0].span == playback.search
  require every phase in dial.settings[0].phases.start
      ..=dial.settings[0].phases.start + dial.settings[0].phases.width {
    fits_known(playback, index, phase)
  }

  require every phase: Int {
    if fits_known(playback, index, phase) { dial.counter.is_on(dial.settings[0].phases, phase) }
  }

  claim dial.is_by_known(playback, index)

  counter = dial.counter
  arc = dial.settings[0].phases
  prove every reading: Int, time: Int {
    every phase in arc.start..=arc.start + arc.width {
      if playback.search.has(time) and counter.is_within_jitter(reading, phase, time) {
        follows_from_known(playback, index, reading, time)
      }
    }
  } by {
    counters.wraps_are_ignored(counter, phase, phase.floor_mod(counter.size))
  }

  prove every reading: Int, time: Int {
    if follows_from_known(playback, index, reading, time) { counter.may_show(reading, arc, time) }
  } by {
    prove every phase in 0..counter.size {
      if fits_known(playback, index, phase) and counter.is_within_jitter(reading, phase, time) {
        counter.may_show(reading, arc, time)
      }
    } by {
      on_arc = arc.start + (phase - arc.start).floor_mod(counter.size)
      counters.wraps_are_ignored(counter, phase, on_arc)
    }
  }
}

pub spec fn Calibration.dials(self) -> [Dial] {
  if self is :exact(dials) { dials } else { [] }
}
