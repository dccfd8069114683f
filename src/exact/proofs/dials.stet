// Why a counter that the known frames agree on has just the phases that they allow.
part of dials

proof fn one_setting_is_by_known(playback: Playback, index: Int, dial: Dial) {
  require 0 <= index < playback.counters.size, dial.counter == playback.counters[index]
  require dial.settings.size == 1, dial.settings[0].span == playback.search
  require every phase in dial.settings[0].phases.start
      ..=dial.settings[0].phases.start + dial.settings[0].phases.width {
    phases.fits_known(playback, index, phase)
  }

  require every phase: Int {
    if phases.fits_known(playback, index, phase) {
      dial.counter.is_on(dial.settings[0].phases, phase)
    }
  }

  claim dial.is_by_known(playback, index)

  counter = dial.counter
  arc = dial.settings[0].phases
  prove every reading: Int, time: Int {
    every phase in arc.start..=arc.start + arc.width {
      if playback.search.has(time) and counter.is_within_jitter(reading, phase, time) {
        phases.follows_from_known(playback, index, reading, time)
      }
    }
  } by {
    counters.wraps_are_ignored(counter, phase, phase.floor_mod(counter.size))
  }

  prove every reading: Int, time: Int {
    if phases.follows_from_known(playback, index, reading, time) {
      counter.may_show(reading, arc, time)
    }
  } by {
    prove every phase in 0..counter.size {
      if phases.fits_known(playback, index, phase)
          and counter.is_within_jitter(reading, phase, time) {
        counter.may_show(reading, arc, time)
      }
    } by {
      on_arc = arc.start + (phase - arc.start).floor_mod(counter.size)
      counters.wraps_are_ignored(counter, phase, on_arc)
    }
  }
}
