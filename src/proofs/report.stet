// How what's known of each frame's placement carries over to the sorted entries.
part of report

spec fn is_entry_of(entry: Entry, frames: [Frame], placements: [Placement], index: Int) -> Bool {
  0 <= index < frames.size
    and index < placements.size
    and entry.frame == frames[index]
    and entry.times == placements[index].times
    and entry.concern == placements[index].concern
}

spec fn are_entries_of(listed: [Entry], frames: [Frame], placements: [Placement]) -> Bool {
  (every entry in listed {
    any index in 0..frames.size { is_entry_of(entry, frames, placements, index) }
  })
    and every index in 0..frames.size {
      any entry in listed { is_entry_of(entry, frames, placements, index) }
    }
}

proof fn no_time_is_lost(
  report: Report,
  playback: Playback,
  all_chains: [Chain],
  placements: [Placement],
) {
  require are_entries_of(report.entries, playback.frames, placements)
  require placements.size == playback.frames.size
  require every index, placement in placements {
    placing.is_stray(placement.concern) == chains.is_set_aside(all_chains, index)
      and (placing.is_stray(placement.concern)
        or placing.misses_none(
          placement.times,
          playback.frames[index],
          playback,
          report.calibration,
          all_chains,
        ))
  }

  claim report.loses_no_time(playback)
}

proof fn all_agree(truth: Truth, playback: Playback) {
  require truth.explains(playback)
  claim links.all_agree(playback)
  claim every index in 0..playback.counters.size { phases.known_frames_agree(playback, index) }

  prove every earlier in playback.frames {
    every later in playback.frames {
      every index in 0..playback.counters.size {
        steps.may_run(
          playback,
          index,
          earlier,
          later,
          truth.timing.of(earlier),
          truth.timing.of(later),
        )
      }
    }
  }
}

proof fn truth_fits(truth: Truth, playback: Playback, calibration: Calibration) {
  require truth.explains(playback), calibration.is_for(playback), calibration.is_by_known(playback)
  claim every frame in playback.frames { truth.timing.fits(playback, calibration, frame) } by {
    prove every index, dial in calibration.dials() {
      dial.reproduces(frame.readings[index], truth.timing.of(frame))
    } by {
      phase = truth.phases[index]
      counters.wraps_are_ignored(dial.counter, phase, phase.floor_mod(dial.counter.size))
      prove phases.fits_known(playback, index, phase.floor_mod(dial.counter.size))
      prove phases.follows_from_known(
        playback,
        index,
        frame.readings[index],
        truth.timing.of(frame),
      )
    }
  }
}

proof fn none_is_forced(truth: Truth, playback: Playback, listed: [Entry], found: [Reset]) {
  require truth.explains(playback),
    links.all_agree(playback),
    resets.are_forced(found, playback, listed)
  require every entry in listed {
    playback.frames.has(entry.frame) and entry.times.has(truth.timing.of(entry.frame))
  }

  claim found.is_empty()

  prove every span: Window {
    every index, counter in playback.counters {
      not resets.no_phase_fits(listed, counter, index, span)
    }
  } by {
    phase = truth.phases.get(index) else 0
    prove every entry in listed {
      index < entry.frame.readings.size
        and counter.is_within_jitter(
          entry.frame.readings[index],
          phase,
          truth.timing.of(entry.frame),
        )
    }
  }
}

proof fn timing_fits_course(timing: Timing, playback: Playback, calibration: Calibration) {
  require timing.keeps_drift(playback), stamps.known_frames_fit(playback)
  require calibration.is_for(playback), calibration.is_by_known(playback)
  claim every frame in playback.frames { timing.fits(playback, calibration, frame) }
}

proof fn none_is_forced_with_drift(
  timing: Timing,
  playback: Playback,
  listed: [Entry],
  found: [Reset],
) {
  require timing.keeps_drift(playback),
    links.all_agree(playback),
    resets.are_forced(found, playback, listed)
  require every entry in listed {
    playback.frames.has(entry.frame) and entry.times.has(timing.of(entry.frame))
  }

  claim found.is_empty()

  prove every earlier: Sighting, later: Sighting {
    if resets.is_evidence(earlier, playback, listed)
        and resets.is_evidence(later, playback, listed) {
      pairs.may_fit(playback, earlier, later)
    }
  } by {
    prove earlier.time.has(timing.of(earlier.frame)) and later.time.has(timing.of(later.frame))
  }
}
