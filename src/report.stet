// Puts the solved frames in order, and adds what can be read from that order.
import ./calibration { Calibration }
import ./chains { Chain }
import ./counters
import ./drifting/gains { Gain }
import ./drifting/pairs
import ./drifting/stamps
import ./entries { Entry }
import ./exact/phases
import ./exact/steps
import ./gaps { Gap, Missing }
import ./input { Frame, Playback }
import ./links
import ./placing { Break, Placement }
import ./resets { Reset }
import ./sightings { Sighting }
import ./timings { Timing, Truth, Wander }
import ./windows { Window }

part proofs/report

pub data Report {
  entries: List<Entry>,  // by their earliest possibility, after those that have none
  gaps: List<Gap>,
  missing: List<Missing>,
  resets: List<Reset>,
  breaks: List<Break>,
  repeated_rows: Size,       // how many rows of the input were skipped
  clock: List<Gain>?,        // none if there's no drift
  calibration: Calibration,  // what the frames were solved with
}

pub spec fn is_in(entry: Entry, recording: Str) -> Bool {
  entry.frame.recording == recording and not placing.is_stray(entry.concern)
}

// True if the recording's frames may really have these times, given the phases that were found.
// Frames that were set aside as damaged have no say.
pub spec fn Report.permits(self, playback: Playback, timing: Timing, recording: Str) -> Bool {
  every entry in @entries {
    if is_in(entry, recording) {
      timing.fits(playback, @calibration, entry.frame) and every other in @entries {
        if is_in(other, recording) { timing.spaces(playback, entry.frame, other.frame) }
      }
    }
  }
}

pub spec fn Report.loses_no_time(self, playback: Playback) -> Bool {
  every timing: Timing {
    every entry in @entries {
      if not placing.is_stray(entry.concern) and @permits(playback, timing, entry.frame.recording) {
        entry.times.has(timing.of(entry.frame))
      }
    }
  }
}

// True if every time reproduces each counter that the known frames agree on, with a phase that
// reproduces all of those frames too. This doesn't look at the phases that were found.
pub spec fn Report.follows_known_frames(self, playback: Playback) -> Bool {
  every entry in @entries {
    every index, reading in entry.frame.readings {
      not phases.known_frames_agree(playback, index) or every time: Int {
        if entry.times.has(time) { phases.follows_from_known(playback, index, reading, time) }
      }
    }
  }
}

pub spec fn Report.fits_nearest_known(self, playback: Playback) -> Bool {
  every entry in @entries {
    entry.frame.known_time is not none or every time: Int {
      if entry.times.has(time) { stamps.fits_nearest_known(playback, entry.frame, time) }
    }
  }
}

// True if each frame has its true time, and nothing is said to have gone wrong.
pub spec fn Report.tells(self, timing: Timing) -> Bool {
  @resets.is_empty() and @breaks.is_empty() and every entry in @entries {
    entry.times.has(timing.of(entry.frame)) and entry.concern is none
  }
}

pub fn unwrap(playback: Playback) -> Report {
  // Every frame has exactly one entry.
  claim if succeeds {
    result.entries.size == playback.frames.size and every frame in playback.frames {
      result.entries.count(entry => entry.frame == frame)
        == playback.frames.count(each => each == frame)
    }
  }

  // Every time that a frame is given reproduces all of its counters.
  claim if succeeds {
    result.calibration.is_for(playback) and every entry in result.entries {
      every time: Int {
        if entry.times.has(time) { result.calibration.allows(entry.frame, time) }
      }
    }
  }

  // Without a reset, it does so with phases that every known frame allows. With drift, it does so
  // at one reading of the clock, which the drift allows from the nearest known frame on each side.
  claim if succeeds and playback.is_valid() and result.resets.is_empty() {
    if playback.drift.is_zero() {
      result.follows_known_frames(playback)
    } else {
      not stamps.known_frames_fit(playback) or result.fits_nearest_known(playback)
    }
  }

  // Every time that a frame may have is kept, with or without positions.
  claim if succeeds and playback.is_valid() { result.loses_no_time(playback) }

  // That leaves out a frame that's set aside, which only happens if another one disagrees with it.
  claim if succeeds and playback.is_valid() {
    every entry in result.entries {
      if placing.is_stray(entry.concern) { chains.is_suspect(playback, entry.frame) }
    }
  }

  // A reset is reported only where a counter can't have run steadily.
  claim if succeeds and playback.is_valid() {
    resets.are_forced(result.resets, playback, result.entries)
  }

  // A gap is longer than a step, and no frame of the timeline may lie within it.
  claim if succeeds {
    gaps.are_clear(result.gaps, result.entries, playback.frame_step.last)
  }

  // A mission with no reset and no damage is never refused, misplaced or doubted.
  claim every truth: Truth {
    if playback.is_valid() and truth.explains(playback) { succeeds and result.tells(truth.timing) }
  }

  // Nor is one whose clock keeps within its drift, however it wanders.
  claim every wander: Wander {
    if playback.is_valid() and wander.explains(playback) {
      succeeds and result.tells(wander.timing)
    }
  }

  claim if succeeds { result.repeated_rows == playback.repeated_rows }

  // Only a setup with drift gives a Clock section.
  claim if succeeds { (result.clock is none) == playback.drift.is_zero() }

  prove every wander: Wander {
    if wander.explains(playback) {
      wander.timing.keeps_drift(playback)
        and links.all_agree(playback)
        and stamps.known_frames_fit(playback)
    }
  } by {
    timings.all_fit(wander, playback)
  }

  prove every truth: Truth {
    if truth.explains(playback) {
      links.all_agree(playback)
        and every index in 0..playback.counters.size { phases.known_frames_agree(playback, index) }
    }
  } by {
    all_agree(truth, playback)
  }

  calibration.check_known_frames(playback)
  all_chains = chains.link_all(playback)
  placed = placing.place(playback, all_chains)
  ordered = in_order(playback.frames, placed.placements)
  spec placements = placed.placements
  report = Report {
    gaps: gaps.in_timeline(ordered, playback.frame_step.last),
    missing: gaps.in_recordings(playback.frames),
    resets: resets.find(playback, all_chains, placed.placements, ordered),
    breaks: placed.breaks,
    repeated_rows: playback.repeated_rows,
    clock: if playback.drift.is_zero() { none } else { gains.between_known(playback) },
    entries: ordered,
    calibration: placed.calibration,
  }

  prove if playback.is_valid() { report.loses_no_time(playback) } by {
    no_time_is_lost(report, playback, all_chains, placements)
  }

  prove every truth: Truth {
    if playback.is_valid() and truth.explains(playback) { report.tells(truth.timing) }
  } by {
    truth_fits(truth, playback, report.calibration)
    prove every frame in playback.frames {
      placing.suits(truth.timing, playback, report.calibration, all_chains, frame.recording)
    }

    none_is_forced(truth, playback, report.entries, report.resets)
  }

  prove every wander: Wander {
    if playback.is_valid() and wander.explains(playback) { report.tells(wander.timing) }
  } by {
    timing_fits_course(wander.timing, playback, report.calibration)
    prove every frame in playback.frames {
      placing.suits(wander.timing, playback, report.calibration, all_chains, frame.recording)
    }

    none_is_forced_with_drift(wander.timing, playback, report.entries, report.resets)
  }

  report
}

fn in_order(frames: [Frame], placements: [Placement]) -> List<Entry> {
  claim result.size == frames.size and every frame in frames {
    result.count(entry => entry.frame == frame) == frames.count(each => each == frame)
  }

  claim are_entries_of(result, frames, placements)

  var ordered = List<Entry>()
  for index, frame in frames {
    placement = placements[index]
    ordered.push(Entry { frame, times: placement.times, concern: placement.concern })
  }

  prove every index, entry in ordered { is_entry_of(entry, frames, placements, index) }
  ordered.sort_by(entry => entry.sort_key())
  ordered
}
