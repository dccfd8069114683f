// How what's known of each frame's placement carries over to the sorted entries.
part of report

spec fn is_entry_of(entry: Entry, frames: [Frame], placements: [Placement], index: Int) -> Bool {
  0 <= index < frames.size
    and index < placements.size
    and entry.frame == frames[index]
    and entry.times == placements[index].times
    and entry.concern == placements[index].concern
}

spec fn are_entries_of(listed: [Entry], frames: [Frame], placements: [Placement]) -> Bool {
  (every entry in listed {
    any index in 0..frames.size { is_entry_of(entry, frames, placements, index) }
  })
    and every index in 0..frames.size {
      any entry in listed { is_entry_of(entry, frames, placements, index) }
    }
}

proof fn no_time_is_lost(
  report: Report,
  playback: Playback,
  all_chains: [Chain],
  placements: [Placement],
) {
  require are_entries_of(report.entries, playback.frames, placements)
  require placements.size == playback.frames.size
  require every index, placement in placements {
    (placement.concern is some(:stray)) == chains.is_set_aside(all_chains, index)
      and (placement.concern is some(:stray)
        or placing.misses_none(
          placement.times,
          playback.frames[index],
          playback,
          report.dials,
          all_chains,
        ))
  }

  claim report.loses_no_time(playback)

  prove every timing: Timing {
    every frame in playback.frames {
      if report.permits(playback, timing, frame.recording) {
        placing.suits(timing, playback, report.dials, all_chains, frame.recording)
      }
    }
  }
}
