// Puts the solved frames in order, and adds what can be read from that order.
import ./calibration { Calibration }
import ./chains
import ./entries { Entry }
import ./gaps { Gap, Missing }
import ./input { Playback }
import ./placing { Break }
import ./resets { Reset }

pub data Report {
  entries: List<Entry>,  // by their earliest possibility, after those that have none
  gaps: List<Gap>,
  missing: List<Missing>,
  resets: List<Reset>,
  breaks: List<Break>,
  dials: Calibration,  // the phases that the frames were solved with
}

pub fn unwrap(playback: Playback) -> Report {
  // Every frame has exactly one entry.
  claim if succeeds {
    result.entries.size == playback.frames.size and every frame in playback.frames {
      result.entries.count(entry => entry.frame == frame)
        == playback.frames.count(each => each == frame)
    }
  }

  // Every time that a frame is given reproduces all of its counters.
  claim if succeeds {
    result.dials.is_for(playback) and every entry in result.entries {
      every time: Int {
        if entry.times.has(time) { result.dials.allows(entry.frame, time) }
      }
    }
  }

  calibration.check_known_frames(playback)
  all_chains = chains.link_all(playback)
  placed = placing.place(playback, all_chains)
  var ordered = List<Entry>()
  for index, frame in playback.frames {
    placement = placed.placements[index]
    ordered.push(Entry { frame, times: placement.times, concern: placement.concern })
  }

  ordered.sort_by(entry => entry.sort_key())
  Report {
    gaps: gaps.in_timeline(ordered, playback.frame_step.last),
    missing: gaps.in_recordings(playback.frames),
    resets: resets.find(playback, all_chains, placed.placements, ordered),
    breaks: placed.breaks,
    entries: ordered,
    dials: placed.dials,
  }
}
