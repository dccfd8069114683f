// Puts the solved frames in order.
import ./calibration
import ./input { Frame, Playback }
import ./placing { Break, Concern }
import ./times { Times, Window }

pub type Status = known | solved | doubtful | ambiguous | unplaced

// A frame, with every time at which it may have been recorded.
pub data Entry { frame: Frame, times: Times, concern: Concern? }

// The entries are in order of their earliest possibility, with those that have none at the start.
pub data Report { entries: List<Entry>, breaks: List<Break> }

pub fn Entry.status(self) -> Status {
  match @times.windows.size {
    0 => :unplaced
    1 if @frame.known_time is not none => :known
    1 => if @concern is none { :solved } else { :doubtful }
    else => :ambiguous
  }
}

// Ties are broken by what the frames say, so that their order in the input doesn't matter.
fn Entry.sort_key(self) -> (Int, Str, Int, Str) {
  time = if @times.windows.first() is some(window) { window.middle() } else { Int.min_value() }
  (time, @frame.recording[..], @frame.position, @frame.id[..])
}

pub fn unwrap(playback: Playback) -> Report {
  calibration.check_known_frames(playback)
  placed = placing.place(playback)
  var entries = List<Entry>()
  for index, frame in playback.frames {
    placement = placed.placements[index]
    entries.push(Entry { frame, times: placement.times, concern: placement.concern })
  }

  entries.sort_by(entry => entry.sort_key())
  Report { entries, breaks: placed.breaks }
}
