// Puts the solved frames in order.
import ./calibration { Calibration }
import ./input { Frame, Playback }
import ./times { Times, Window }

pub type Status = known | solved | ambiguous | unplaced

// A frame, with every time at which it may have been recorded.
pub data Entry { frame: Frame, times: Times }

// The entries are in order of their earliest possibility, with those that have none at the start.
pub data Report { entries: List<Entry> }

pub fn Entry.status(self) -> Status {
  match @times.windows.size {
    0 => :unplaced
    1 => if @frame.known_time is none { :solved } else { :known }
    else => :ambiguous
  }
}

// Ties are broken by what the frames say, so that their order in the input doesn't matter.
fn Entry.sort_key(self) -> (Int, Str, Int, Str) {
  time = if @times.windows.first() is some(window) { window.middle() } else { Int.min_value() }
  (time, @frame.recording[..], @frame.position, @frame.id[..])
}

pub fn unwrap(playback: Playback) -> Report {
  calibration.check_known_frames(playback)
  dials = Calibration(playback, calibration.known_sightings(playback))
  var entries = playback.frames.map(frame => {
    Entry { frame, times: dials.solve(frame, Times.of(playback.search)) }
  })

  entries.sort_by(entry => entry.sort_key())
  Report { entries }
}
