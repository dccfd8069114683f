// What the report says of one frame.
import ./input { Frame }
import ./placing { Concern }
import ./windows { Times }

pub type Status = known | solved | doubtful | ambiguous | unplaced

// A frame, with every time at which it may have been recorded.
pub data Entry { frame: Frame, times: Times, concern: Concern? }

pub fn Entry.status(self) -> Status {
  // A frame is ambiguous if it has two possible times, with an impossible one between them.
  claim every early: Int, between: Int, late: Int {
    if early < between < late
        and @times.has(early)
        and not @times.has(between)
        and @times.has(late) {
      result is :ambiguous
    }
  }

  match @times.windows.size {
    0 => :unplaced
    1 if @frame.known_time is not none => :known
    1 => if @concern is none { :solved } else { :doubtful }
    else => :ambiguous
  }
}

// Ties are broken by what the frames say, so that their order in the input doesn't matter.
pub fn Entry.sort_key(self) -> (Int, Str, Int, Str) {
  time = if @times.windows.first() is some(window) { window.middle() } else { Int.min_value() }
  (time, @frame.recording[..], @frame.position else 0, @frame.id[..])
}
