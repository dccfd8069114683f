// Finds the stretches of time, and of recordings, for which there are no frames.
import ./chains
import ./entries { Entry }
import ./input { Frame }

// The time between two frames that follow each other in the timeline, and can't be one step apart.
pub data Gap {
  after: Text,
  before: Text,
  from: Int,                  // the latest that `after` can be
  to: Int,                    // the earliest that `before` can be
  ambiguous_frames: Int = 0,  // how many have a possible time in the gap
}

// Positions that weren't played back, between two that were.
pub data Missing {
  recording: Text,
  first_position: Int,
  last_position: Int,
  after: Text,
  before: Text,
}

// The entries have to be in order of time.
pub fn in_timeline(ordered: [Entry], longest_step: Int) -> List<Gap> {
  // A gap is longer than a step, and no frame that has one time may lie within it.
  claim every gap in result {
    gap.to - gap.from > longest_step and every entry in ordered {
      if entry.times.only() is some(window) { window.last <= gap.from or gap.to <= window.first }
    }
  }

  var found = List<Gap>(), previous: (Str, Int)? = none
  for entry in ordered {
    window = entry.times.only() else continue
    if previous is some((after, from)) and window.first - from > longest_step {
      found.push(Gap { after, before: entry.frame.id, from, to: window.first })
    }

    previous = (entry.frame.id[..], window.last)
  }

  for entry in ordered {
    if entry.status() is :ambiguous { count_ambiguous(edit found, entry) }
  }

  found
}

fn count_ambiguous(edit found: [Gap], entry: Entry) {
  var next = 0  // This only moves forward, so that a gap counts a frame once.
  for window in entry.times.windows {
    next += found[next..].partition_point(gap => gap.to <= window.first)
    while next < found.size and found[next].from < window.last {
      found[next].ambiguous_frames += 1
      next += 1
    }
  }
}

pub fn in_recordings(frames: [Frame]) -> List<Missing> {
  var found = List<Missing>()
  for recording in chains.recordings(frames) {
    for at in 1..recording.size {
      earlier = frames[recording[at - 1]]
      later = frames[recording[at]]
      (some(from), some(to)) = (earlier.position, later.position) else break
      if to - from <= 1 { continue }
      found.push(Missing {
        recording: later.recording,
        first_position: from + 1,
        last_position: to - 1,
        after: earlier.id,
        before: later.id,
      })
    }
  }

  found
}
