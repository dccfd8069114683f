// Finds the stretches of time, and of recordings, for which there are no frames.
import ./chains
import ./entries { Entry }
import ./input { Frame }
import ./windows { Window }

// A time between two frames of the timeline that's longer than a step, and in which none may be.
pub data Gap {
  after: Text,
  before: Text,
  from: Int,                  // the latest that `after` can be
  to: Int,                    // the earliest that `before` can be
  ambiguous_frames: Int = 0,  // how many have a possible time in the gap
}

// Positions that weren't played back, between two that were.
pub data Missing {
  recording: Text,
  first_position: Int,
  last_position: Int,
  after: Text,
  before: Text,
}

spec fn Gap.avoids(self, window: Window) -> Bool { window.last <= @from or @to <= window.first }

// True if each gap is longer than a step, and no frame that has one time may lie within it.
pub spec fn are_clear(found: [Gap], all_entries: [Entry], longest_step: Int) -> Bool {
  every gap in found {
    gap.to - gap.from > longest_step and every entry in all_entries {
      if entry.times.windows is [window] { gap.avoids(window) }
    }
  }
}

// A frame that has one time.
data Timed { id: Str, window: Window }

// Where several frames could bound a gap, the entries' order decides which are named.
pub fn in_timeline(ordered: [Entry], longest_step: Int) -> List<Gap> {
  claim are_clear(result, ordered, longest_step)

  var timed = List<Timed>()
  for at, entry in ordered {
    invariant every done in ordered[..at] {
      done.times.only() is not some(window) or any each in timed { each.window == window }
    }

    if entry.times.only() is some(window) { timed.push(Timed { id: entry.frame.id, window }) }
  }

  var found = between(timed, longest_step)
  for entry in ordered {
    if entry.status() is :ambiguous { count_ambiguous(edit found, entry) }
  }

  found
}

fn between(take timed: List<Timed>, longest_step: Int) -> List<Gap> {
  claim every gap in result {
    gap.to - gap.from > longest_step and every each in old timed { gap.avoids(each.window) }
  }

  // A wide window can reach past the frames on both sides of its middle, so go by where each
  // begins.
  timed.sort_by(each => each.window.first)
  var found = List<Gap>(), latest: Timed? = none
  for at, next in timed {
    invariant every done in timed[..at] {
      latest is some(after) and done.window.last <= after.window.last
    }

    if latest is some(after) and next.window.first - after.window.last > longest_step {
      found.push(Gap {
        after: after.id,
        before: next.id,
        from: after.window.last,
        to: next.window.first,
      })
    }

    if latest is not some(after) or after.window.last <= next.window.last { latest = next }
  }

  found
}

fn count_ambiguous(edit found: [Gap], entry: Entry) {
  claim every at, gap in found {
    gap.from == (old found)[at].from and gap.to == (old found)[at].to
  }

  var next = 0  // This only moves forward, so that a gap counts a frame once.
  for window in entry.times.windows {
    next += found[next..].partition_point(gap => gap.to <= window.first)
    while next < found.size and found[next].from < window.last {
      found[next].ambiguous_frames += 1
      next += 1
    }
  }
}

pub fn in_recordings(frames: [Frame]) -> List<Missing> {
  var found = List<Missing>()
  for recording in chains.recordings(frames) {
    for at in 1..recording.size {
      earlier = frames[recording[at - 1]]
      later = frames[recording[at]]
      (some(from), some(to)) = (earlier.position, later.position) else break
      if to - from <= 1 { continue }
      found.push(Missing {
        recording: later.recording,
        first_position: from + 1,
        last_position: to - 1,
        after: earlier.id,
        before: later.id,
      })
    }
  }

  found
}
