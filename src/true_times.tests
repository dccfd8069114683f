// Compares a report with what really happened. A simulated frame's id is its index in `truth`.
import ./entries { Entry }
import ./input { Frame }
import ./report { Report }
import ./windows { WindowSet }

pub fn holds(set: WindowSet, number: Int) -> Bool {
  set.windows.any(window => window.first <= number <= window.last)
}

pub fn true_time(frame: Frame, truth: [Int]) -> Int {
  truth[frame.id.to_int() else panic("ids are indexes")]
}

// True if the frame has its true time, and nothing casts doubt on it.
pub fn keeps_its_time(entry: Entry, truth: [Int]) -> Bool {
  entry.concern is none and holds(entry.times, true_time(entry.frame, truth))
}

pub fn keeps_true_times(found: Report, truth: [Int]) -> Bool {
  found.entries.all(entry => keeps_its_time(entry, truth))
}

// Counts the frames that are doubted or unplaced, and expects each of the others to have its time.
pub fn count_doubts(found: Report, truth: [Int]) -> Int {
  for entry in found.entries {
    expect entry.concern is not none or keeps_its_time(entry, truth)
  }

  found.entries.count(entry => entry.concern is not none)
}
