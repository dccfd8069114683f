// Lists the places where a counter must have reset.
import ./calibration { Sighting }
import ./entries { Entry }
import ./input { Playback }
import ./times { Window }

pub data Reset {
  counter: Text,
  after: Text,
  before: Text,
  time: Window,  // from the earliest that `after` can be, to the latest that `before` can be
}

pub fn find(playback: Playback, all_entries: [Entry]) -> List<Reset> {
  var found = in_timeline(playback, all_entries)
  found.sort_by(reset => reset.time.first)
  found
}

// Follows each counter along the timeline, and finds where no one phase fits the frames.
fn in_timeline(playback: Playback, all_entries: [Entry]) -> List<Reset> {
  sightings = surely_ordered(all_entries)
  var found = List<Reset>()
  for index, counter in playback.counters {
    for run in calibration.steady_runs(counter, index, sightings)[1..] {
      later = sightings[run.first]
      earlier = sightings[calibration.last_before_reset(counter, index, sightings[..=run.first])]
      found.push(Reset {
        counter: counter.name,
        after: earlier.frame.id,
        before: later.frame.id,
        time: Window { first: earlier.time.first, last: later.time.last },
      })
    }
  }

  found
}

// Returns trusted frames whose order is certain. Two that overlap in time might be either way round
// a reset, and would then show it three times. Every known frame's time is kept.
fn surely_ordered(all_entries: [Entry]) -> List<Sighting> {
  var trusted = List<Sighting>()
  for entry in all_entries {
    if entry.status() is :known | :solved {
      trusted.push(Sighting { frame: entry.frame, time: entry.times.windows[0] })
    }
  }

  trusted.sort_by(sighting => (sighting.time.last, sighting.frame.known_time is none))
  var ordered = List<Sighting>()
  for sighting in take trusted {
    if ordered.last() is some(latest) and sighting.time.first <= latest.time.last { continue }
    ordered.push(sighting)
  }

  ordered
}
