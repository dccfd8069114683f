// Solves frames on a clock that drifts. No phase lasts on such a clock, so the search is cut into
// stretches at the sightings, and a frame's time has to fit those at the ends of its stretch.
import ./advances
import ./calibration { Extent, Sighting }
import ./counters { Counter, Ticks }
import ./drift { Drift }
import ./input { Frame, Playback }
import ./pairs
import ./times { Times, Window }

// A stamp that was made at some time in this window.
data Mark { readings: List<Ticks>, time: Window }

// One way that the clock may have run during `span`. A side has no marks if every counter may have
// reset on the way there.
data Stretch { span: Window, earlier: List<Mark> = [], later: List<Mark> = [] }

// Which stretches also let a frame fit the sightings on just one side.
pub type Leeway = where_sightings_disagree | everywhere

pub type Course {
  pub readonly counters: List<Counter>,
  pub readonly drift: Drift,
  pub readonly search: Window,
  pub readonly confirmed: Times,  // the times between sightings that show no reset
  stretches: List<Stretch>,       // in order of where they begin
  reaches: List<Int>,             // the latest time in each stretch or any before it
}

pub Course is Equal

// The sightings have to be in order of time.
pub fn Course.new(playback: Playback, sightings: [Sighting], leeway: Leeway) -> Course {
  behind = nearest_marks(sightings)
  ahead = nearest_marks(sightings.reversed()).reversed()
  search = playback.search
  var stretches = List<Stretch>(), confirmed = sightings.map(sighting => sighting.time)
  stretches.push(Stretch {
    span: Window { ..search, last: sightings[0].time.last },
    later: ahead[0],
  })

  for at, earlier in sightings {
    later = sightings.get(at + 1) else {
      stretches.push(Stretch {
        span: Window { ..search, first: earlier.time.first },
        earlier: behind[at],
      })

      break
    }

    span = Window { first: earlier.time.first, last: later.time.last }
    is_steady = later.just_reset.is_empty() and pairs.fit(playback, earlier, later)
    if is_steady {
      confirmed.push(span)
      stretches.push(Stretch { span, earlier: behind[at], later: ahead[at + 1] })
    }

    if not is_steady or leeway is :everywhere {
      stretches.push(Stretch { span, earlier: behind[at] })
      stretches.push(Stretch { span, later: ahead[at + 1] })
    }
  }

  Course {
    counters: playback.counters,
    drift: playback.drift,
    search,
    confirmed: Times.of_all(confirmed),
    reaches: reaches_of(stretches),
    stretches,
  }
}

// For each sighting, returns what a time beyond it has to fit: it, and any just before it that
// share its time.
fn nearest_marks(sightings: [Sighting]) -> List<List<Mark>> {
  var found = List<List<Mark>>(), marks = List<Mark>()
  for sighting in sightings {
    marks.retain(mark => sighting.frame.known_time is not none and mark.time == sighting.time)
    marks.push_unique(Mark { readings: sighting.frame.readings, time: sighting.time })
    found.push(marks)
  }

  found
}

fn reaches_of(stretches: [Stretch]) -> List<Int> {
  var reaches = List<Int>()
  for stretch in stretches {
    reaches.push(max(stretch.span.last, reaches.last() else stretch.span.last))
  }

  reaches
}

// Allows the times in `span` that fit this sighting, without ruling out any other.
pub fn Course.allow(edit self, seen: Sighting, span: Window) {
  stretch = Stretch { span, earlier: [Mark { readings: seen.frame.readings, time: seen.time }] }
  @stretches.insert(@stretches.partition_point(each => each.span.first <= span.first), stretch)
  @reaches = reaches_of(@stretches)
}

// Keeps the times that reproduce the readings of every counter that isn't in `ignored`, in that
// part of the course.
pub fn Course.solve(
  self,
  frame: Frame,
  ignored: [Size],
  extent: Extent,
  candidates: Times,
) -> Times {
  var found = List<Window>()
  for candidate in candidates.windows {
    window = candidate.overlap(@search) else continue
    for stretch in @stretches[@reaches.partition_point(reach => reach < window.first)..] {
      if stretch.span.first > window.last { break }
      if extent is :after_last_seen and not stretch.later.is_empty() { continue }
      if extent is :before_first_seen and not stretch.earlier.is_empty() { continue }

      var times = Times.of(stretch.span.overlap(window) else continue)
      times = @fit(frame, stretch.earlier, ignored, times)
      found.extend(@fit(frame, stretch.later, ignored, times).windows)
    }
  }

  Times.of_all(found)
}

// Keeps the times that fit every one of the marks.
fn Course.fit(self, frame: Frame, marks: [Mark], ignored: [Size], take candidates: Times) -> Times {
  for mark in marks {
    if candidates.is_empty() { break }

    possible = Times.of_all(
      candidates.after(mark.time.reversed()).windows.map(steps => @drift.advances_over(steps))
    )
    steady = advances.steady(@counters, ignored, mark.readings, frame.readings, possible)
    candidates = candidates.intersection(@drift.steps_for(steady).after(mark.time))
  }

  candidates
}
