// Solves frames on a clock that drifts. No phase lasts on such a clock, so the search is cut into
// stretches at the sightings, and a frame's time has to fit those at the ends of its stretch.
import ./advances
import ./calibration { Sighting }
import ./counters { Arc, Counter, Ticks }
import ./drift { Drift }
import ./input { Frame, Playback }
import ./links
import ./pairs
import ./times { Times, Window }

// A stamp that was made at some time in this window.
data Mark {
  readings: List<Ticks>,
  time: Window,
  ignored: List<Size> = [],  // the counters that may have reset between it and the stretch
}

// One way that the clock may have run during `span`. A side has no marks if every counter may have
// reset on the way there.
data Stretch {
  span: Window,
  earlier: List<Mark> = [],
  later: List<Mark> = [],
  reset: List<Size> = [],  // each of these counters only has to fit one side
}

// Where a frame may also fit the sightings on just one side. Over a long time, drift can hide a
// counter's reset from two sightings, so the search for a reset's place has to allow more.
pub type Leeway = at_reboots | where_sightings_disagree | everywhere

// What may have happened between two sightings that are next to each other.
data Passage {
  choices: List<List<Size>>,  // of the counters that reset
  is_open: Bool,              // or else any of them may have, all at one instant
}

pub type Course {
  pub readonly counters: List<Counter>,
  pub readonly drift: Drift,
  pub readonly search: Window,
  pub readonly confirmed: Times,  // the times between sightings that show no reset
  stretches: List<Stretch>,       // in order of where they begin
  summaries: List<Summary>,       // one for each stretch
}

// Enough to pass over most stretches in a few instructions, when a frame may be in any of them.
data Summary {
  reach: Int,     // the latest time in this stretch or any before it
  readings: Arc,  // what the slowest counter may read in it
}

pub Course is Equal

// The sightings have to be in order of time.
pub fn Course.new(playback: Playback, sightings: [Sighting], leeway: Leeway) -> Course {
  passages = List.filled_by(sightings.size - 1, at => {
    Passage(playback, sightings[at], sightings[at + 1], leeway)
  })

  count = playback.counters.size
  behind = nearest_marks(sightings, passages, count)
  ahead = nearest_marks(sightings.reversed(), passages.reversed(), count).reversed()
  search = playback.search
  var stretches = List<Stretch>(), confirmed = sightings.map(sighting => sighting.time)
  stretches.push(Stretch {
    span: Window { ..search, last: sightings[0].time.last },
    later: ahead[0],
  })

  for at, earlier in sightings {
    later = sightings.get(at + 1) else {
      stretches.push(Stretch {
        span: Window { ..search, first: earlier.time.first },
        earlier: behind[at],
      })

      break
    }

    span = Window { first: earlier.time.first, last: later.time.last }
    for reset in passages[at].choices {
      if reset.is_empty() { confirmed.push(span) }
      stretches.push(Stretch { span, earlier: behind[at], later: ahead[at + 1], reset })
    }

    if passages[at].is_open {
      stretches.push(Stretch { span, earlier: behind[at] })
      stretches.push(Stretch { span, later: ahead[at + 1] })
    }
  }

  Course {
    counters: playback.counters,
    drift: playback.drift,
    search,
    confirmed: Times.of_all(confirmed),
    summaries: summarize(stretches, playback.counters[0], playback.drift),
    stretches,
  }
}

fn Passage.new(playback: Playback, earlier: Sighting, later: Sighting, leeway: Leeway) -> Passage {
  if pairs.fit(playback, earlier, later, ignored: later.just_reset) {
    return Passage { choices: [later.just_reset], is_open: leeway is :everywhere }
  }

  steps = pairs.steps_between(earlier, later)
  Passage {
    choices: pairs.blame(playback, earlier, later).map(reset => {
      reset + later.just_reset.filter(index => not reset.has(index))
    }),
    is_open: leeway is not :at_reboots
      or not links.reboot_steps(playback, later.frame, steps).is_empty(),
  }
}

// For each sighting, returns what a time beyond it has to fit, nearest first. That's the sighting
// itself, and the anchors that keep errors from adding up: the nearest known frames, and for a
// counter that has reset since those, the first sighting with its new phase.
fn nearest_marks(sightings: [Sighting], passages: [Passage], count: Size) -> List<List<Mark>> {
  var found = List<List<Mark>>(), anchors = List<Mark>()
  for at, sighting in sightings {
    mark = Mark { readings: sighting.frame.readings, time: sighting.time }
    is_known = sighting.frame.known_time is not none
    if is_known {
      anchors.retain(other => other.time == mark.time and other != mark)
    }

    found.push([mark] + anchors)
    if is_known or anchors.all(other => not other.ignored.is_empty()) { anchors.insert(0, mark) }

    passage = passages.get(at) else break
    reset = passage.choices.flat_map(choice => choice)
    anchors = if passage.is_open { [] } else { still_useful(anchors, reset, count) }
  }

  found
}

// Ignores these counters from now on, and drops the anchors that then add nothing to further ones.
fn still_useful(anchors: [Mark], reset: [Size], count: Size) -> List<Mark> {
  var kept = List<Mark>()
  for anchor in reverse anchors {
    var ignored = copy anchor.ignored
    for index in reset { ignored.push_unique(index) }
    further: read Mark? = kept.first()
    if ignored.size < (further?.ignored.size else count) or further?.time == anchor.time {
      kept.insert(0, Mark { ..anchor, ignored })
    }
  }

  kept
}

fn summarize(stretches: [Stretch], slowest: Counter, drift: Drift) -> List<Summary> {
  var summaries = List<Summary>()
  for stretch in stretches {
    readings = if stretch.nearest_mark() is some(mark) and not stretch.reset.has(0) {
      slowest.readings_after(mark.readings[0], mark.advances_to(stretch.span, drift))
    } else {
      Arc { start: 0, width: slowest.size }
    }

    reach = max(stretch.span.last, summaries.last()?.reach else stretch.span.last)
    summaries.push(Summary { reach, readings })
  }

  summaries
}

// Returns a mark that every counter has to fit, apart from those that may reset in the stretch.
fn Stretch.nearest_mark(self) -> read Mark? {
  marks = if @earlier.is_empty() { @later[..] } else { @earlier[..] }
  marks.first_where(mark => mark.ignored.is_empty())
}

fn Mark.advances_to(self, times: Window, drift: Drift) -> Window {
  drift.advances_over(Window { first: times.first - @time.last, last: times.last - @time.first })
}

// Allows the times in `span` that fit this sighting, without ruling out any other.
pub fn Course.allow(edit self, seen: Sighting, span: Window) {
  stretch = Stretch { span, earlier: [Mark { readings: seen.frame.readings, time: seen.time }] }
  @stretches.insert(@stretches.partition_point(each => each.span.first <= span.first), stretch)
  @summaries = summarize(@stretches, @counters[0], @drift)
}

// Counters that needn't fit the marks before a frame, and those that needn't fit the ones after it.
pub data Excused { earlier: List<Size> = [], later: List<Size> = [] }

// Keeps the times that fit some stretch. A counter can only be excused on one side alone where it
// may have reset on that side.
pub fn Course.solve(self, frame: Frame, excused: Excused, candidates: Times) -> Times {
  excuses_none = excused.earlier.is_empty() and excused.later.is_empty()
  var found = List<Window>()
  for candidate in candidates.windows {
    window = candidate.overlap(@search) else continue
    end = @stretches.partition_point(stretch => stretch.span.first <= window.last)
    var at = @summaries.partition_point(summary => summary.reach < window.first)
    loop {
      if excuses_none { at = @next_that_may_read(frame.readings[0], at, end) }
      if at >= end { break }

      stretch = @stretches[at]
      at += 1
      in_span = stretch.span.overlap(window) else continue
      if excuses_none and @rules_out(frame, stretch, in_span) { continue }
      if not stretch.can_excuse(excused) { continue }

      undecided = stretch.reset.filter(index => {
        not excused.earlier.has(index) and not excused.later.has(index)
      })

      found.extend(@choose_sides(frame, stretch, undecided, excused, Times.of(in_span)).windows)
    }
  }

  Times.of_all(found)
}

// Skips the stretches from `start` up to `end` in which the slowest counter can't show this
// reading.
fn Course.next_that_may_read(self, reading: Ticks, start: Size, end: Size) -> Size {
  wrapped = reading + @counters[0].size
  for offset, summary in @summaries[min(start, end)..end] {
    arc = summary.readings
    if (if reading < arc.start { wrapped } else { reading }) - arc.start <= arc.width {
      return start + offset
    }
  }

  end
}

fn Course.rules_out(self, frame: Frame, stretch: Stretch, times: Window) -> Bool {
  mark = stretch.nearest_mark() else return false
  possible = mark.advances_to(times, @drift)
  not advances.may_be_steady(@counters, stretch.reset, mark.readings, frame.readings, possible)
}

fn Stretch.can_excuse(self, excused: Excused) -> Bool {
  excused.earlier == excused.later
    or ((@earlier.is_empty() or excused.earlier.all(index => @reset.has(index)))
      and (@later.is_empty() or excused.later.all(index => @reset.has(index))))
}

// Tries each undecided counter on each side, and drops a choice as soon as it leaves no time.
fn Course.choose_sides(
  self,
  frame: Frame,
  stretch: Stretch,
  undecided: [Size],
  excused: Excused,
  take candidates: Times,
) -> Times {
  [next, ..] = undecided else return @fit_sides(frame, stretch, excused, candidates)

  // Without the slowest counter, a long stretch would have a great many times.
  if not undecided.has(0) {
    for_now = Excused { earlier: excused.earlier + undecided, later: excused.later + undecided }
    candidates = @fit_sides(frame, stretch, for_now, candidates)
    if candidates.is_empty() { return candidates }
  }

  not_yet_reset = Excused { ..excused, later: excused.later + [next] }
  already_reset = Excused { ..excused, earlier: excused.earlier + [next] }
  @choose_sides(frame, stretch, undecided[1..], not_yet_reset, copy candidates)
    .union(@choose_sides(frame, stretch, undecided[1..], already_reset, candidates))
}

// The side that has the slowest counter goes first, as it rules out the most.
fn Course.fit_sides(
  self,
  frame: Frame,
  stretch: Stretch,
  excused: Excused,
  take candidates: Times,
) -> Times {
  if excused.earlier.has(0) {
    @fit(
      frame,
      stretch.earlier,
      excused.earlier,
      @fit(frame, stretch.later, excused.later, candidates),
    )
  } else {
    @fit(
      frame,
      stretch.later,
      excused.later,
      @fit(frame, stretch.earlier, excused.earlier, candidates),
    )
  }
}

// Keeps the times that fit every one of the marks.
fn Course.fit(self, frame: Frame, marks: [Mark], excused: [Size], take candidates: Times) -> Times {
  for mark in marks {
    if candidates.is_empty() { break }

    possible = Times.of_all(candidates.windows.map(times => mark.advances_to(times, @drift)))
    steady =
      advances.steady(@counters, mark.ignored + excused, mark.readings, frame.readings, possible)
    candidates = candidates.intersection(@drift.steps_for(steady).after(mark.time))
  }

  candidates
}
