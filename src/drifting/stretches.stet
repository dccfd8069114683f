// Solves frames on a clock that drifts. No phase lasts on such a clock, so the search is cut into
// stretches at the sightings, and a frame's time has to fit those at the ends of its stretch.
import ../counters { Arc, Counter, Ticks }
import ../drift { Drift }
import ../input { Frame, Playback }
import ../links
import ../sightings { Extent, Lifetime, Sighting, are_in_time_order, are_known, steps_between }
import ../windows { Times, Window }
import ./advances
import ./pairs
import ./spans
import ./stamps

part proofs/stretches

// A stamp that was made at some time in this window.
data Mark {
  readings: List<Ticks>,
  time: Window,
  ignored: List<Size> = [],  // the counters that may have reset between it and the stretch
}

// One way that the clock may have run during `span`. A side has no marks if every counter may have
// reset on the way there.
data Stretch {
  span: Window,
  earlier: List<Mark> = [],
  later: List<Mark> = [],
  reset: List<Size> = [],  // each of these counters only has to fit one side
}

// Where a frame may also fit the sightings on just one side. Over a long time, drift can hide a
// counter's reset from two sightings, so the search for a reset's place has to allow more.
pub type Leeway = at_reboots | where_sightings_disagree | everywhere

// What may have happened between two sightings that are next to each other.
data Passage {
  choices: List<List<Size>>,  // of the counters that reset
  is_open: Bool,              // or else any of them may have, all at one instant
}

pub type Course {
  pub readonly counters: List<Counter>,
  pub readonly drift: Drift,
  pub readonly search: Window,
  pub readonly confirmed: Times,  // the times between sightings that show no reset
  stretches: List<Stretch>,       // in order of where they begin
  summaries: List<Summary>,       // one for each stretch
  supposed: List<Stretch> = [],   // one for each place where a reset may have been
}
  claim @counters.size > 0 and are_in_order(@stretches)
  claim are_summaries(@summaries, @stretches, @counters, @drift)

// Enough to pass over most stretches in a few instructions, when a frame may be in any of them.
data Summary {
  reach: Int,     // the latest time in this stretch or any before it
  readings: Arc,  // what the slowest counter may read in it
}

pub Course is Equal

// True if, from some time in the mark's window, the clock can advance by one amount that takes each
// counter from the mark's reading to the frame's, apart from those that are ignored or excused.
spec fn Mark.fits(
  self,
  all_counters: [Counter],
  drift: Drift,
  excused: [Size],
  frame: Frame,
  time: Int,
) -> Bool {
  any seen: Int, advance: Int {
    @time.has(seen)
      and drift.allows(time - seen, advance)
      and advances.is_steady(all_counters, @ignored + excused, @readings, frame.readings, advance)
  }
}

spec fn all_fit(
  marks: [Mark],
  all_counters: [Counter],
  drift: Drift,
  excused: [Size],
  frame: Frame,
  time: Int,
) -> Bool {
  every mark in marks { mark.fits(all_counters, drift, excused, frame, time) }
}

// True if the time fits the marks on both sides, once each undecided counter is excused on one.
spec fn Stretch.fits(
  self,
  all_counters: [Counter],
  drift: Drift,
  undecided: [Size],
  before: [Size],
  after: [Size],
  frame: Frame,
  time: Int,
) -> Bool {
  if undecided.is_empty() {
    return all_fit(@earlier, all_counters, drift, before, frame, time)
      and all_fit(@later, all_counters, drift, after, frame, time)
  }

  @fits(all_counters, drift, undecided[1..], before, after + [undecided[0]], frame, time)
    or @fits(all_counters, drift, undecided[1..], before + [undecided[0]], after, frame, time)
}

spec fn Stretch.allows(
  self,
  all_counters: [Counter],
  drift: Drift,
  frame: Frame,
  time: Int,
) -> Bool {
  @span.has(time) and @fits(all_counters, drift, @reset, [], [], frame, time)
}

pub spec fn Course.allows(self, frame: Frame, time: Int) -> Bool {
  @search.has(time)
    and (@any_allows(@stretches, frame, time) or @any_allows(@supposed, frame, time))
}

spec fn Course.any_allows(self, stretches: [Stretch], frame: Frame, time: Int) -> Bool {
  any stretch in stretches { stretch.allows(@counters, @drift, frame, time) }
}

// True if a time is allowed when it fits all of the known frames, and only when it fits the
// nearest.
pub spec fn Course.is_by_known(self, playback: Playback) -> Bool {
  every frame: Frame, time: Int {
    if @allows(frame, time) {
      stamps.fits_nearest_known(playback, frame, time)
    } else {
      not (playback.search.has(time) and stamps.fits_all_known(playback, frame, time))
    }
  }
}

// The sightings have to be in order of time.
pub fn Course.new(playback: Playback, sightings: [Sighting], leeway: Leeway) -> Course {
  claim result.counters == playback.counters
    and result.drift == playback.drift
    and result.search == playback.search
  claim if are_smooth(playback, sightings) and leeway is :at_reboots {
    result.is_by_known(playback)
  }

  passages = List.filled_by(sightings.size - 1, at => {
    Passage(playback, sightings[at], sightings[at + 1], leeway)
  })

  prove if are_smooth(playback, sightings) and leeway is :at_reboots { are_plain(passages) } by {
    // The known frames fit each other at their given times. Saying so spares a long search.
    prove every at in 0..passages.size {
      pairs.may_fit(playback, sightings[at], sightings[at + 1])
    } by {
      (earlier, later) = (sightings[at].time, sightings[at + 1].time)
      prove earlier.has(earlier.first) and later.has(later.first)
    }
  }

  var stretches = stretches_of(playback, sightings, passages)
  stretches.sort_by(stretch => stretch.span.first)
  steady = stretches.filter(stretch => {
    stretch.reset.is_empty() and not stretch.earlier.is_empty() and not stretch.later.is_empty()
  })

  course = Course {
    counters: playback.counters,
    drift: playback.drift,
    search: playback.search,
    confirmed: Times.of_all(sightings.map(each => each.time) + steady.map(each => each.span)),
    summaries: summarize(stretches, playback.counters, playback.drift),
    stretches,
  }

  prove if are_smooth(playback, sightings) and leeway is :at_reboots {
    course.is_by_known(playback)
  } by {
    places_are_by_known(course, playback, sightings)
  }

  course
}

// There's a place before each sighting, and one after the last.
fn stretches_of(playback: Playback, sightings: [Sighting], passages: [Passage]) -> List<Stretch> {
  claim if are_plain(passages) {
    result.size == sightings.size + 1
      and every place, stretch in result { stretch.is_at(place, sightings, playback.search) }
  }

  count = playback.counters.size
  behind = nearest_marks(sightings, passages, count)
  ahead = nearest_marks(sightings.reversed(), passages.reversed(), count).reversed()
  prove are_marks_of(ahead, sightings)

  var stretches = List<Stretch>()
  for place in 0..sightings.size + 1 {
    invariant if are_plain(passages) {
      stretches.size == place
        and every done, stretch in stretches { stretch.is_at(done, sightings, playback.search) }
    }

    earlier: List<Mark> = if place > 0 { behind[place - 1] } else { [] }
    later: List<Mark> = if place < sightings.size { ahead[place] } else { [] }
    span = Window {
      first: earlier.first()?.time.first else playback.search.first,
      last: later.first()?.time.last else playback.search.last,
    }

    passage = passages.get(place - 1) else {
      stretches.push(Stretch { span, earlier, later })
      continue
    }

    stretches.append(passage.choices.map(reset => Stretch { span, earlier, later, reset }))
    if passage.is_open {
      stretches.extend([Stretch { span, earlier }, Stretch { span, later }])
    }
  }

  stretches
}

fn Passage.new(playback: Playback, earlier: Sighting, later: Sighting, leeway: Leeway) -> Passage {
  claim if pairs.may_fit(playback, earlier, later)
      and later.just_reset.is_empty()
      and leeway is :at_reboots {
    result.is_plain()
  }

  if pairs.fit(playback, earlier, later, ignored: later.just_reset) {
    return Passage { choices: [later.just_reset], is_open: leeway is :everywhere }
  }

  steps = steps_between(earlier, later)
  Passage {
    choices: pairs.blame(playback, earlier, later).map(reset => {
      reset + later.just_reset.filter(index => not reset.has(index))
    }),
    is_open: leeway is not :at_reboots
      or not links.reboot_steps(playback, later.frame, steps).is_empty(),
  }
}

// For each sighting, returns what a time beyond it has to fit, nearest first. That's the sighting
// itself, and the anchors that keep errors from adding up: the nearest known frames, and for a
// counter that has reset since those, the first sighting with its new phase.
fn nearest_marks(sightings: [Sighting], passages: [Passage], count: Size) -> List<List<Mark>> {
  claim are_marks_of(result, sightings)

  var found = List<List<Mark>>(), anchors = List<Mark>()
  for at, sighting in sightings {
    invariant found.size == at and every done, marks in found { lead_from(marks, done, sightings) }
    invariant every anchor in anchors { anchor.is_among(sightings) }

    mark = Mark { readings: sighting.frame.readings, time: sighting.time }
    is_known = sighting.frame.known_time is not none
    if is_known {
      anchors.retain(other => other.time == mark.time and other != mark)
    }

    found.push([mark] + anchors)
    if is_known or anchors.all(other => not other.ignored.is_empty()) { anchors.insert(0, mark) }

    passage = passages.get(at) else continue
    reset = passage.choices.flat_map(choice => choice)
    anchors = if passage.is_open { [] } else { still_useful(anchors, reset, count) }
  }

  found
}

// Ignores these counters from now on, and drops the anchors that then add nothing to further ones.
fn still_useful(anchors: [Mark], reset: [Size], count: Size) -> List<Mark> {
  claim every mark in result {
    any anchor in anchors {
      mark.readings == anchor.readings and mark.time == anchor.time
    }
  }

  var kept = List<Mark>()
  for anchor in reverse anchors {
    var ignored = copy anchor.ignored
    for index in reset { ignored.push_unique(index) }
    further: read Mark? = kept.first()
    if ignored.size < (further?.ignored.size else count) or further?.time == anchor.time {
      kept.insert(0, Mark { ..anchor, ignored })
    }
  }

  kept
}

fn summarize(stretches: [Stretch], all_counters: [Counter], drift: Drift) -> List<Summary> {
  claim all_counters.size > 0 and are_summaries(result, stretches, all_counters, drift)

  slowest = all_counters[0]
  var summaries = List<Summary>()
  for stretch in stretches {
    readings = if stretch.nearest_mark() is some(mark) and not stretch.reset.has(0) {
      slowest.readings_after(mark.readings[0], mark.advances_to(stretch.span, drift))
    } else {
      Arc { start: 0, width: slowest.size }
    }

    prove stretch.reads_within(readings, all_counters, drift) by {
      if stretch.nearest_mark() is some(mark) and not stretch.reset.has(0) {
        slowest_reads_within(
          stretch,
          mark,
          mark.advances_to(stretch.span, drift),
          readings,
          all_counters,
          drift,
        )
      }
    }

    reach = max(stretch.span.last, summaries.last()?.reach else stretch.span.last)
    summaries.push(Summary { reach, readings })
  }

  summaries
}

// Returns a mark that every counter has to fit, apart from those that may reset in the stretch.
fn Stretch.nearest_mark(self) -> read Mark? {
  claim if result is some(mark) {
    mark.ignored.is_empty() and (@earlier.has(mark) or @later.has(mark))
  }

  marks = if @earlier.is_empty() { @later[..] } else { @earlier[..] }
  marks.first_where(mark => mark.ignored.is_empty())
}

fn Mark.advances_to(self, times: Window, drift: Drift) -> Window {
  claim @reaches(times, drift, result)

  drift.advances_over(Window { first: times.first - @time.last, last: times.last - @time.first })
}

// Adds the times that fit any one of these sightings, without ruling out any other.
pub fn Course.suppose(edit self, playback: Playback, seen: [Sighting], lifetime: Lifetime) {
  claim @counters == old @counters and @drift == old @drift and @search == old @search

  marks = seen.map(sighting => Mark { readings: sighting.frame.readings, time: sighting.time })
  windows = seen.map(sighting => sighting.time)
  match lifetime {
    :until(end) => for at, span in spans.until(playback, windows, end) {
      @supposed.push(Stretch.after(marks[at], span))
    }
    :since(start) => for at, span in spans.since(playback, windows, start) {
      @supposed.push(Stretch.before(marks[at], span))
    }
  }
}

fn Stretch.after(take mark: Mark, span: Window) -> Stretch { Stretch { span, earlier: [mark] } }

// There may be no time left before the mark, as at the start of the search. The stretch then counts
// as after it, so that a second look can still find a reset that ends this phase there.
fn Stretch.before(take mark: Mark, span: Window) -> Stretch {
  if span == mark.time { Stretch.after(mark, span) } else { Stretch { span, later: [mark] } }
}

// Counters that needn't fit the marks before a frame, and those that needn't fit the ones after it.
data Excused { earlier: List<Size> = [], later: List<Size> = [] }

fn Excused.is_empty(self) -> Bool { @earlier.is_empty() and @later.is_empty() }

// Keeps the times that fit by every counter that isn't in `ignored`.
pub fn Course.solve_others(self, frame: Frame, ignored: [Size], candidates: Times) -> Times {
  claim if ignored.is_empty() {
    every time: Int {
      result.has(time) == (candidates.has(time) and @allows(frame, time))
    }
  }

  @solve(frame, Excused { earlier: ignored, later: ignored }, candidates)
}

// Keeps the times at which these counters may be in that part of a phase's time. A counter that's
// past its last sighting is one that needn't fit a later one.
pub fn Course.solve_counters(
  self,
  frame: Frame,
  indexes: [Size],
  extent: Extent,
  candidates: Times,
) -> Times {
  excused = match extent {
    :whole => Excused {}
    :before_first_seen => Excused { earlier: indexes }
    :after_last_seen => Excused { later: indexes }
  }

  @solve(frame, excused, candidates)
}

// Keeps the times that fit some stretch. A counter can only be excused on one side alone where it
// may have reset on that side.
fn Course.solve(self, frame: Frame, excused: Excused, candidates: Times) -> Times {
  claim if excused.is_empty() {
    every time: Int {
      result.has(time) == (candidates.has(time) and @allows(frame, time))
    }
  }

  var found = List<Window>()
  for at, candidate in candidates.windows {
    invariant if excused.is_empty() {
      every time: Int {
        covers(found, time)
          == (covers(candidates.windows[..at], time)
            and @search.has(time)
            and @any_allows(@stretches, frame, time))
      }
    }

    if candidate.overlap(@search) is some(window) {
      @solve_window(frame, excused, window, edit found)
    }
  }

  if not @supposed.is_empty() {
    @solve_supposed(frame, excused, candidates.within(@search), edit found)
  }

  Times.of_all(found)
}

// There can be as many of these stretches as there are candidates, so each just looks at its own.
fn Course.solve_supposed(
  self,
  frame: Frame,
  excused: Excused,
  candidates: Times,
  edit found: List<Window>,
) {
  claim if excused.is_empty() {
    every time: Int {
      covers(found, time)
        == (covers(old found, time)
          or (candidates.has(time) and @any_allows(@supposed, frame, time)))
    }
  }

  hull = candidates.hull() else return
  for stretch in @supposed {
    if stretch.span.overlap(hull) is none { continue }

    near = candidates.within(stretch.span).windows
    spec before = found
    for done, window in near {
      invariant if excused.is_empty() {
        every time: Int {
          covers(found, time)
            == (covers(before, time)
              or (covers(near[..done], time) and stretch.allows(@counters, @drift, frame, time)))
        }
      }

      found.extend(@solve_stretch(frame, excused, stretch, window).windows)
    }
  }
}

fn Course.solve_window(
  self,
  frame: Frame,
  excused: Excused,
  window: Window,
  edit found: List<Window>,
) {
  claim if excused.is_empty() {
    every time: Int {
      covers(found, time)
        == (covers(old found, time)
          or (window.has(time) and @allows_before(@stretches.size, frame, time)))
    }
  }

  reading = frame.readings[0].floor_mod(@counters[0].size)
  end = @stretches.partition_point(stretch => stretch.span.first <= window.last)
  var at = @summaries.partition_point(summary => summary.reach < window.first)
  while at < end {
    invariant if excused.is_empty() {
      every time: Int {
        covers(found, time)
          == (covers(old found, time) or (window.has(time) and @allows_before(at, frame, time)))
      }
    }

    if excused.is_empty() { at = @next_that_may_read(reading, at, end) }
    if at == end { break }

    found.extend(@solve_stretch(frame, excused, @stretches[at], window).windows)
    at += 1
  }
}

fn Course.solve_stretch(
  self,
  frame: Frame,
  excused: Excused,
  stretch: Stretch,
  window: Window,
) -> Times {
  claim if excused.is_empty() {
    every time: Int {
      result.has(time) == (window.has(time) and stretch.allows(@counters, @drift, frame, time))
    }
  }

  in_span = stretch.span.overlap(window) else return Times.empty()
  if excused.is_empty() {
    if @rules_out(frame, stretch, in_span) { return Times.empty() }
    return @choose_sides(frame, stretch, stretch.reset, Excused {}, Times.of(in_span))
  }

  if not stretch.can_excuse(excused) { return Times.empty() }

  undecided = stretch.reset.filter(index => {
    not excused.earlier.has(index) and not excused.later.has(index)
  })

  @choose_sides(frame, stretch, undecided, excused, Times.of(in_span))
}

// Skips the stretches from `start` up to `end` in which the slowest counter can't show this
// reading.
fn Course.next_that_may_read(self, reading: Ticks, start: Size, end: Size) -> Size {
  require start <= end <= @summaries.size, reading < @counters[0].size
  claim start <= result <= end
  claim every skipped in start..result {
    not @counters[0].is_on(@summaries[skipped].readings, reading)
  }

  wrapped = reading + @counters[0].size
  for offset, summary in @summaries[start..end] {
    arc = summary.readings
    if (if reading < arc.start { wrapped } else { reading }) - arc.start <= arc.width {
      return start + offset
    }
  }

  end
}

fn Course.rules_out(self, frame: Frame, stretch: Stretch, times: Window) -> Bool {
  claim every time: Int {
    if times.has(time) and stretch.allows(@counters, @drift, frame, time) { not result }
  }

  mark = stretch.nearest_mark() else return false
  possible = mark.advances_to(times, @drift)
  proof nearest_mark_fits(stretch, mark, times, possible, @counters, @drift, frame)
  not advances.may_be_steady(@counters, stretch.reset, mark.readings, frame.readings, possible)
}

fn Stretch.can_excuse(self, excused: Excused) -> Bool {
  excused.earlier == excused.later
    or ((@earlier.is_empty() or excused.earlier.all(index => @reset.has(index)))
      and (@later.is_empty() or excused.later.all(index => @reset.has(index))))
}

// Tries each undecided counter on each side, and drops a choice as soon as it leaves no time.
fn Course.choose_sides(
  self,
  frame: Frame,
  stretch: Stretch,
  undecided: [Size],
  excused: Excused,
  take candidates: Times,
) -> Times {
  claim every time: Int {
    result.has(time)
      == ((old candidates).has(time)
        and stretch.fits(@counters, @drift, undecided, excused.earlier, excused.later, frame, time))
  }

  [next, ..] = undecided else return @fit_sides(frame, stretch, excused, candidates)

  // Without the slowest counter, a long stretch would have a great many times.
  if not undecided.has(0) {
    for_now = Excused { earlier: excused.earlier + undecided, later: excused.later + undecided }
    proof excusing_more(
      stretch, @counters, @drift, undecided, excused.earlier, excused.later, for_now.earlier,
      for_now.later, frame,
    )
    candidates = @fit_sides(frame, stretch, for_now, candidates)
    if candidates.is_empty() { return candidates }
  }

  not_yet_reset = Excused { ..excused, later: excused.later + [next] }
  already_reset = Excused { ..excused, earlier: excused.earlier + [next] }
  @choose_sides(frame, stretch, undecided[1..], not_yet_reset, copy candidates)
    .union(@choose_sides(frame, stretch, undecided[1..], already_reset, candidates))
}

// The side that has the slowest counter goes first, as it rules out the most.
fn Course.fit_sides(
  self,
  frame: Frame,
  stretch: Stretch,
  excused: Excused,
  take candidates: Times,
) -> Times {
  claim every time: Int {
    result.has(time)
      == ((old candidates).has(time)
        and all_fit(stretch.earlier, @counters, @drift, excused.earlier, frame, time)
        and all_fit(stretch.later, @counters, @drift, excused.later, frame, time))
  }

  if excused.earlier.has(0) {
    @fit(
      frame,
      stretch.earlier,
      excused.earlier,
      @fit(frame, stretch.later, excused.later, candidates),
    )
  } else {
    @fit(
      frame,
      stretch.later,
      excused.later,
      @fit(frame, stretch.earlier, excused.earlier, candidates),
    )
  }
}

// Keeps the times that fit every one of the marks.
fn Course.fit(self, frame: Frame, marks: [Mark], excused: [Size], take candidates: Times) -> Times {
  claim every time: Int {
    result.has(time)
      == ((old candidates).has(time) and all_fit(marks, @counters, @drift, excused, frame, time))
  }

  for mark in marks {
    if not candidates.is_empty() { candidates = @fit_mark(frame, mark, excused, candidates) }
  }

  candidates
}

fn Course.fit_mark(self, frame: Frame, mark: Mark, excused: [Size], candidates: Times) -> Times {
  claim every time: Int {
    result.has(time)
      == (candidates.has(time) and mark.fits(@counters, @drift, excused, frame, time))
  }

  possible = Times.of_all(candidates.windows.map(times => mark.advances_to(times, @drift)))
  prove every time: Int, seen: Int, advance: Int {
    if candidates.has(time) and mark.time.has(seen) and @drift.allows(time - seen, advance) {
      possible.has(advance)
    }
  }

  steady =
    advances.steady(@counters, mark.ignored + excused, mark.readings, frame.readings, possible)
  candidates.intersection(@drift.steps_for(steady).after(mark.time))
}
