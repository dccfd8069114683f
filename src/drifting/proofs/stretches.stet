// Why the quick tests never pass over a stretch that a frame fits, and why known frames that fit
// each other give stretches that allow just what they should.
part of stretches

spec fn covers(windows: [Window], time: Int) -> Bool {
  any window in windows { window.has(time) }
}

spec fn are_in_order(stretches: [Stretch]) -> Bool {
  every later in 0..stretches.size {
    every earlier in 0..later { stretches[earlier].span.first <= stretches[later].span.first }
  }
}

spec fn are_summaries(
  summaries: [Summary],
  stretches: [Stretch],
  all_counters: [Counter],
  drift: Drift,
) -> Bool {
  summaries.size == stretches.size and all_counters.size > 0 and every at, summary in summaries {
    0 <= summary.readings.start < all_counters[0].size
      and stretches[at].reads_within(summary.readings, all_counters, drift)
      and every earlier in 0..=at { stretches[earlier].span.last <= summary.reach }
  }
}

// True if the slowest counter's reading is on the arc, in every frame that the stretch allows.
spec fn Stretch.reads_within(self, arc: Arc, all_counters: [Counter], drift: Drift) -> Bool {
  every frame: Frame, time: Int {
    if all_counters.size > 0
        and frame.readings.size > 0
        and @allows(all_counters, drift, frame, time) {
      all_counters[0].is_on(arc, frame.readings[0])
    }
  }
}

spec fn Course.allows_before(self, end: Int, frame: Frame, time: Int) -> Bool {
  any at, stretch in @stretches { at < end and stretch.allows(@counters, @drift, frame, time) }
}

// True if `possible` has every advance from the mark to one of these times.
spec fn Mark.reaches(self, times: Window, drift: Drift, possible: Window) -> Bool {
  every time: Int, seen: Int, advance: Int {
    if times.has(time) and @time.has(seen) and drift.allows(time - seen, advance) {
      possible.has(advance)
    }
  }
}

proof fn marks_excusing_more(
  marks: [Mark],
  all_counters: [Counter],
  drift: Drift,
  excused: [Size],
  more: [Size],
  frame: Frame,
) {
  require every index in excused { more.has(index) }
  claim every time: Int {
    if all_fit(marks, all_counters, drift, excused, frame, time) {
      all_fit(marks, all_counters, drift, more, frame, time)
    }
  }

  prove every mark in marks {
    every time: Int {
      if mark.fits(all_counters, drift, excused, frame, time) {
        mark.fits(all_counters, drift, more, frame, time)
      }
    }
  }
}

// Whichever side the undecided counters are excused on, the others fit both.
proof fn excusing_more(
  stretch: Stretch,
  all_counters: [Counter],
  drift: Drift,
  undecided: [Size],
  before: [Size],
  after: [Size],
  more_before: [Size],
  more_after: [Size],
  frame: Frame,
) {
  require every index in before { more_before.has(index) }
  require every index in after { more_after.has(index) }
  require every index in undecided { more_before.has(index) and more_after.has(index) }
  decreases undecided.size
  claim every time: Int {
    if stretch.fits(all_counters, drift, undecided, before, after, frame, time) {
      all_fit(stretch.earlier, all_counters, drift, more_before, frame, time)
        and all_fit(stretch.later, all_counters, drift, more_after, frame, time)
    }
  }

  if undecided.is_empty() {
    // The earlier marks still fit with more counters excused.
    marks_excusing_more(stretch.earlier, all_counters, drift, before, more_before, frame)

    // So do the later ones.
    marks_excusing_more(stretch.later, all_counters, drift, after, more_after, frame)
  } else {
    excusing_more(
      stretch,
      all_counters,
      drift,
      undecided[1..],
      before,
      after + [undecided[0]],
      more_before,
      more_after,
      frame,
    )
    excusing_more(
      stretch,
      all_counters,
      drift,
      undecided[1..],
      before + [undecided[0]],
      after,
      more_before,
      more_after,
      frame,
    )
  }
}

proof fn nearest_mark_fits(
  stretch: Stretch,
  mark: Mark,
  times: Window,
  possible: Window,
  all_counters: [Counter],
  drift: Drift,
  frame: Frame,
) {
  require mark.ignored.is_empty(),
    stretch.earlier.has(mark) or stretch.later.has(mark),
    mark.reaches(times, drift, possible)
  claim every time: Int {
    if times.has(time) and stretch.allows(all_counters, drift, frame, time) {
      any advance: Int {
        possible.has(advance)
          and advances.is_steady(
            all_counters, stretch.reset, mark.readings, frame.readings, advance,
          )
      }
    }
  } by {
    excusing_more(
      stretch,
      all_counters,
      drift,
      stretch.reset,
      [],
      [],
      stretch.reset,
      stretch.reset,
      frame,
    )
  }
}

proof fn slowest_reads_within(
  stretch: Stretch,
  mark: Mark,
  possible: Window,
  arc: Arc,
  all_counters: [Counter],
  drift: Drift,
) {
  require mark.ignored.is_empty(),
    stretch.earlier.has(mark) or stretch.later.has(mark),
    mark.reaches(stretch.span, drift, possible)
  require all_counters.size > 0, mark.readings.size > 0, not stretch.reset.has(0)
  require all_counters[0].keeps_to(arc, mark.readings[0], possible)
  claim stretch.reads_within(arc, all_counters, drift)

  prove every frame: Frame, time: Int {
    if frame.readings.size > 0 and stretch.allows(all_counters, drift, frame, time) {
      all_counters[0].is_on(arc, frame.readings[0])
    }
  } by {
    nearest_mark_fits(stretch, mark, stretch.span, possible, all_counters, drift, frame)
  }
}

// True if these are the known frames in order, and they all fit each other.
spec fn are_smooth(playback: Playback, sightings: [Sighting]) -> Bool {
  are_known(playback, sightings)
    and are_in_time_order(sightings)
    and stamps.known_frames_fit(playback)
}

spec fn Passage.is_plain(self) -> Bool {
  @choices.size == 1 and @choices[0].is_empty() and not @is_open
}

spec fn are_plain(passages: [Passage]) -> Bool {
  every passage in passages { passage.is_plain() }
}

spec fn Mark.is_of(self, sighting: Sighting) -> Bool {
  @readings == sighting.frame.readings and @time == sighting.time
}

spec fn Mark.is_among(self, sightings: [Sighting]) -> Bool {
  any sighting in sightings { @is_of(sighting) }
}

// True if the marks are of sightings, and the first is all of the one at `at`.
spec fn lead_from(marks: [Mark], at: Int, sightings: [Sighting]) -> Bool {
  0 <= at < sightings.size
    and marks.size > 0
    and marks[0].is_of(sightings[at])
    and marks[0].ignored.is_empty()
    and every mark in marks { mark.is_among(sightings) }
}

spec fn are_marks_of(all_marks: [List<Mark>], sightings: [Sighting]) -> Bool {
  all_marks.size == sightings.size
    and every at, marks in all_marks { lead_from(marks, at, sightings) }
}

// True if it lies just before the sighting at `place`, and no counter resets in it.
spec fn Stretch.is_at(self, place: Int, sightings: [Sighting], search: Window) -> Bool {
  begins_well = if place == 0 {
    @earlier.is_empty() and @span.first == search.first
  } else {
    lead_from(@earlier, place - 1, sightings) and @span.first == sightings[place - 1].time.first
  }

  @reset.is_empty()
    and begins_well
    and if place == sightings.size {
      @later.is_empty() and @span.last == search.last
    } else {
      lead_from(@later, place, sightings) and @span.last == sightings[place].time.last
    }
}

// Returns a place that the time is in.
spec fn place_of(sightings: [Sighting], time: Int) -> Int {
  claim 0 <= result <= sightings.size
  claim result == 0 or sightings[result - 1].time.first <= time
  claim result == sightings.size or time <= sightings[result].time.last

  latest = sightings.last() else return 0
  if latest.time.first <= time {
    sightings.size
  } else {
    place_of(sightings[..sightings.size - 1], time)
  }
}

proof fn allowed_fits_nearest(
  stretch: Stretch,
  place: Int,
  playback: Playback,
  sightings: [Sighting],
  frame: Frame,
  time: Int,
) {
  require are_known(playback, sightings), are_in_time_order(sightings)
  require stretch.is_at(place, sightings, playback.search),
    stretch.allows(playback.counters, playback.drift, frame, time)
  claim stamps.fits_nearest_known(playback, frame, time)

  if place > 0 {
    prove stamps.fits(
      playback,
      sightings[place - 1].frame,
      frame,
      time - sightings[place - 1].time.first,
    )
  }

  if place < sightings.size {
    prove stamps.fits(playback, sightings[place].frame, frame, time - sightings[place].time.first)
  }
}

proof fn fitting_all_fits_mark(
  mark: Mark,
  playback: Playback,
  sightings: [Sighting],
  frame: Frame,
  time: Int,
) {
  require are_known(playback, sightings),
    stamps.fits_all_known(playback, frame, time),
    mark.is_among(sightings)
  claim mark.fits(playback.counters, playback.drift, [], frame, time)

  advances.ignoring_more(playback.counters, [], mark.ignored + [], mark.readings, frame.readings)
}

proof fn places_are_by_known(course: Course, playback: Playback, sightings: [Sighting]) {
  require are_known(playback, sightings), are_in_time_order(sightings)
  require course.counters == playback.counters,
    course.drift == playback.drift,
    course.search == playback.search,
    course.supposed.is_empty()
  require every stretch in course.stretches {
    any place in 0..=sightings.size { stretch.is_at(place, sightings, playback.search) }
  }

  require every place in 0..=sightings.size {
    any stretch in course.stretches { stretch.is_at(place, sightings, playback.search) }
  }

  claim course.is_by_known(playback)

  prove every frame: Frame, time: Int {
    every stretch in course.stretches {
      every place in 0..=sightings.size {
        if stretch.is_at(place, sightings, playback.search)
            and stretch.allows(playback.counters, playback.drift, frame, time) {
          stamps.fits_nearest_known(playback, frame, time)
        }
      }
    }
  } by {
    allowed_fits_nearest(stretch, place, playback, sightings, frame, time)
  }

  prove every frame: Frame, time: Int {
    if playback.search.has(time) and stamps.fits_all_known(playback, frame, time) {
      course.allows(frame, time)
    }
  } by {
    prove every mark: Mark {
      if mark.is_among(sightings) {
        mark.fits(playback.counters, playback.drift, [], frame, time)
      }
    } by {
      fitting_all_fits_mark(mark, playback, sightings, frame, time)
    }

    prove every stretch in course.stretches {
      if stretch.is_at(place_of(sightings, time), sightings, playback.search) {
        stretch.allows(playback.counters, playback.drift, frame, time)
      }
    }
  }
}
