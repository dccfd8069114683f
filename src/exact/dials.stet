// Solves frames if tick rates are exact. Each counter has a dial, which lists the phases that it
// may have had, and when.
import ../counters { Arc, Counter, Ticks }
import ../input { Frame, Playback }
import ../sightings { Extent, Lifetime, Sighting, are_known }
import ../windows { Times, Window }
import ./phases { Streak, phases_of }

part proofs/dials

// What's known of a counter between two resets. The exact instant of a reset is unknown, so the
// spans on either side of it overlap.
pub data Setting { phases: Arc, span: Window, first_seen: Window, last_seen: Window }

pub data Dial { counter: Counter, settings: List<Setting> }

pub data Panel { dials: List<Dial> }  // one for each of the playback's counters

pub spec fn Dial.reproduces(self, reading: Int, time: Int) -> Bool {
  any setting in @settings {
    setting.span.has(time) and @counter.may_show(reading, setting.phases, time)
  }
}

pub spec fn Panel.reproduces(self, frame: Frame, time: Int) -> Bool {
  every index, dial in @dials {
    index < frame.readings.size and dial.reproduces(frame.readings[index], time)
  }
}

pub spec fn Panel.is_for(self, playback: Playback) -> Bool {
  @dials.size == playback.counters.size
    and every index, dial in @dials { dial.counter == playback.counters[index] }
}

// True if each counter that the known frames agree on has just the phases that they allow.
pub spec fn Panel.is_by_known(self, playback: Playback) -> Bool {
  every index, dial in @dials { dial.is_by_known(playback, index) }
}

pub spec fn Dial.is_by_known(self, playback: Playback, index: Int) -> Bool {
  not phases.known_frames_agree(playback, index) or every reading: Int, time: Int {
    @reproduces(reading, time) == phases.follows_from_known(playback, index, reading, time)
  }
}

// The sightings have to be in order of time.
pub fn Panel.new(playback: Playback, sightings: [Sighting]) -> Panel {
  claim result.is_for(playback)
  claim if playback.is_valid() and are_known(playback, sightings) { result.is_by_known(playback) }

  var dials = List<Dial>()
  for index, counter in playback.counters {
    streaks = phases.streaks_of(counter, index, sightings)
    settings = streaks.map(streak => setting_of(streak, sightings, playback.search))
    dial = Dial { counter, settings }
    prove if playback.is_valid()
        and are_known(playback, sightings)
        and phases.known_frames_agree(playback, index) {
      dial.is_by_known(playback, index)
    } by {
      prove every phase: Int {
        if phases.fits_known(playback, index, phase) {
          phases.all_allow(sightings, counter, index, phase)
        }
      }

      phases.streak_fits_known(playback, index, sightings, streaks[0])
      one_setting_is_by_known(playback, index, dial)
    }

    dials.push(dial)
  }

  Panel { dials }
}

// Here a setting has every phase that any one of its sightings allows, and may end or begin between
// two of them.
pub fn Panel.loose(playback: Playback, sightings: [Sighting]) -> Panel {
  var dials = List<Dial>()
  for index, counter in playback.counters {
    settings = phases.streaks_of(counter, index, sightings).map(streak => {
      Setting { span, first_seen, last_seen, .. } = setting_of(streak, sightings, playback.search)
      arcs = sightings[streak.first..=streak.last].map(each => phases_of(each, counter, index))
      widest = counter.widened(streak.phases, arcs)
      Setting { phases: widest, span, first_seen: last_seen, last_seen: first_seen }
    })

    dials.push(Dial { counter, settings })
  }

  Panel { dials }
}

fn setting_of(streak: Streak, sightings: [Sighting], search: Window) -> Setting {
  first = if streak.first == 0 { search.first } else { sightings[streak.first - 1].time.first }
  last = if sightings.get(streak.last + 1) is some(next) { next.time.last } else { search.last }
  Setting {
    phases: streak.phases,
    span: Window { first, last },
    first_seen: sightings[streak.first].time,
    last_seen: sightings[streak.last].time,
  }
}

// Gives the counters that reset at each sighting one more setting, without ruling out any other.
pub fn Panel.suppose(edit self, seen: [Sighting], lifetime: Lifetime) {
  claim every playback: Playback {
    if (old self).is_for(playback) { @is_for(playback) }
  }

  for sighting in seen {
    span = match lifetime {
      :until(end) => sighting.time.until(end)
      :since(start) => sighting.time.since(start)
    }

    for index in sighting.just_reset { @dials[index].suppose(index, sighting, span) }
  }
}

fn Dial.suppose(edit self, index: Size, seen: Sighting, span: Window) {
  var arc = phases_of(seen, @counter, index)
  arc.start = arc.start.floor_mod(@counter.size)

  // Each repeat of the counters suggests the same phases again.
  for edit setting in @settings {
    if setting.phases == arc and setting.span.overlap(span) is not none {
      setting.span = Window {
        first: min(setting.span.first, span.first),
        last: max(setting.span.last, span.last),
      }

      return
    }
  }

  @settings.push(Setting { phases: arc, span, first_seen: seen.time, last_seen: seen.time })
}

// Returns the times at which every counter is between two sightings of one setting.
pub fn Panel.confirmed(self, search: Window) -> Times {
  var confirmed = Times.of(search)
  for dial in @dials {
    seen = dial.settings.map(setting => Window {
      first: setting.first_seen.first,
      last: setting.last_seen.last,
    })

    confirmed = confirmed.intersection(Times.of_all(seen))
  }

  confirmed
}

// Keeps the times that reproduce the readings of every counter that isn't in `ignored`.
pub fn Panel.solve_others(self, frame: Frame, ignored: [Size], take candidates: Times) -> Times {
  claim if ignored.is_empty() {
    every time: Int {
      result.has(time) == ((old candidates).has(time) and @reproduces(frame, time))
    }
  }

  for index, dial in @dials {
    if not ignored.has(index) {
      candidates = dial.times_showing(frame.readings[index], :whole, candidates)
    }
  }

  candidates
}

// Keeps the times that reproduce these counters' readings, in that part of a setting's span.
pub fn Panel.solve_counters(
  self,
  frame: Frame,
  indexes: [Size],
  extent: Extent,
  take candidates: Times,
) -> Times {
  for index in indexes {
    candidates = @dials[index].times_showing(frame.readings[index], extent, candidates)
  }

  candidates
}

fn Dial.times_showing(self, reading: Ticks, extent: Extent, candidates: Times) -> Times {
  claim if extent is :whole {
    every time: Int {
      result.has(time) == (candidates.has(time) and @reproduces(reading, time))
    }
  }

  var found = Times.empty()
  hull = candidates.hull() else return found
  for setting in @settings {
    // With many resets, this skips most of them.
    if setting.span.overlap(hull) is none { continue }

    in_span = candidates.intersection(Times.of(setting.window(extent)))
    found = found.union(@counter.times_showing(reading, setting.phases, in_span))
  }

  found
}

fn Setting.window(self, extent: Extent) -> Window {
  match extent {
    :whole => @span
    :before_first_seen => Window { first: @span.first, last: @first_seen.last }
    :after_last_seen => Window { first: @last_seen.first, last: @span.last }
  }
}
