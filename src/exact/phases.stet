// Works out each counter's phase from sightings, if tick rates are exact.
import ../counters { Arc, Counter, Remainders }
import ../input { Playback }
import ../sightings {
  Clash, Sighting, are_known, are_surely_ordered, disagreement, known_sightings,
}

part proofs/phases

// The sightings from `first` to `last`, between which a counter may have run without a reset.
pub data Streak { first: Size, last: Size, phases: Arc }

// True if the counter at `index` reproduces every known frame with this one phase.
pub spec fn fits_known(playback: Playback, index: Int, phase: Int) -> Bool {
  0 <= index < playback.counters.size and every frame in playback.frames {
    if frame.known_time is some(time) {
      index < frame.readings.size
        and playback.counters[index].is_within_jitter(frame.readings[index], phase, time)
    }
  }
}

pub spec fn known_frames_agree(playback: Playback, index: Int) -> Bool {
  any phase: Int { fits_known(playback, index, phase) }
}

// True if the time is in the search, and the counter at `index` may show this reading then, with a
// phase that reproduces every known frame too.
pub spec fn follows_from_known(playback: Playback, index: Int, reading: Int, time: Int) -> Bool {
  0 <= index < playback.counters.size
    and playback.search.has(time)
    and any phase in 0..playback.counters[index].size {
      fits_known(playback, index, phase)
        and playback.counters[index].is_within_jitter(reading, phase, time)
    }
}

// True if the counter at `index` may show the frame's reading with this phase, at some time in the
// sighting's window.
pub spec fn allows_phase(sighting: Sighting, counter: Counter, index: Int, phase: Int) -> Bool {
  0 <= index < sighting.frame.readings.size and any time: Int {
    sighting.time.has(time)
      and counter.is_within_jitter(sighting.frame.readings[index], phase, time)
  }
}

// True if the counter at `index` may have kept this phase through all of the sightings.
pub spec fn all_allow(sightings: [Sighting], counter: Counter, index: Int, phase: Int) -> Bool {
  every sighting in sightings {
    allows_phase(sighting, counter, index, phase) and sighting.just_reset.is_empty()
  }
}

pub fn phases_of(sighting: Sighting, counter: Counter, index: Size) -> Arc {
  claim every phase: Int {
    if allows_phase(sighting, counter, index, phase) { counter.is_on(result, phase) }
  }

  counter.phases_showing(sighting.frame.readings[index], sighting.time)
}

// The same phases, each taken modulo the counter's size.
pub fn phase_set(sighting: Sighting, counter: Counter, index: Size) -> Remainders {
  claim every phase: Int {
    if allows_phase(sighting, counter, index, phase) { result.has(phase.floor_mod(counter.size)) }
  } by {
    arc = phases_of(sighting, counter, index)
    counters.offsets_add(phase, arc.start, 0, counter.size)
    counters.offsets_add(phase.floor_mod(counter.size), arc.start, 0, counter.size)
  }

  counter.remainders(phases_of(sighting, counter, index))
}

// Splits sightings that are in order of time wherever the counter at `index` changes its phase.
pub fn streaks_of(counter: Counter, index: Size, sightings: [Sighting]) -> List<Streak> {
  claim are_streaks(result, sightings.size)

  // A streak's phases all reproduce each of its sightings that has an exact time.
  claim if 4 * counter.jitter < counter.size {
    every streak in result { streak.respects(counter, index, sightings) }
  }

  // Sightings that one phase fits are one streak, which has that phase.
  claim every phase: Int {
    if sightings.size > 0 and all_allow(sightings, counter, index, phase) {
      result.size == 1 and counter.is_on(result[0].phases, phase)
    }
  }

  var streaks = List<Streak>()
  for at, sighting in sightings {
    invariant are_streaks(streaks, at)
    invariant if 4 * counter.jitter < counter.size {
      every streak in streaks { streak.respects(counter, index, sightings) }
    }

    phases = phases_of(sighting, counter, index)
    if streaks.last() is some(streak)
        and not sighting.just_reset.has(index)
        and counter.common_phases(streak.phases, phases) is some(common) {
      prove if 4 * counter.jitter < counter.size {
        every earlier in streak.first..=streak.last {
          bounds(sightings[earlier], counter, index, common)
        }
      } by {
        prove every earlier in streak.first..=streak.last {
          bounds(sightings[earlier], counter, index, common)
        } by {
          still_bounds(sightings[earlier], counter, index, streak.phases, common)
        }
      }

      prove if 4 * counter.jitter < counter.size { bounds(sighting, counter, index, common) }
      streaks[streaks.size - 1] = Streak { first: streak.first, last: at, phases: common }
    } else {
      streaks.push(Streak { first: at, last: at, phases })
    }
  }

  streaks
}

// Returns the latest sighting that shares no phase with all those after it, so that the counter
// must have reset since. There has to be one.
pub fn last_before_reset(counter: Counter, index: Size, sightings: [Sighting]) -> Size {
  claim result < sightings.size
  claim every phase: Int {
    any at in result..sightings.size { not allows_phase(sightings[at], counter, index, phase) }
  }

  var phases = phase_set(sightings[sightings.size - 1], counter, index)
  for at, sighting in reverse sightings {
    invariant every phase: Int {
      if allows_phase(sightings[sightings.size - 1], counter, index, phase)
          and every later in at..sightings.size {
            allows_phase(sightings[later], counter, index, phase)
          } {
        phases.has(phase.floor_mod(counter.size))
      }
    }

    phases = phases.intersection(phase_set(sighting, counter, index))
    if phases.is_empty() { return at }
  }

  panic("no one phase fits these sightings")
}

// Fails if a counter's phase changes between known frames, in a way that no reset explains.
pub fn check_streaks(playback: Playback) {
  claim if every index in 0..playback.counters.size { known_frames_agree(playback, index) } {
    succeeds
  }

  known = known_sightings(playback)
  for index, counter in playback.counters {
    prove every phase: Int {
      if fits_known(playback, index, phase) { all_allow(known, counter, index, phase) }
    }

    for streak in streaks_of(counter, index, known)[1..] {
      later = known[streak.first]
      earlier = known[last_before_reset(counter, index, known[..=streak.first])]
      ticks = counter.ticks_at(later.time.first) - counter.ticks_at(earlier.time.first)
      if later.time == earlier.time or ticks < counter.ticks_to_reach(later.frame.readings[index]) {
        fail disagreement(earlier, later, counter)
      }
    }
  }
}

// True if the clash blames one counter, and the sightings within it leave that one no phase.
pub spec fn rules_out_all(clash: Clash, playback: Playback, sightings: [Sighting]) -> Bool {
  clash.choices is [[index]] and index < playback.counters.size and every phase: Int {
    any sighting in sightings {
      clash.time.first <= sighting.time.first
        and sighting.time.last <= clash.time.last
        and not allows_phase(sighting, playback.counters[index], index, phase)
    }
  }
}

// Follows each counter along the sightings, and finds where no one phase fits them.
pub fn clashes(playback: Playback, sightings: [Sighting]) -> List<Clash> {
  claim if are_surely_ordered(sightings) {
    every clash in result { rules_out_all(clash, playback, sightings) }
  }

  var found = List<Clash>()
  for index, counter in playback.counters {
    var phases = phase_set(sightings[0], counter, index)
    for at, later in sightings {
      allowed = phase_set(later, counter, index)
      phases = phases.intersection(allowed)
      if not phases.is_empty() { continue }

      phases = allowed
      earlier = sightings[last_before_reset(counter, index, sightings[..=at])]
      found.push(Clash([[index]], earlier, later))
    }
  }

  found
}
