// Compares sightings two at a time. With a clock that drifts, that takes the place of looking for
// one phase that suits them all.
import ../input { Playback }
import ../sightings { Clash, Sighting, disagreement, known_sightings, steps_between }
import ../windows { Times }
import ./advances
import ./stamps

// True if the two frames fit each other at some times in their windows.
pub spec fn may_fit(playback: Playback, earlier: Sighting, later: Sighting) -> Bool {
  any start: Int, end: Int {
    earlier.time.has(start)
      and later.time.has(end)
      and stamps.fits(playback, earlier.frame, later.frame, end - start)
  }
}

fn advances_between(playback: Playback, earlier: Sighting, later: Sighting) -> Times {
  Times.of(playback.drift.advances_over(steps_between(earlier, later)))
}

pub fn fit(playback: Playback, earlier: Sighting, later: Sighting, ignored: [Size] = []) -> Bool {
  claim if ignored.is_empty() and may_fit(playback, earlier, later) { result }

  (from, to) = (earlier.frame.readings[..], later.frame.readings[..])
  candidates = advances_between(playback, earlier, later)
  not advances.steady(playback.counters, ignored, from, to, candidates).is_empty()
}

// Of two sightings that don't fit, returns each choice of the fewest counters that would have to
// reset between them. If no reset explains them, it goes by which counters disagree.
pub fn blame(playback: Playback, earlier: Sighting, later: Sighting) -> List<List<Size>> {
  steps = steps_between(earlier, later)
  var choices = stamps.explain(playback, earlier.frame, later.frame, steps)
    .map(explanation => explanation.reset)
  if choices.is_empty() {
    candidates = advances_between(playback, earlier, later)
    choices = advances.splits(
      playback.counters, earlier.frame.readings, later.frame.readings, candidates,
    ).map(split => split.reset)
  }

  fewest = choices.map(reset => reset.size).min()
  choices.filter(reset => reset.size == fewest)
}

// A known frame, and the latest one before it that it doesn't fit.
pub data Misfit { earlier: Sighting, later: Sighting }

// Known frames can each fit the next, while a counter creeps further than its jitter and the drift
// allow. So for each counter, these are the earlier ones that leave it least room to gain and to
// lose.
data Limits { gain: Size, loss: Size }

// The known frames have to be in order of time.
pub fn misfits(playback: Playback, known: [Sighting]) -> List<Misfit> {
  claim every misfit in result {
    known.has(misfit.earlier)
      and known.has(misfit.later)
      and not may_fit(playback, misfit.earlier, misfit.later)
  }

  var found = List<Misfit>(), all_limits = playback.counters.map(_ => Limits { gain: 0, loss: 0 })
  for at in 1..known.size {
    later = known[at]
    var rivals: List<Size> = [at - 1]
    for limits in all_limits {
      rivals.push_unique(limits.gain)
      rivals.push_unique(limits.loss)
    }

    if rivals.any(rival => not fit(playback, known[rival], later))
        and known[..at].last_where(each => not fit(playback, each, later)) is some(earlier) {
      found.push(Misfit { earlier, later })
      all_limits = playback.counters.map(_ => Limits { gain: at, loss: at })
      continue
    }

    for index, edit limits in all_limits {
      if not outruns_drift(playback, index, known[limits.gain], later) { limits.gain = at }
      if not outruns_drift(playback, index, later, known[limits.loss]) { limits.loss = at }
    }
  }

  found
}

// True if the counter's readings are further apart than the drift allows, but no further than
// jitter and rounding could make them. Going backward in time, that's a loss.
fn outruns_drift(playback: Playback, index: Size, from: Sighting, to: Sighting) -> Bool {
  counter = playback.counters[index]
  most = counter.ticks_at(playback.drift.advances_over(steps_between(from, to)).last)
  excess = (to.frame.readings[index] - from.frame.readings[index] - most).floor_mod(counter.size)
  1 <= excess <= 2 * counter.jitter + 1
}

// Fails if known frames disagree in a way that neither drift nor a reset explains.
pub fn check_misfits(playback: Playback) {
  claim if stamps.known_frames_fit(playback) { succeeds }

  known = known_sightings(playback)
  prove if stamps.known_frames_fit(playback) {
    every earlier in known {
      every later in known { may_fit(playback, earlier, later) }
    }
  } by {
    prove every earlier in known {
      every later in known { may_fit(playback, earlier, later) }
    } by {
      prove earlier.time.has(earlier.time.first) and later.time.has(later.time.first)
    }
  }

  for Misfit { earlier, later } in misfits(playback, known) {
    steps = steps_between(earlier, later)
    if stamps.explain(playback, earlier.frame, later.frame, steps).is_empty() {
      blamed = blame(playback, earlier, later)[0]
      candidates = advances_between(playback, earlier, later)
      too_high = blamed.first_where(index => {
        playback.counters[index].steps_with_reset(later.frame.readings[index], candidates)
          .is_empty()
      })

      fail disagreement(earlier, later, playback.counters[too_high else blamed[0]])
    }
  }
}

// True if the clash names two of the sightings, which don't fit each other.
pub spec fn is_misfit(clash: Clash, playback: Playback, sightings: [Sighting]) -> Bool {
  any earlier in sightings {
    earlier.frame.id == clash.after and any later in sightings {
      later.frame.id == clash.before and not may_fit(playback, earlier, later)
    }
  }
}

// Finds the sightings that don't fit the one before them.
pub fn clashes(playback: Playback, sightings: [Sighting]) -> List<Clash> {
  claim every clash in result { is_misfit(clash, playback, sightings) }

  var found = List<Clash>()
  for at in 1..sightings.size {
    (earlier, later) = (sightings[at - 1], sightings[at])
    if not fit(playback, earlier, later) { found.append(clashes_of(playback, earlier, later)) }
  }

  found
}

// If the two sightings show which counters reset, each has its own clash.
pub fn clashes_of(playback: Playback, earlier: Sighting, later: Sighting) -> List<Clash> {
  claim every clash in result {
    clash.after == earlier.frame.id and clash.before == later.frame.id
  }

  choices = blame(playback, earlier, later)
  [reset] = choices else return [Clash(choices, earlier, later)]
  reset.map(index => Clash([[index]], earlier, later))
}
