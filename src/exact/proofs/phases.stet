// Why each phase of a streak reproduces the known frames in it.
part of phases

// True if the streaks follow each other, and cover this many sightings.
spec fn are_streaks(streaks: [Streak], count: Int) -> Bool {
  (every streak in streaks { streak.first <= streak.last < count })
    and (every at in 1..streaks.size { streaks[at].first == streaks[at - 1].last + 1 })
    and if streaks.is_empty() {
      count == 0
    } else {
      streaks[0].first == 0 and streaks[streaks.size - 1].last == count - 1
    }
}

// True if the sighting has no exact time, or all of these phases are ones that it allows.
spec fn bounds(sighting: Sighting, counter: Counter, index: Int, phases: Arc) -> Bool {
  sighting.time.first != sighting.time.last
    or (0 <= index < sighting.frame.readings.size
      and (
        phases.start
          - (counter.count(sighting.time.first) - sighting.frame.readings[index] - counter.jitter)
      ).floor_mod(counter.size) + phases.width <= 2 * counter.jitter)
}

pub spec fn Streak.respects(self, counter: Counter, index: Int, sightings: [Sighting]) -> Bool {
  @last < sightings.size
    and every at in @first..=@last { bounds(sightings[at], counter, index, @phases) }
}

proof fn still_bounds(sighting: Sighting, counter: Counter, index: Int, phases: Arc, fewer: Arc) {
  require 4 * counter.jitter < counter.size, bounds(sighting, counter, index, phases)
  require 2 * phases.width >= counter.size or counter.is_inside(fewer, phases)
  claim bounds(sighting, counter, index, fewer)

  if sighting.time.first == sighting.time.last {
    start = counter.count(sighting.time.first) - sighting.frame.readings[index] - counter.jitter
    counters.offsets_add(fewer.start, start, phases.start, counter.size)
  }
}

pub proof fn streak_fits_known(
  playback: Playback,
  index: Int,
  sightings: [Sighting],
  streak: Streak,
) {
  require 0 <= index < playback.counters.size, are_known(playback, sightings)
  require streak.first == 0,
    streak.last == sightings.size - 1,
    streak.respects(playback.counters[index], index, sightings)
  claim every phase in streak.phases.start..=streak.phases.start + streak.phases.width {
    fits_known(playback, index, phase)
  }
}
