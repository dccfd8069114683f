// What holds of the sightings that the timeline is searched in.
part of resets

spec fn are_in_order(sightings: [Sighting]) -> Bool {
  every later in 0..sightings.size {
    every earlier in 0..later { sightings[earlier].time.last <= sightings[later].time.first }
  }
}

spec fn is_trusted(sighting: Sighting, all_entries: [Entry]) -> Bool {
  any entry in all_entries {
    entry.status() is :known | :solved
      and entry.frame == sighting.frame
      and entry.times.windows == [sighting.time]
  }
}

spec fn Clash.is_among(self, playback: Playback, sightings: [Sighting]) -> Bool {
  @choices is [[index]] and index < playback.counters.size and every phase: Int {
    any sighting in sightings {
      @time.first <= sighting.time.first
        and sighting.time.last <= @time.last
        and not phases.allows_phase(sighting, playback.counters[index], index, phase)
    }
  }
}

pub spec fn is_evidence(sighting: Sighting, playback: Playback, all_entries: [Entry]) -> Bool {
  is_trusted(sighting, all_entries)
    or (playback.frames.has(sighting.frame) and sighting.frame.known_time == sighting.time.first)
}

spec fn Clash.is_misfit(self, playback: Playback, sightings: [Sighting]) -> Bool {
  any earlier in sightings {
    earlier.frame.id == @after and any later in sightings {
      later.frame.id == @before and not pairs.may_fit(playback, earlier, later)
    }
  }
}
