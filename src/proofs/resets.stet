// What holds of the sightings that the timeline is searched in.
part of resets

spec fn is_trusted(sighting: Sighting, all_entries: [Entry]) -> Bool {
  any entry in all_entries {
    entry.status() is :known | :solved
      and entry.frame == sighting.frame
      and entry.times.windows == [sighting.time]
  }
}

pub spec fn is_evidence(sighting: Sighting, playback: Playback, all_entries: [Entry]) -> Bool {
  is_trusted(sighting, all_entries)
    or (playback.frames.has(sighting.frame) and sighting.frame.known_time == sighting.time.first)
}
