// The places at which a reset between neighbors may have happened.
import ./calibration { Calibration }
import ./input { Playback }
import ./sightings { Lifetime, Sighting }

// Which of the two frames beside a reset fit the phases that we have.
pub type Footing = earlier | later | both

// A time at which a reset may have happened.
pub data Spot { earlier: Sighting, later: Sighting, footing: Footing }

pub fn any_fits_both_sides(all_spots: [Spot]) -> Bool {
  all_spots.any(spot => spot.footing is :both)
}

pub fn Spot.is_same_reset(self, other: Spot) -> Bool {
  @earlier.time.first < other.later.time.last
    and other.earlier.time.first < @later.time.last
    and @later.just_reset.any(index => other.later.just_reset.has(index))
}

// True if both would end the same phase, or both would begin it.
pub fn Spot.rivals(self, other: Spot, sightings: [Sighting]) -> Bool {
  @footing == other.footing and @sightings_before(sightings) == other.sightings_before(sightings)
}

fn Spot.sightings_before(self, sightings: [Sighting]) -> Size {
  sightings.partition_point(sighting => sighting.time.first < @later.time.first)
}

// Returns the frame that has the new phase, with the counters that it's new for.
fn Spot.unfooted(self) -> Sighting {
  if @footing is :earlier { @later } else { Sighting { ..@earlier, just_reset: @later.just_reset } }
}

// Supposes the new phase that each of these spots would give, as far as the next sighting.
pub fn keep_possible(
  playback: Playback,
  edit calibration: Calibration,
  sightings: [Sighting],
  possible: [Spot],
) {
  claim if (old calibration).is_for(playback) { calibration.is_for(playback) }

  groups = possible.group_by(spot => (spot.footing, spot.sightings_before(sightings)))
  for (footing, before), group in groups {
    // A long window can be in a spot with each of many short ones.
    var seen = group.map(spot => spot.unfooted())
    seen.dedup()

    lifetime: Lifetime = if footing is :earlier {
      :until(sightings.get(before)?.time.last else playback.search.last)
    } else {
      :since(sightings.get(before - 1)?.time.first else playback.search.first)
    }

    calibration.suppose(playback, seen, lifetime)
  }
}
