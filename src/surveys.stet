// Decides which of an open jump's spots count, and whether its true spot may be none of them.
//
// The sightings on a jump's two sides may seem to share a phase, which hides its true spot. So a
// jump that doesn't fit on both sides is tried again, with a loose calibration.
import ./calibration { Calibration }
import ./chains { JumpId }
import ./findings { Findings, SettledJump, Support }
import ./input { Playback }
import ./sites { Site }
import ./spots { Spot, any_fits_both_sides }

pub data Survey {
  id: JumpId,
  support: Support,  // what any one of its spots would rest on
  spots: List<Spot>,
  may_be_hidden: Bool,  // its true spot may be none of these
}

// Returns a survey of each site. The findings have to be those that `strict` was made from.
pub fn of_sites(
  playback: Playback,
  open: [Site],
  strict: Calibration,
  found: Findings,
) -> List<Survey> {
  loose = Calibration.loose(playback, found.sightings)
  open.map(site => {
    strict_spots = best_of(site.spots(playback, strict, found))
    if any_fits_both_sides(strict_spots) { return Survey(site, strict_spots) }

    loose_spots = best_of(site.spots(playback, loose, found))
    if playback.drift.is_zero() {
      with_exact_rates(site, strict_spots, loose_spots)
    } else {
      with_drift(site, strict_spots, loose_spots)
    }
  })
}

// Don't suppose a new phase where the ones that we have explain both sides.
fn best_of(take possible: List<Spot>) -> List<Spot> {
  if any_fits_both_sides(possible) { possible.retain(spot => spot.footing is :both) }
  possible
}

fn Survey.new(site: Site, take possible: List<Spot>, may_be_hidden: Bool = false) -> Survey {
  support: Support = if site.is_anchored {
    :anchor
  } else if any_fits_both_sides(possible) {
    :both_sides
  } else {
    :guess
  }

  Survey { id: site.id, support, spots: possible, may_be_hidden }
}

// The loose spots only count if they fit both sides. They don't replace a choice of strict ones,
// but then the true spot may be missing from those.
fn with_exact_rates(site: Site, take strict: List<Spot>, take loose: List<Spot>) -> Survey {
  if not any_fits_both_sides(loose) { return Survey(site, strict) }
  if strict.size > 1 { Survey(site, strict, may_be_hidden: true) } else { Survey(site, loose) }
}

// Drift can hide a spot that's far from any time that the strict calibration has, so the loose
// spots also count if there are no others. It can hide several jumps at once, so even the loose
// ones may lack the true spot.
fn with_drift(site: Site, take strict: List<Spot>, take loose: List<Spot>) -> Survey {
  if not any_fits_both_sides(loose) and not strict.is_empty() { return Survey(site, strict) }
  Survey(site, if strict.size > 1 { strict } else { loose }, may_be_hidden: true)
}

// Returns the jump as it would be settled, if it has just one spot.
pub fn Survey.settled(self) -> SettledJump? {
  [spot] = @spots else return none
  SettledJump { id: @id, spot, support: @support }
}
