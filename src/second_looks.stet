// Looks at the settled jumps again, since each was settled before the later ones' phases were
// known. The frames after any reboot read alike, so those phases can give it more spots.
import ./calibration { Calibration }
import ./chains { JumpId }
import ./findings { Findings, SettledJump, Support }
import ./input { Playback }
import ./sightings { Sighting }
import ./sites { Site }
import ./spots { Spot }

// The spots that a settled jump has in the end.
pub data SecondLook {
  jump: SettledJump,
  is_shared: Bool,  // another recording's jump was settled at the same reset
  spots: List<Spot>,
}

// Looks again at each guess, and each reset that several recordings are taken to have seen. The
// other sightings may rest on a guess, so only the known frames can rule a spot out, and the sites
// have to go by those alone. Each look has the phases that the ones before it added.
pub fn take_all(
  playback: Playback,
  all_sites: [Site],
  known: [Sighting],
  found: Findings,
  edit calibration: Calibration,
) -> List<SecondLook> {
  claim if (old calibration).is_for(playback) { calibration.is_for(playback) }

  by_known = Findings { sightings: known, jumps: found.jumps }
  var looks = List<SecondLook>()
  for jump in found.jumps {
    is_shared = found.have_reset_outside(jump.id.chain, jump.spot)
    if not needs_look(jump.support, is_shared) { continue }

    site = all_sites.first_where(each => each.id == jump.id) else panic("every jump has a site")
    look = SecondLook { jump, is_shared, spots: site.spots(playback, calibration, by_known) }
    spots.keep_possible(playback, edit calibration, found.sightings, look.earlier_reboots(playback))
    looks.push(look)
  }

  looks
}

table needs_look(support: Support, is_shared: Bool) -> Bool {
  :anchor     | _ => false
  :both_sides | _ => is_shared
  :guess      | _ => true
}

// A recording that fits another's reboot may instead have seen the one that began an earlier phase,
// after running for just as long.
fn SecondLook.earlier_reboots(self, playback: Playback) -> List<Spot> {
  is_reboot = @jump.spot.later.just_reset.size == playback.counters.size
  if not (@is_shared and is_reboot) { return [] }

  @spots.filter(spot => spot.footing is :later and not spot.is_same_reset(@jump.spot))
}

// Two recordings only saw the same reset if they fit together on both sides of it.
pub fn SecondLook.denies_sharing(self) -> Bool {
  @is_shared and not @spots.any(spot => spot.footing is :both and spot.is_same_reset(@jump.spot))
}

// A spot doesn't count against a guess if it's only there because the guess was right. That's one
// at a reset of its own recording, or further out from the same known frame.
fn SecondLook.has_alternative(self, known: [Sighting], found: Findings) -> Bool {
  @spots.any(spot => {
    not found.have_reset_in(@jump.id.chain, spot) and not spot.rivals(@jump.spot, known)
  })
}

// Returns the guesses for which another spot has turned up.
pub fn failed_guesses(looks: [SecondLook], known: [Sighting], found: Findings) -> List<JumpId> {
  looks
    .filter(look => look.jump.support is :guess and look.has_alternative(known, found))
    .map(look => look.jump.id)
}
