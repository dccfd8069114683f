// Chooses when the resets between neighbors happened, to learn the phases that no known frame
// gives.
//
// A jump is settled once it has just one spot. The two frames beside it are used like known frames
// from then on, which may settle further jumps.
import ./calibration { Calibration }
import ./chains { Chain, JumpId }
import ./findings { Findings, SettledJump }
import ./input { Playback }
import ./second_looks
import ./sightings { Sighting, known_sightings }
import ./sites
import ./spots
import ./surveys { Survey }

// With a wrong rate or jitter in the setup, nearly every step looks like a reset. Settling takes
// time that grows with the square of their number, so above this many they're only reported.
const max_jumps = 1000

pub data Settled {
  calibration: Calibration,
  is_complete: Bool,  // false if a counter may have had a phase that `calibration` lacks
}

// A guess takes the only spot so far, but settling the other jumps may uncover more. So this starts
// again without the guesses that fail, until those that are left hold up.
pub fn settle(playback: Playback, all_chains: [Chain]) -> Settled {
  claim result.calibration.is_for(playback)
  claim if playback.is_valid() and chains.have_no_jumps(all_chains) {
    result.calibration.is_by_known(playback) and result.is_complete
  }

  known = known_sightings(playback)
  var jumps = List<JumpId>()
  for chain, each in all_chains {
    for jump in 0..each.jumps.size { jumps.push(JumpId { chain, jump }) }
  }

  if jumps.is_empty() or jumps.size > max_jumps {
    return Settled { calibration: Calibration(playback, known), is_complete: jumps.is_empty() }
  }

  all_sites = sites.of_jumps(playback, all_chains, jumps, known)
  var contested = Set<JumpId>()
  loop {
    var found = Findings { sightings: known }
    var settled = settle_in_turn(playback, all_chains, jumps, contested, edit found)
    looks = second_looks.take_all(playback, all_sites, known, found, edit settled.calibration)
    failed = second_looks.failed_guesses(looks, known, found)
    if failed.is_empty() {
      if looks.any(look => look.denies_sharing()) { settled.is_complete = false }
      return settled
    }

    contested.extend(failed)
  }
}

// Settles the jumps that are ready, until none is. No guess is made at one that's contested.
fn settle_in_turn(
  playback: Playback,
  all_chains: [Chain],
  take open: List<JumpId>,
  contested: Set<JumpId>,
  edit found: Findings,
) -> Settled {
  claim result.calibration.is_for(playback)

  loop {
    if open.is_empty() {
      return Settled { calibration: Calibration(playback, found.sightings), is_complete: true }
    }

    calibration = Calibration.provisional(playback, found.sightings)
    open_sites = sites.of_jumps(playback, all_chains, open, found.sightings)
    surveyed = surveys.of_sites(playback, open_sites, calibration, found)
    ready = ready_to_settle(surveyed, contested, found.sightings)
    if ready.is_empty() {
      return leave_unsettled(playback, calibration, found.sightings, surveyed, contested)
    }

    open.retain(id => not ready.any(jump => jump.id == id))
    for jump in reverse ready { found.add(jump) }
  }
}

// Returns the jumps that can only be at one spot. A guess may be a chance fit to a phase that had
// already ended. So guesses wait for the sure ones, go one at a time, and don't go at all if
// another jump claims to end the same phase.
fn ready_to_settle(
  surveyed: [Survey],
  contested: Set<JumpId>,
  sightings: [Sighting],
) -> List<SettledJump> {
  candidates = surveyed.filter_map(survey => survey.settled())
  sure = candidates.filter(jump => jump.support is not :guess)
  if not sure.is_empty() { return sure }

  unrivaled = candidates.first_where(guess => {
    not contested.has(guess.id)
      and surveyed.count(other => other.spots.any(spot => guess.spot.rivals(spot, sightings))) == 1
  })

  if unrivaled is some(guess) { [guess] } else { [] }
}

// Keeps every spot as a possibility, so that the frames that depend on one come out ambiguous. A
// jump with no spot hides a phase, and so may one of several, whose true spot is behind another's.
fn leave_unsettled(
  playback: Playback,
  take calibration: Calibration,
  sightings: [Sighting],
  surveyed: [Survey],
  contested: Set<JumpId>,
) -> Settled {
  claim if (old calibration).is_for(playback) { result.calibration.is_for(playback) }

  one_sided = surveyed.filter(each => each.spots.any(spot => spot.footing is not :both))
  for each in one_sided {
    spots.keep_possible(playback, edit calibration, sightings, each.spots)
  }

  are_all_seen = surveyed.all(each => {
    each.spots.size >= (if contested.has(each.id) { 2 } else { 1 }) and not each.may_be_hidden
  })

  Settled { calibration, is_complete: one_sided.size <= 1 and are_all_seen }
}
