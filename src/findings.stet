// What has been settled so far about the resets between neighbors.
import ./chains { JumpId }
import ./input { Playback }
import ./sightings { Sighting, add_sighting, may_lead_to }
import ./spots { Spot }

// What a jump's spot rests on.
pub type Support =
  | anchor      // a sighting in its own recording, with no open jump on the way there
  | both_sides  // both of its frames fit the phases that we have
  | guess       // one frame does, and no other spot has turned up yet

pub data SettledJump { id: JumpId, spot: Spot, support: Support }

pub data Findings {
  sightings: List<Sighting>,  // the known frames, and those beside each settled jump
  jumps: List<SettledJump> = [],
}

pub fn Findings.add(edit self, take jump: SettledJump) {
  add_sighting(edit @sightings, jump.spot.earlier)
  add_sighting(edit @sightings, jump.spot.later)
  @jumps.push(jump)
}

// True if one of this chain's jumps has been settled at the spot.
pub fn Findings.have_reset_in(self, chain: Size, spot: Spot) -> Bool {
  @jumps.any(jump => jump.id.chain == chain and spot.is_same_reset(jump.spot))
}

// True if a jump of some other chain has.
pub fn Findings.have_reset_outside(self, chain: Size, spot: Spot) -> Bool {
  @jumps.any(jump => jump.id.chain != chain and spot.is_same_reset(jump.spot))
}

// True if the sightings on either side of this one leave it possible, with any number of resets.
pub fn Findings.have_room_for(self, playback: Playback, seen: Sighting) -> Bool {
  at = @sightings.partition_point(other => other.time.first <= seen.time.first)
  (@sightings[..at].last_items(1) + @sightings[at..].first_items(1)).all(other => {
    may_lead_to(playback, other, seen) or may_lead_to(playback, seen, other)
  })
}
