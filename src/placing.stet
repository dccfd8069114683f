// Gives every frame its times, and says where they can't be trusted.
import ./calibration { Calibration }
import ./chains { Chain, Narrowed }
import ./clusters
import ./input { Playback }
import ./settling
import ./times { Times }

pub table Concern | message: Str {
  no_solution     | "no time reproduces its counters"
  stray           | "its stamp disagrees with its neighbors, which agree with each other"
  conflict        | "its recording's frames don't all fit together"
  unsettled       | "it may depend on a reset that can't be placed"
}

pub data Placement { times: Times, concern: Concern? }

// Two neighbors whose times can't be joined by any step that's within bounds.
pub data Break { after: Text, before: Text }

pub data Placed {
  placements: List<Placement>,  // one for each of the playback's frames
  breaks: List<Break> = [],
  dials: Calibration,
}

pub spec fn Placed.is_sound(self, playback: Playback) -> Bool {
  @placements.size == playback.frames.size and every index, placement in @placements {
    every time: Int {
      if placement.times.has(time) { @dials.allows(playback.frames[index], time) }
    }
  }
}

pub fn place(playback: Playback, all_chains: [Chain]) -> Placed {
  claim result.is_sound(playback) and result.dials.is_for(playback)

  settled = settling.settle(playback, all_chains)
  safe_times = if settled.is_complete {
    Times.of(playback.search)
  } else {
    Calibration(playback, calibration.known_sightings(playback)).confirmed(playback.search)
  }

  unplaced = Placement { times: Times.empty(), concern: :no_solution }
  var placed = Placed {
    placements: List.filled(playback.frames.size, unplaced),
    dials: settled.dials,
  }

  for chain in all_chains {
    for index in chain.strays { placed.placements[index].concern = :stray }
    placed.add_recording(playback, chains.narrow(playback, placed.dials, chain.members), safe_times)
  }

  for recording in chains.recordings(playback.frames) {
    if playback.frames[recording[0]].position is none {
      placed.add_recording(playback, clusters.narrow(playback, placed.dials, recording), safe_times)
    }
  }

  placed
}

// A frame that may be outside `safe_times` is doubted.
fn Placed.add_recording(edit self, playback: Playback, members: [Narrowed], safe_times: Times) {
  claim @dials == old @dials
  claim if (old self).is_sound(playback) and chains.are_sound(playback, @dials, members) {
    @is_sound(playback)
  }

  var previous: (Size, Str)? = none
  for member in members {
    if member.times.is_empty() { continue }

    frame = playback.frames[member.index]
    if previous is some((part, after)) and part != member.part {
      @breaks.push(Break { after, before: frame.id })
    }

    concern: Concern? = if frame.known_time is not none {
      none
    } else if not member.is_trusted {
      :conflict
    } else if not member.times.without(safe_times).is_empty() {
      :unsettled
    } else {
      none
    }

    @placements[member.index] = Placement { times: member.times, concern }
    previous = (member.part, frame.id[..])
  }
}
