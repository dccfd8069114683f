// Gives every frame its times, and says where they can't be trusted.
import ./calibration { Calibration }
import ./chains { Chain, Narrowed }
import ./input { Playback }
import ./times { Times }

pub table Concern | message: Str {
  no_solution     | "no time reproduces its counters"
  stray           | "its stamp disagrees with its neighbors, which agree with each other"
  conflict        | "its recording's frames don't all fit together"
}

pub data Placement { times: Times, concern: Concern? }

// Two neighbors whose times can't be joined by any step that's within bounds.
pub data Break { after: Text, before: Text }

pub data Placed {
  placements: List<Placement>,  // one for each of the playback's frames
  breaks: List<Break> = [],
}

pub fn place(playback: Playback, all_chains: [Chain]) -> Placed {
  dials = Calibration(playback, calibration.known_sightings(playback))
  unplaced = Placement { times: Times.empty(), concern: :no_solution }
  var placed = Placed { placements: List.filled(playback.frames.size, unplaced) }
  for chain in all_chains {
    for index in chain.strays { placed.placements[index].concern = :stray }
    placed.add_chain(playback, chains.narrow(playback, dials, chain.members))
  }

  placed
}

// If a chain is cut, or has a frame with no solution, then something that was assumed of it is
// wrong. Its other frames may fit by chance, so only a part that has a known frame is trusted.
fn Placed.add_chain(edit self, playback: Playback, chain: [Narrowed]) {
  is_whole = chain.all(member => member.part == 0 and not member.times.is_empty())
  timed = chain.filter(member => not member.times.is_empty())
  var previous: Size? = none
  for part in timed.chunks_by(member => member.part) {
    if previous is some(index) {
      @breaks.push(Break {
        after: playback.frames[index].id,
        before: playback.frames[part[0].index].id,
      })
    }

    is_trusted =
      is_whole or part.any(member => playback.frames[member.index].known_time is not none)
    for member in part {
      concern: Concern? = if is_trusted { none } else { :conflict }
      @placements[member.index] = Placement { times: member.times, concern }
      previous = member.index
    }
  }
}
