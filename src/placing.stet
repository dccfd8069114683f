// Gives every frame its times, and says where they can't be trusted.
import ./calibration { Calibration }
import ./chain_narrowing
import ./chains { Chain }
import ./cluster_narrowing
import ./exact/phases
import ./input { Frame, Playback }
import ./narrowing { Narrowed }
import ./settling
import ./sightings { known_sightings }
import ./timings { Timing }
import ./windows { Times }

part proofs/placing

pub table Concern | message: Str {
  no_solution     | "no time reproduces its counters"
  stray           | "its stamp disagrees with its neighbors, which agree with each other"
  stray_or_reset  | "its stamp is damaged, or a counter reset beside it"
  conflict        | "its recording's frames don't all fit together"
  unsettled       | "it may depend on a reset that can't be placed"
}

// True if a frame with this concern was set aside.
pub spec fn is_stray(concern: Concern?) -> Bool { concern is some(:stray | :stray_or_reset) }

pub data Placement { times: Times, concern: Concern? }

// Two neighbors whose times can't be joined by any step that's within bounds.
pub data Break { after: Text, before: Text }

pub data Placed {
  placements: List<Placement>,  // one for each of the playback's frames
  breaks: List<Break> = [],
  calibration: Calibration,
}

pub spec fn Placed.is_sound(self, playback: Playback) -> Bool {
  @placements.size == playback.frames.size and every index, placement in @placements {
    every time: Int {
      if placement.times.has(time) { @calibration.allows(playback.frames[index], time) }
    }
  }
}

// True if the timing suits every frame of the recording with this name that wasn't set aside.
pub spec fn suits(
  timing: Timing,
  playback: Playback,
  calibration: Calibration,
  all_chains: [Chain],
  name: Str,
) -> Bool {
  every index, frame in playback.frames {
    if frame.recording == name and not chains.is_set_aside(all_chains, index) {
      timing.fits(playback, calibration, frame) and every other_index, other in playback.frames {
        if other.recording == name and not chains.is_set_aside(all_chains, other_index) {
          timing.spaces(playback, frame, other)
        }
      }
    }
  }
}

// True if `times` has each time that a timing which suits the frame's recording gives it.
pub spec fn misses_none(
  times: Times,
  frame: Frame,
  playback: Playback,
  calibration: Calibration,
  all_chains: [Chain],
) -> Bool {
  opaque
  every timing: Timing {
    if suits(timing, playback, calibration, all_chains, frame.recording) {
      times.has(timing.of(frame))
    }
  }
}

// True if nothing was set aside, and one timing suits every recording.
pub spec fn all_fit(playback: Playback, calibration: Calibration, all_chains: [Chain]) -> Bool {
  (every chain in all_chains { chain.strays.is_empty() }) and any timing: Timing {
    every frame in playback.frames {
      suits(timing, playback, calibration, all_chains, frame.recording)
    }
  }
}

pub fn place(playback: Playback, all_chains: [Chain]) -> Placed {
  claim result.is_sound(playback) and result.calibration.is_for(playback)
  claim if playback.is_valid() and chains.have_no_jumps(all_chains) {
    result.calibration.is_by_known(playback)
  }

  // A frame loses no time, unless it's marked as a stray.
  claim if playback.is_valid() and chains.cover(playback.frames, all_chains) {
    every index, placement in result.placements {
      is_stray(placement.concern) == chains.is_set_aside(all_chains, index)
        and (is_stray(placement.concern)
          or misses_none(
            placement.times,
            playback.frames[index],
            playback,
            result.calibration,
            all_chains,
          ))
    }
  }

  // Where everything fits, nothing is doubted.
  claim if playback.is_valid()
      and chains.cover(playback.frames, all_chains)
      and chains.have_no_jumps(all_chains)
      and (phases.known_frames_agree(playback, 0) or not playback.drift.is_zero())
      and all_fit(playback, result.calibration, all_chains) {
    result.breaks.is_empty() and every placement in result.placements { placement.concern is none }
  }

  settled = settling.settle(playback, all_chains)
  safe_times = if settled.is_complete {
    Times.of(playback.search)
  } else {
    Calibration(playback, known_sightings(playback)).confirmed(playback.search)
  }

  unplaced = Placement { times: Times.empty(), concern: :no_solution }
  var placed = Placed {
    placements: List.filled(playback.frames.size, unplaced),
    calibration: settled.calibration,
  }

  prove if playback.is_valid()
      and chains.have_no_jumps(all_chains)
      and (phases.known_frames_agree(playback, 0) or not playback.drift.is_zero()) {
    is_always_safe(playback, placed.calibration, safe_times)
  } by {
    prove if placed.calibration is :exact(panel) { panel.dials[0].is_by_known(playback, 0) }
  }

  placed.mark_strays(playback, all_chains)
  placed.add_chains(playback, all_chains, safe_times)
  placed.add_clusters(playback, all_chains, safe_times)
  placed
}

fn Placed.add_chains(edit self, playback: Playback, all_chains: [Chain], safe_times: Times) {
  claim @calibration == old @calibration
    and (@is_sound(playback) or not (old self).is_sound(playback))
  claim if (old self).is_ready(playback, all_chains) {
    @is_ready(playback, all_chains) and @has_chains(playback, all_chains, all_chains)
  }

  claim if (old self).is_smooth(playback, all_chains, safe_times) {
    @breaks == old @breaks and @trusts_chains(all_chains)
  }

  for at, chain in all_chains {
    invariant if (old self).is_ready(playback, all_chains) {
      @is_ready(playback, all_chains) and @has_chains(playback, all_chains, all_chains[..at])
    }

    invariant if (old self).is_smooth(playback, all_chains, safe_times) {
      @breaks == old @breaks and @trusts_chains(all_chains[..at])
    }

    members = chain_narrowing.narrow(playback, @calibration, chain.members)
    proof group_is_complete(members, playback, @calibration, all_chains, chain.members)
    proof group_is_beyond_doubt(
      members, playback, @calibration, all_chains, chain.members, safe_times,
    )
    prove every place, index in chain.members { members[place].index == index }
    @add_recording(playback, members, safe_times)
  }
}

fn Placed.add_clusters(edit self, playback: Playback, all_chains: [Chain], safe_times: Times) {
  claim @calibration == old @calibration
    and (@is_sound(playback) or not (old self).is_sound(playback))
  claim if (old self).is_ready(playback, all_chains) {
    @is_ready(playback, all_chains) and every index, frame in playback.frames {
      if frame.position is none or (old self).is_complete(playback, all_chains, index) {
        @is_complete(playback, all_chains, index)
      }
    }
  }

  claim if (old self).is_smooth(playback, all_chains, safe_times) {
    @breaks == old @breaks and every index, frame in playback.frames {
      if frame.position is none or (old self).trusts(index) { @trusts(index) }
    }
  }

  recordings = chains.recordings(playback.frames)
  for at, recording in recordings {
    invariant @calibration == old @calibration
      and (@is_sound(playback) or not (old self).is_sound(playback))
    invariant if (old self).is_ready(playback, all_chains) {
      @is_ready(playback, all_chains) and every index, frame in playback.frames {
        if (frame.position is none and any done in recordings[..at] { done.has(index) })
            or (old self).is_complete(playback, all_chains, index) {
          @is_complete(playback, all_chains, index)
        }
      }
    }

    invariant if (old self).is_smooth(playback, all_chains, safe_times) {
      @breaks == old @breaks and every index, frame in playback.frames {
        if (frame.position is none and any done in recordings[..at] { done.has(index) })
            or (old self).trusts(index) {
          @trusts(index)
        }
      }
    }

    prove if playback.is_valid() {
      every index in recording {
        (playback.frames[index].position is none)
          == (playback.frames[recording[0]].position is none)
      }
    }

    if playback.frames[recording[0]].position is none {
      members = cluster_narrowing.narrow(playback, @calibration, recording)
      prove if (old self).is_ready(playback, all_chains) {
        every index in recording { not chains.is_set_aside(all_chains, index) }
      }

      proof group_is_complete(members, playback, @calibration, all_chains, recording)
      proof group_is_beyond_doubt(
        members, playback, @calibration, all_chains, recording, safe_times,
      )
      @add_recording(playback, members, safe_times)
    }
  }
}

fn Placed.mark_strays(edit self, playback: Playback, all_chains: [Chain]) {
  claim @calibration == old @calibration
    and @breaks == old @breaks
    and @placements.size == old @placements.size
  claim if (old self).is_sound(playback) { @is_sound(playback) }
  claim if every placement in old @placements { not is_stray(placement.concern) } {
    @marks_strays(all_chains)
  }

  for at, chain in all_chains {
    for done, stray in chain.strays {
      invariant every index, placement in @placements {
        is_stray(placement.concern)
          == (is_stray((old @placements)[index].concern)
            or chains.is_set_aside(all_chains[..at], index)
            or any earlier in chain.strays[..done] { earlier.index == index })
      }

      @placements[stray.index].concern = if stray.may_be_reset { :stray_or_reset } else { :stray }
    }
  }
}

// A frame that may be outside `safe_times` is doubted.
fn Placed.add_recording(edit self, playback: Playback, members: [Narrowed], safe_times: Times) {
  claim @calibration == old @calibration
  claim if (old self).is_sound(playback) and narrowing.are_sound(playback, @calibration, members) {
    @is_sound(playback)
  }

  claim @placements.size == old @placements.size
  claim every all_chains: List<Chain> {
    if (old self).marks_strays(all_chains)
        and every member in members { not chains.is_set_aside(all_chains, member.index) } {
      @marks_strays(all_chains)
    }
  }

  claim every all_chains: List<Chain> {
    if @placements.size == playback.frames.size
        and are_complete(members, playback, @calibration, all_chains) {
      (every member in members { @is_complete(playback, all_chains, member.index) })
        and every index in 0..playback.frames.size {
          if (old self).is_complete(playback, all_chains, index) {
            @is_complete(playback, all_chains, index)
          }
        }
    }
  }

  claim if are_beyond_doubt(members, safe_times) {
    @breaks == old @breaks
      and (every member in members { @trusts(member.index) })
      and every index in 0..@placements.size {
        if (old self).trusts(index) { @trusts(index) }
      }
  }

  var previous: (Size, Str)? = none
  for at, member in members {
    invariant if are_beyond_doubt(members, safe_times) {
      @breaks == old @breaks
        and (previous is not some((last_part, _)) or last_part == 0)
        and (every done in members[..at] { @trusts(done.index) })
        and every index in 0..@placements.size {
          if (old self).trusts(index) { @trusts(index) }
        }
    }

    if member.times.is_empty() { continue }

    frame = playback.frames[member.index]
    if previous is some((part, after)) and part != member.part {
      @breaks.push(Break { after, before: frame.id })
    }

    concern: Concern? = if frame.known_time is not none {
      none
    } else if not member.is_trusted {
      :conflict
    } else if not member.times.without(safe_times).is_empty() {
      :unsettled
    } else {
      none
    }

    @placements[member.index] = Placement { times: member.times, concern }
    previous = (member.part, frame.id[..])
  }
}
