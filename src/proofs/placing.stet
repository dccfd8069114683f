// What holds partway through placing the frames.
part of placing

spec fn Placed.marks_strays(self, all_chains: [Chain]) -> Bool {
  every index, placement in @placements {
    (placement.concern is some(:stray)) == chains.is_set_aside(all_chains, index)
  }
}

spec fn Placed.is_ready(self, playback: Playback, all_chains: [Chain]) -> Bool {
  playback.is_valid()
    and chains.cover(playback.frames, all_chains)
    and @placements.size == playback.frames.size
    and @marks_strays(all_chains)
}

spec fn Placed.is_complete(self, playback: Playback, all_chains: [Chain], index: Int) -> Bool {
  0 <= index < playback.frames.size
    and index < @placements.size
    and misses_none(@placements[index].times, playback.frames[index], playback, @dials, all_chains)
}

spec fn are_complete(
  members: [Narrowed],
  playback: Playback,
  dials: Calibration,
  all_chains: [Chain],
) -> Bool {
  every member in members {
    member.index < playback.frames.size
      and misses_none(member.times, playback.frames[member.index], playback, dials, all_chains)
  }
}

spec fn Placed.has_chains(self, playback: Playback, all_chains: [Chain], done: [Chain]) -> Bool {
  every chain in done {
    every index in chain.members { @is_complete(playback, all_chains, index) }
  }
}

proof fn group_is_complete(
  members: [Narrowed],
  playback: Playback,
  dials: Calibration,
  all_chains: [Chain],
  group: [Size],
) {
  claim if chains.are_in_order(playback.frames, group)
      and (every index in group { not chains.is_set_aside(all_chains, index) })
      and (every member in members { group.has(member.index) })
      and every timing: Timing {
        if group.size > 0 and timing.fits_all(playback, dials, group) {
          chains.agree_with(playback, members, timing)
        }
      } {
    are_complete(members, playback, dials, all_chains)
  } by {
    prove every index in group {
      playback.frames[index].recording == playback.frames[group[0]].recording
    }

    prove every timing: Timing {
      if group.size > 0
          and suits(timing, playback, dials, all_chains, playback.frames[group[0]].recording) {
        timing.fits_all(playback, dials, group)
      }
    }
  }
}
