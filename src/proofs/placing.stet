// What holds partway through placing the frames.
part of placing

spec fn Placed.marks_strays(self, all_chains: [Chain]) -> Bool {
  every index, placement in @placements {
    is_stray(placement.concern) == chains.is_set_aside(all_chains, index)
  }
}

spec fn Placed.is_ready(self, playback: Playback, all_chains: [Chain]) -> Bool {
  playback.is_valid()
    and chains.cover(playback.frames, all_chains)
    and @placements.size == playback.frames.size
    and @marks_strays(all_chains)
}

spec fn Placed.is_complete(self, playback: Playback, all_chains: [Chain], index: Int) -> Bool {
  0 <= index < playback.frames.size
    and index < @placements.size
    and misses_none(
      @placements[index].times,
      playback.frames[index],
      playback,
      @calibration,
      all_chains,
    )
}

spec fn are_complete(
  members: [Narrowed],
  playback: Playback,
  calibration: Calibration,
  all_chains: [Chain],
) -> Bool {
  every member in members {
    member.index < playback.frames.size
      and misses_none(
        member.times,
        playback.frames[member.index],
        playback,
        calibration,
        all_chains,
      )
  }
}

spec fn Placed.has_chains(self, playback: Playback, all_chains: [Chain], done: [Chain]) -> Bool {
  every chain in done {
    every index in chain.members { @is_complete(playback, all_chains, index) }
  }
}

// What both ways of narrowing claim of the members that they return for a group of frames.
spec fn is_narrowing(
  members: [Narrowed],
  playback: Playback,
  calibration: Calibration,
  group: [Size],
) -> Bool {
  chains.are_in_order(playback.frames, group)
    and (every member in members { group.has(member.index) })
    and every timing: Timing {
      if group.size > 0 and timing.fits_all(playback, calibration, group) {
        narrowing.agree_with(playback, members, timing)
      }
    }
}

proof fn group_is_complete(
  members: [Narrowed],
  playback: Playback,
  calibration: Calibration,
  all_chains: [Chain],
  group: [Size],
) {
  claim if is_narrowing(members, playback, calibration, group)
      and every index in group { not chains.is_set_aside(all_chains, index) } {
    are_complete(members, playback, calibration, all_chains)
  }
}

spec fn Placed.trusts(self, index: Int) -> Bool {
  0 <= index < @placements.size and @placements[index].concern is none
}

spec fn Placed.trusts_chains(self, done: [Chain]) -> Bool {
  every chain in done {
    every index in chain.members { @trusts(index) }
  }
}

spec fn is_always_safe(playback: Playback, calibration: Calibration, safe_times: Times) -> Bool {
  every frame in playback.frames {
    every time: Int {
      if calibration.allows(frame, time) { safe_times.has(time) }
    }
  }
}

spec fn Placed.is_smooth(self, playback: Playback, all_chains: [Chain], safe_times: Times) -> Bool {
  @is_ready(playback, all_chains)
    and all_fit(playback, @calibration, all_chains)
    and is_always_safe(playback, @calibration, safe_times)
}

spec fn are_beyond_doubt(members: [Narrowed], safe_times: Times) -> Bool {
  every member in members {
    member.is_trusted and member.part == 0 and not member.times.is_empty() and every time: Int {
      if member.times.has(time) { safe_times.has(time) }
    }
  }
}

proof fn group_is_beyond_doubt(
  members: [Narrowed],
  playback: Playback,
  calibration: Calibration,
  all_chains: [Chain],
  group: [Size],
  safe_times: Times,
) {
  claim if is_narrowing(members, playback, calibration, group)
      and narrowing.are_sound(playback, calibration, members)
      and all_fit(playback, calibration, all_chains)
      and is_always_safe(playback, calibration, safe_times) {
    are_beyond_doubt(members, safe_times)
  }
}
