// Links the frames of each recording that has positions into a chain. That sets damaged stamps
// aside, and finds the jumps between the frames that are left, without solving any of them.
import ./input { Frame, Playback }
import ./links { Explanation }
import ./strays { Stray }

part proofs/chains

// A recording's frames in order of position. Frames are given by their indexes in the playback.
pub data Chain { members: List<Size> = [], jumps: List<Jump> = [], strays: List<Stray> = [] }

// A place where a counter must have reset, just before the member at `at`.
pub data Jump { at: Size, explanations: List<Explanation> }

// A jump among those of all the chains, by its chain's index and its own.
pub data JumpId { chain: Size, jump: Size }

// True if these are frames of one recording, in order of position.
pub spec fn are_in_order(frames: [Frame], indexes: [Size]) -> Bool {
  (every index in indexes { index < frames.size }) and every later in 0..indexes.size {
    every earlier in 0..later {
      frames[indexes[earlier]].recording == frames[indexes[later]].recording
        and (frames[indexes[earlier]].position else 0) <= (frames[indexes[later]].position else 0)
        and indexes[earlier] != indexes[later]
    }
  }
}

// True if no index is in two of the groups.
pub spec fn are_apart(groups: [List<Size>]) -> Bool {
  every later in 0..groups.size {
    every earlier in 0..later {
      every index in groups[earlier] { not groups[later].has(index) }
    }
  }
}

// Returns the indexes of each recording's frames, in order of position.
pub fn recordings(frames: [Frame]) -> List<List<Size>> {
  claim every recording in result { recording.size > 0 and are_in_order(frames, recording) }
  claim every index in 0..frames.size {
    any recording in result { recording.has(index) }
  }

  claim are_apart(result)
  claim have_distinct_names(frames, result)

  var indexes = List.filled_by(frames.size, index => Size(index))
  indexes.sort_by(
    index => (frames[index].recording[..], frames[index].position else 0, frames[index].id[..])
  )
  chunks = indexes.chunks_by(index => frames[index].recording[..])

  proof pieces_share_out(frames, indexes, chunks)
  proof names_differ(frames, indexes, chunks)
  copies = chunks.map(chunk => copy chunk)
  prove identical(copies, chunks)
  copies
}

pub spec fn have_no_jumps(all_chains: [Chain]) -> Bool {
  every chain in all_chains { chain.jumps.is_empty() }
}

pub spec fn is_set_aside(all_chains: [Chain], index: Int) -> Bool {
  any chain in all_chains {
    any stray in chain.strays { stray.index == index }
  }
}

// True if each frame that has a position is either in a chain or set aside, and no other frame is.
pub spec fn cover(frames: [Frame], all_chains: [Chain]) -> Bool {
  (every chain in all_chains { chain.is_in_order(frames) })
    and (every chain in all_chains {
      every index in chain.members { not is_set_aside(all_chains, index) }
    })
    and every index, frame in frames {
      frame.position is none
        or is_set_aside(all_chains, index)
        or any chain in all_chains { chain.members.has(index) }
    }
}

pub spec fn Chain.is_in_order(self, frames: [Frame]) -> Bool {
  are_in_order(frames, @members)
    and (every index in @members { frames[index].position is not none })
    and every stray in @strays {
      stray.index < frames.size and frames[stray.index].position is not none
    }
}

// True if every jump is between two frames that can't have run steadily.
pub spec fn Chain.jumps_are_forced(self, playback: Playback) -> Bool {
  every jump in @jumps {
    0 < jump.at < @members.size
      and @members[jump.at - 1] < playback.frames.size
      and @members[jump.at] < playback.frames.size
      and not links.may_be_steady(
        playback,
        playback.frames[@members[jump.at - 1]],
        playback.frames[@members[jump.at]],
      )
  }
}

// True if these are two different frames of one recording.
pub spec fn are_mates(a: Frame, b: Frame) -> Bool { a.recording == b.recording and a.id != b.id }

pub spec fn is_first_or_last(frames: [Frame], end: Frame) -> Bool {
  is_first = every other in frames {
    if are_mates(end, other) { (end.position else 0) < (other.position else 0) }
  }

  is_first or every other in frames {
    if are_mates(end, other) { (other.position else 0) < (end.position else 0) }
  }
}

// True if the frame's recording has at least two others, and none of those disagree.
pub spec fn rest_agree(playback: Playback, frame: Frame) -> Bool {
  has_two = any a in playback.frames {
    any b in playback.frames { are_mates(frame, a) and are_mates(frame, b) and a.id != b.id }
  }

  has_two and every a in playback.frames {
    every b in playback.frames {
      if are_mates(frame, a) and are_mates(frame, b) { not links.disagree(playback, a, b) }
    }
  }
}

// True if the frame isn't known, and is at an end of a recording that's otherwise sound.
pub spec fn is_loose_end(playback: Playback, frame: Frame) -> Bool {
  frame.known_time is none
    and is_first_or_last(playback.frames, frame)
    and rest_agree(playback, frame)
}

// True if the chain has no jump, or no loose end among its members.
pub spec fn Chain.blames_no_loose_end(self, playback: Playback) -> Bool {
  @jumps.is_empty() or every index in @members {
    index < playback.frames.size and not is_loose_end(playback, playback.frames[index])
  }
}

// True if the frame isn't known, and disagrees with another frame of its recording.
pub spec fn is_suspect(playback: Playback, frame: Frame) -> Bool {
  frame.known_time is none and any other in playback.frames {
    links.disagree(playback, frame, other) or links.disagree(playback, other, frame)
  }
}

pub spec fn Chain.strays_are_suspect(self, playback: Playback) -> Bool {
  every stray in @strays {
    stray.index < playback.frames.size and is_suspect(playback, playback.frames[stray.index])
  }
}

// Returns a chain for each recording that has positions.
pub fn link_all(playback: Playback) -> List<Chain> {
  claim if playback.is_valid() { cover(playback.frames, result) }
  claim every chain in result { chain.jumps_are_forced(playback) }
  claim if playback.is_valid() {
    every chain in result {
      chain.strays_are_suspect(playback) and chain.blames_no_loose_end(playback)
    }
  }

  claim if playback.is_valid() and links.all_agree(playback) {
    every chain in result { chain.jumps.is_empty() and chain.strays.is_empty() }
  }

  all_groups = recordings(playback.frames)
  prove every group in all_groups { is_whole(playback.frames, group) }

  groups = all_groups.filter(recording => playback.frames[recording[0]].position is not none)
  prove are_apart(groups)
  prove every group in groups { group.size > 0 and are_in_order(playback.frames, group) }

  all_chains = groups.map(recording => Chain(playback, recording))
  prove if playback.is_valid() { cover(playback.frames, all_chains) } by {
    splits_cover(playback.frames, groups, all_chains)
  }

  prove every at, chain in all_chains {
    if playback.is_valid() { chain.blames_no_loose_end(playback) }
  } by {
    if playback.is_valid() { loose_ends_are_at_ends(playback, groups[at]) }
  }

  all_chains
}

fn Chain.new(playback: Playback, recording: [Size]) -> Chain {
  claim if are_in_order(playback.frames, recording) { result.splits(playback.frames, recording) }
  claim result.jumps_are_forced(playback)
  claim if are_linked(playback.frames, recording) { result.strays_are_suspect(playback) }
  claim if may_be_steady(playback, recording) {
    result.jumps.is_empty() and result.strays.is_empty()
  }

  claim if are_in_order(playback.frames, recording)
      and (starts_loose(playback, recording) or ends_loose(playback, recording)) {
    result.jumps.is_empty()
  }

  var chain = Chain { members: recording }
  if every at in 1..recording.size { strays.agree(playback, recording[at - 1], recording[at]) } {
    return chain
  }

  // Going on until there are none leaves the chain that the other frames would make by themselves.
  loop {
    invariant chain.jumps.is_empty()
    invariant if are_in_order(playback.frames, recording) {
      chain.splits(playback.frames, recording)
    }

    invariant if are_linked(playback.frames, recording) { chain.strays_are_suspect(playback) }
    invariant if starts_loose(playback, recording) {
      chain.members == recording or not chain.members.has(recording[0])
    }

    invariant if ends_loose(playback, recording) {
      chain.members == recording or not chain.members.has(recording[recording.size - 1])
    }

    found = strays.surest(playback, chain.members)
    if found.is_empty() { break }

    proof only_a_loose_end_is_outvoted(playback, recording, chain.members)
    indexes = Set.of(found.map(stray => stray.index))
    chain.members.retain(index => not indexes.has(index))
    chain.strays.append(found)
  }

  spec is_loose = are_in_order(playback.frames, recording)
    and (starts_loose(playback, recording) or ends_loose(playback, recording))
  for at in 1..chain.members.size {
    invariant if is_loose { chain.jumps.is_empty() }

    (earlier, later) = (playback.frames[chain.members[at - 1]], playback.frames[chain.members[at]])
    if links.between(playback, earlier, later) is :reset(explanations) {
      chain.jumps.push(Jump { at, explanations })
    }
  }

  chain
}
