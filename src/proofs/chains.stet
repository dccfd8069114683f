// Why cutting the sorted frames wherever the recording changes puts each frame in one recording,
// and why a loose end is the first or last of one.
part of chains

spec fn are_sorted(frames: [Frame], indexes: [Size]) -> Bool {
  (every index in indexes { index < frames.size }) and every later in 0..indexes.size {
    every earlier in 0..later {
      indexes[earlier] != indexes[later]
        and (frames[indexes[earlier]].recording != frames[indexes[later]].recording
          or (frames[indexes[earlier]].position else 0) <= (frames[indexes[later]].position else 0))
    }
  }
}

spec fn share_out(frames: [Frame], indexes: [Size], groups: [List<Size>]) -> Bool {
  (every group in groups { group.size > 0 and are_in_order(frames, group) })
    and (every group in groups {
      every index in group { indexes.has(index) }
    })
    and (every index in indexes {
      any group in groups { group.has(index) }
    })
    and are_apart(groups)
}

proof fn pieces_share_out(frames: [Frame], indexes: [Size], groups: [List<Size>]) {
  require are_sorted(frames, indexes), groups.flat_map(group => group) == indexes
  require every group in groups {
    group.size > 0 and every index in group {
      index < frames.size and frames[index].recording == frames[group[0]].recording
    }
  }

  decreases groups.size
  claim share_out(frames, indexes, groups)

  if groups.size > 0 {
    end = groups[0].size
    prove groups == [groups[0]] + groups[1..]
    pieces_share_out(frames, indexes[end..], groups[1..])
    one_more_group(frames, indexes, end, groups)
  }
}

proof fn one_more_group(frames: [Frame], indexes: [Size], end: Int, groups: [List<Size>]) {
  require are_sorted(frames, indexes), 0 < end <= indexes.size, groups.size > 0
  require groups[0] == indexes[..end], share_out(frames, indexes[end..], groups[1..])
  require every at in 0..end {
    frames[indexes[at]].recording == frames[indexes[0]].recording
  }

  claim share_out(frames, indexes, groups)
}

// True if each frame of the recording is either a member or a stray, and no other frame is.
spec fn Chain.splits(self, frames: [Frame], recording: [Size]) -> Bool {
  are_in_order(frames, @members)
    and (every index in @members { recording.has(index) })
    and (every stray in @strays { recording.has(stray.index) })
    and every index in recording {
      @members.has(index) != any stray in @strays { stray.index == index }
    }
}

proof fn splits_cover(frames: [Frame], groups: [List<Size>], all_chains: [Chain]) {
  require are_apart(groups), all_chains.size == groups.size
  require every at, group in groups { all_chains[at].splits(frames, group) }
  require every group in groups {
    every index in group { index < frames.size and frames[index].position is not none }
  }

  require every index, frame in frames {
    frame.position is none or any group in groups { group.has(index) }
  }

  claim cover(frames, all_chains)
}

spec fn may_be_steady(playback: Playback, recording: [Size]) -> Bool {
  (every index in recording { index < playback.frames.size }) and every later in 0..recording.size {
    every earlier in 0..later {
      links.may_be_steady(
        playback,
        playback.frames[recording[earlier]],
        playback.frames[recording[later]],
      )
    }
  }
}

spec fn are_linked(frames: [Frame], recording: [Size]) -> Bool {
  are_in_order(frames, recording)
    and every index in recording { frames[index].position is not none }
}

// True if the group has every frame of its frames' recording.
spec fn is_whole(frames: [Frame], group: [Size]) -> Bool {
  every member in group {
    member < frames.size and every index, frame in frames {
      if frame.recording == frames[member].recording { group.has(index) }
    }
  }
}

spec fn have_distinct_names(frames: [Frame], groups: [List<Size>]) -> Bool {
  (every group in groups { group.size > 0 and group[0] < frames.size })
    and every later in 0..groups.size {
      every earlier in 0..later {
        frames[groups[earlier][0]].recording != frames[groups[later][0]].recording
      }
    }
}

// In sorted frames, a recording that has ended never comes back.
proof fn names_differ(frames: [Frame], indexes: [Size], groups: [List<Size>]) {
  require every index in indexes { index < frames.size }
  require every later in 0..indexes.size {
    every earlier in 0..later {
      frames[indexes[earlier]].recording <= frames[indexes[later]].recording
    }
  }

  require groups.flat_map(group => group) == indexes
  require every group in groups { group.size > 0 and group[0] < frames.size }
  require every at in 1..groups.size {
    frames[groups[at - 1][0]].recording != frames[groups[at][0]].recording
  }

  decreases groups.size
  claim have_distinct_names(frames, groups)
  claim every group in groups { indexes.has(group[0]) }
  claim groups.is_empty() or groups[0][0] == indexes[0]

  if groups.size > 0 {
    prove groups == [groups[0]] + groups[1..]
    names_differ(frames, indexes[groups[0].size..], groups[1..])
  }
}

spec fn none_disagree(playback: Playback, indexes: [Size]) -> Bool {
  every one in indexes {
    every other in indexes { not strays.disagree(playback, one, other) }
  }
}

// True if the first frame isn't known, and the two or more after it agree.
spec fn starts_loose(playback: Playback, recording: [Size]) -> Bool {
  recording.size >= 3
    and recording[0] < playback.frames.size
    and playback.frames[recording[0]].known_time is none
    and none_disagree(playback, recording[1..])
}

// The same, of the last frame and those before it.
spec fn ends_loose(playback: Playback, recording: [Size]) -> Bool {
  recording.size >= 3
    and recording[recording.size - 1] < playback.frames.size
    and playback.frames[recording[recording.size - 1]].known_time is none
    and none_disagree(playback, recording[..recording.size - 1])
}

proof fn loose_ends_are_at_ends(playback: Playback, recording: [Size]) {
  require input.have_distinct_ids(playback.frames)
  require are_linked(playback.frames, recording), is_whole(playback.frames, recording)
  claim every index in recording {
    if is_loose_end(playback, playback.frames[index]) {
      starts_loose(playback, recording) or ends_loose(playback, recording)
    }
  }
}

proof fn only_a_loose_end_is_outvoted(playback: Playback, recording: [Size], members: [Size]) {
  claim every index: Int {
    if members == recording and strays.is_outvoted(playback, members, index) {
      (not starts_loose(playback, recording) or index == recording[0])
        and (not ends_loose(playback, recording) or index == recording[recording.size - 1])
    }
  }
}
