// Why cutting the sorted frames wherever the recording changes puts each frame in one recording.
part of chains

spec fn are_sorted(frames: [Frame], indexes: [Size]) -> Bool {
  (every index in indexes { index < frames.size }) and every later in 0..indexes.size {
    every earlier in 0..later {
      indexes[earlier] != indexes[later]
        and (frames[indexes[earlier]].recording != frames[indexes[later]].recording
          or (frames[indexes[earlier]].position else 0) <= (frames[indexes[later]].position else 0))
    }
  }
}

spec fn share_out(frames: [Frame], indexes: [Size], groups: [List<Size>]) -> Bool {
  (every group in groups { group.size > 0 and are_in_order(frames, group) })
    and (every group in groups {
      every index in group { indexes.has(index) }
    })
    and (every index in indexes {
      any group in groups { group.has(index) }
    })
    and are_apart(groups)
}

proof fn pieces_share_out(frames: [Frame], indexes: [Size], groups: [List<Size>]) {
  require are_sorted(frames, indexes), groups.flat_map(group => group) == indexes
  require every group in groups {
    group.size > 0 and every index in group {
      index < frames.size and frames[index].recording == frames[group[0]].recording
    }
  }

  decreases groups.size
  claim share_out(frames, indexes, groups)

  if groups.size > 0 {
    end = groups[0].size
    prove groups == [groups[0]] + groups[1..]
    pieces_share_out(frames, indexes[end..], groups[1..])
    one_more_group(frames, indexes, end, groups)
  }
}

proof fn one_more_group(frames: [Frame], indexes: [Size], end: Int, groups: [List<Size>]) {
  require are_sorted(frames, indexes), 0 < end <= indexes.size, groups.size > 0
  require groups[0] == indexes[..end], share_out(frames, indexes[end..], groups[1..])
  require every at in 0..end {
    frames[indexes[at]].recording == frames[indexes[0]].recording
  }

  claim share_out(frames, indexes, groups)
}

// True if each frame of the recording is either a member or a stray, and no other frame is.
spec fn Chain.splits(self, frames: [Frame], recording: [Size]) -> Bool {
  are_in_order(frames, @members)
    and (every index in @members { recording.has(index) })
    and (every index in @strays { recording.has(index) })
    and every index in recording { @members.has(index) != @strays.has(index) }
}

proof fn splits_cover(frames: [Frame], groups: [List<Size>], all_chains: [Chain]) {
  require are_apart(groups), all_chains.size == groups.size
  require every at, group in groups { all_chains[at].splits(frames, group) }
  require every group in groups {
    every index in group { index < frames.size and frames[index].position is not none }
  }

  require every index, frame in frames {
    frame.position is none or any group in groups { group.has(index) }
  }

  claim cover(frames, all_chains)
}

spec fn may_be_steady(playback: Playback, recording: [Size]) -> Bool {
  (every index in recording { index < playback.frames.size }) and every later in 0..recording.size {
    every earlier in 0..later {
      links.may_be_steady(
        playback,
        playback.frames[recording[earlier]],
        playback.frames[recording[later]],
      )
    }
  }
}

spec fn are_linked(frames: [Frame], recording: [Size]) -> Bool {
  are_in_order(frames, recording)
    and every index in recording { frames[index].position is not none }
}
