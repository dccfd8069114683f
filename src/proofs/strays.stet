// The terms for what's proved of strays: each is outvoted, and no lone end frame is missed.
part of strays

// True if no allowed step takes the one frame's readings to the other's.
pub spec fn disagree(playback: Playback, earlier: Int, later: Int) -> Bool {
  0 <= earlier < playback.frames.size
    and 0 <= later < playback.frames.size
    and (playback.frames[earlier].position else 0) <= (playback.frames[later].position else 0)
    and not links.may_be_steady(playback, playback.frames[earlier], playback.frames[later])
}

pub spec fn disagree_either_way(playback: Playback, one: Int, other: Int) -> Bool {
  disagree(playback, one, other) or disagree(playback, other, one)
}

pub spec fn is_unknown(playback: Playback, index: Int) -> Bool {
  0 <= index < playback.frames.size and playback.frames[index].known_time is none
}

// True if the frame is a member that isn't known, and neither end member is all that it disagrees
// with.
pub spec fn is_outvoted(playback: Playback, members: [Size], index: Int) -> Bool {
  (any member in members { member == index })
    and is_unknown(playback, index)
    and (any at in 1..members.size { disagree_either_way(playback, members[at], index) })
    and any at in 0..members.size - 1 { disagree_either_way(playback, members[at], index) }
}

spec fn are_outvoted(playback: Playback, members: [Size], found: [Stray]) -> Bool {
  every stray in found { is_outvoted(playback, members, stray.index) }
}

// True if the first member isn't known, and is found to disagree with the next two, which agree.
pub spec fn starts_badly(playback: Playback, members: [Size]) -> Bool {
  members is [first, next, beyond, ..]
    and is_unknown(playback, first)
    and agree(playback, first, next) returns _
    and not agree(playback, first, next)
    and not disagree_either_way(playback, next, beyond)
}

pub spec fn ends_badly(playback: Playback, members: [Size]) -> Bool {
  members is [.., beyond, previous, last]
    and is_unknown(playback, last)
    and agree(playback, previous, last) returns _
    and not agree(playback, previous, last)
    and not disagree_either_way(playback, beyond, previous)
}

// True if there's a standing for each member, and the known ones are firm.
spec fn are_standings(playback: Playback, members: [Size], standings: [Standing]) -> Bool {
  standings.size == members.size
    and every at, standing in standings { standing is :firm or is_unknown(playback, members[at]) }
}

spec fn Lineup.is_sound(self, playback: Playback) -> Bool {
  are_standings(playback, @members, @standings)
}

spec fn Lineup.starts_alone(self, playback: Playback) -> Bool {
  starts_badly(playback, @members) and @standings is [:alone, :firm | :twinned, ..]
}

spec fn Lineup.ends_alone(self, playback: Playback) -> Bool {
  ends_badly(playback, @members)
    and @standings.size == @members.size
    and @standings is [.., :firm | :twinned, :alone]
}
