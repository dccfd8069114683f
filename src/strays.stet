// Finds the frames of a recording whose stamps seem to be damaged.
//
// A reset moves every later frame, but damage moves just its own. So what's set aside is a run: any
// number of frames in a row, none known, of which none agrees with a neighbor at another position,
// or with a frame around the run.
import ./input { Playback }
import ./links

part proofs/strays

// A frame that's left out of its chain's members, because its stamp seems to be damaged.
pub data Stray {
  index: Size,
  may_be_reset: Bool,  // a reset beside it would explain its stamp too
}

// What speaks for a frame's stamp.
type Standing =
  | firm     // it's known or agrees with a neighbor at another position, or its twin does
  | twinned  // it only agrees with frames at its own position, which may share its damage
  | alone

// Among many damaged stamps, some two will agree by chance. So two frames within a run are only
// kept for agreeing with each other if there are at most this many between them.
const short_run = 10

// With a wrong rate or jitter in the setup, no frame is firm, and comparing every two would take
// time that grows with the square of their number. So once this many in a row have agreed with
// none of the later ones, the rest only look past a short run.
const most_misses = 10

// Returns the strays among these frames of a recording, which are in order of position. Runs can
// overlap, so this gives just those of the surest kind that there is. Without them, there may be
// more.
pub fn surest(playback: Playback, members: [Size]) -> List<Stray> {
  claim every stray in result { is_outvoted(playback, members, stray.index) }

  claim if starts_badly(playback, members) or ends_badly(playback, members) {
    not result.is_empty()
  }

  standings = standings_of(playback, members)
  forward = inside(playback, members, standings, :firm, most_misses)
  if not forward.is_empty() { return forward }

  backward = inside(playback, members.reversed(), standings.reversed(), :firm, most_misses)
  if not backward.is_empty() { return backward }

  whole = beside_resets(playback, members, standings, :firm)
  within =
    inside(playback, members, standings, :alone, if whole.is_empty() { most_misses } else { 0 })
  if not within.is_empty() { return within }

  if whole.is_empty() { beside_resets(playback, members, standings, :twinned) } else { whole }
}

table Standing.is_at_least(self, least: Standing) -> Bool {
  :firm    | _                  => true
  :twinned | :twinned or :alone => true
  :alone   | :alone             => true
  _        | _                  => false
}

fn standings_of(playback: Playback, members: [Size]) -> List<Standing> {
  claim are_standings(playback, members, result)
  claim every at in 1..members.size {
    clash_either_way(playback, members[at - 1], members[at])
      or (result[at - 1] is not :alone and result[at] is not :alone)
  }

  claim if starts_badly(playback, members) { result[0] is :alone }
  claim if ends_badly(playback, members) { result[members.size - 1] is :alone }

  var standings = List<Standing>()
  for end in 1..members.size + 1 {
    invariant standings.size < end and (end <= members.size or standings.size == members.size)
    invariant every at in 1..min(standings.size + 1, members.size) {
      clash_either_way(playback, members[at - 1], members[at])
        or (at < standings.size and standings[at - 1] is not :alone and standings[at] is not :alone)
    }

    invariant if starts_badly(playback, members) and end > 1 { standings is [:alone, ..] }
    invariant if ends_badly(playback, members) and end >= members.size {
      if end == members.size { standings.size == end - 1 } else { standings is [.., :alone] }
    }

    if end < members.size and agree(playback, members[end - 1], members[end]) { continue }

    agreeing = members[standings.size..end]
    position = playback.frames[agreeing[0]].position
    is_firm = agreeing.any(index => {
      playback.frames[index].known_time is not none or playback.frames[index].position != position
    })

    standings.grow_to(
      end,
      if is_firm { :firm } else if agreeing.size > 1 { :twinned } else { :alone },
    )
  }

  standings
}

// The two frames may be in either order.
fn agree(playback: Playback, one: Size, other: Size) -> Bool {
  claim result or clash_either_way(playback, one, other)

  (a, b) = (playback.frames[one], playback.frames[other])
  if (a.position else 0) <= (b.position else 0) {
    links.is_steady(playback, a, b)
  } else {
    links.is_steady(playback, b, a)
  }
}

// Returns the runs between frames that agree. The first of the two has at least this standing, or
// has just been found to agree with one that has. The members may be in either order.
fn inside(
  playback: Playback,
  members: [Size],
  standings: [Standing],
  least: Standing,
  allowed_misses: Int,
) -> List<Stray> {
  claim if are_standings(playback, members, standings) {
    every stray in result { is_outvoted(playback, members, stray.index) }
  }

  var found = List<Stray>(), at = 0, is_vouched_for = false, misses = 0
  while at + 1 < members.size {
    if standings[at] is :firm { misses = 0 }

    longest = if misses < allowed_misses { members.size } else { short_run }
    if (is_vouched_for or standings[at].is_at_least(least))
        and standings[at + 1] is not :firm
        and run_after(playback, members[at], members[at + 1..], standings[at + 1..], longest)
          is some(run) {
      found.append(run.map(index => Stray { index, may_be_reset: false }))
      at += run.size + 1
      is_vouched_for = true
    } else {
      at += 1
      misses += 1
      is_vouched_for = false
    }
  }

  found
}

// Returns the frames between this one and the next that agrees with it, if they're a run or there
// are none.
fn run_after(
  playback: Playback,
  before: Size,
  rest: [Size],
  standings: [Standing],
  longest: Int,
) -> [Size]? {
  claim if result is some(run) {
    run.size < rest.size and every at, index in run {
      index == rest[at]
        and at < standings.size
        and standings[at] is not :firm
        and clash_either_way(playback, before, index)
        and clash_either_way(playback, rest[run.size], index)
    }
  }

  for length, after in rest {
    if agree(playback, before, after) {
      for index in rest[..length] {
        if agree(playback, index, after) { return none }
      }

      return rest[..length]
    }

    if standings[length] is :firm or length == longest { break }
  }

  none
}

// Returns the runs that a reset could be taken for. Each has all of the frames in a row that are
// below this standing.
fn beside_resets(
  playback: Playback,
  members: [Size],
  standings: [Standing],
  least: Standing,
) -> List<Stray> {
  claim if are_standings(playback, members, standings) {
    every stray in result { is_outvoted(playback, members, stray.index) }
  }

  claim if least is :twinned
      and (starts_alone(playback, members, standings) or ends_alone(playback, members, standings)) {
    not result.is_empty()
  }

  var found = List<Stray>(), start = 0
  for end in 0..members.size + 1 {
    invariant if are_standings(playback, members, standings) {
      (every stray in found { is_outvoted(playback, members, stray.index) })
        and every at in start..min(end, members.size) { is_unknown(playback, members[at]) }
    }

    invariant if least is :twinned
        and starts_alone(playback, members, standings)
        and found.is_empty() {
      end <= 1 and start == 0
    }

    invariant if least is :twinned
        and ends_alone(playback, members, standings)
        and found.is_empty() {
      end <= members.size and (end < members.size - 1 or start == members.size - 1)
    }

    if end < members.size and not standings[end].is_at_least(least) { continue }
    if start < end {
      found.append(as_strays(playback, members[..start], members[start..end], members[end..]))
    }

    start = end + 1
  }

  found
}

// Beside a reset or at either end of a recording, damage can't be told from another reset. The run
// is set aside, since a false reset would mislead other recordings too. Each frame around it has to
// be known or agree with the next frame out, and at an end, being known isn't enough.
fn as_strays(playback: Playback, before: [Size], run: [Size], after: [Size]) -> List<Stray> {
  if before.last() is some(previous) and run.any(index => agree(playback, previous, index)) {
    return []
  }

  if after.first() is some(next) and run.any(index => agree(playback, index, next)) { return [] }

  match (before, after) {
    ([.., previous], [next, ..]) if is_reset(playback, previous, next) =>
      run.map(index => Stray { index, may_be_reset: true })
    ([], [next, beyond, ..]) if agree(playback, next, beyond) =>
      run.map(index => Stray { index, may_be_reset: is_reset(playback, index, next) })
    ([.., beyond, previous], []) if agree(playback, beyond, previous) =>
      run.map(index => Stray { index, may_be_reset: is_reset(playback, previous, index) })
    else => []
  }
}

fn is_reset(playback: Playback, earlier: Size, later: Size) -> Bool {
  links.between(playback, playback.frames[earlier], playback.frames[later]) is :reset(_)
}
