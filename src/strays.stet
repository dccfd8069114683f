// Finds the frames of a recording whose stamps seem to be damaged.
//
// A reset moves every later frame, but damage moves just its own. So what's set aside is a run: any
// number of frames in a row, none known, of which none agrees with a neighbor at another position,
// or with a frame around the run.
import ./input { Playback }
import ./links

part proofs/strays

// A frame that's left out of its chain's members, because its stamp seems to be damaged.
pub data Stray {
  index: Size,
  may_be_reset: Bool,  // a reset beside it would explain its stamp too
}

// What speaks for a frame's stamp.
type Standing =
  | firm     // it's known or agrees with a neighbor at another position, or its twin does
  | twinned  // it only agrees with frames at its own position, which may share its damage
  | alone

table Standing.is_at_least(self, least: Standing) -> Bool {
  :firm    | _                  => true
  :twinned | :twinned or :alone => true
  :alone   | :alone             => true
  _        | _                  => false
}

// A recording's members in order of position, or its reverse, with the standing of each.
data Lineup { members: List<Size>, standings: List<Standing> }

// The members of a lineup from `start` up to `end`.
data Run { start: Size, end: Size }

// How far to look for a frame that agrees with a given one.
type Reach = short_runs | any_runs

// Among many damaged stamps, some two will agree by chance. So two frames within a run are only
// kept for agreeing with each other if there are at most this many between them.
const short_run = 10

// With a wrong rate or jitter in the setup, no frame is firm, and comparing every two would take
// time that grows with the square of their number. So once this many in a row have agreed with
// none of the later ones, the rest only look past a short run.
const most_misses = 10

// Returns the strays among these frames of a recording, which are in order of position. Runs can
// overlap, so this gives just those of the surest kind that there is, of the four in NOTES.md.
// Without them, there may be more.
pub fn surest(playback: Playback, members: [Size]) -> List<Stray> {
  claim every stray in result { is_outvoted(playback, members, stray.index) }

  claim if starts_badly(playback, members) or ends_badly(playback, members) {
    not result.is_empty()
  }

  lineup = Lineup { members, standings: standings_of(playback, members) }
  var found = lineup.bridged_from_firm(playback)
  if found.is_empty() { found = lineup.bridged_by_others(playback) }
  if found.is_empty() { found = lineup.unbridged(playback, beside: :firm) }
  if found.is_empty() { found = lineup.unbridged(playback, beside: :twinned) }
  found
}

// The first kind is between two frames that agree, of which one is firm. That may be the earlier
// one, or else the later.
fn Lineup.bridged_from_firm(self, playback: Playback) -> List<Stray> {
  claim if @is_sound(playback) { are_outvoted(playback, @members, result) }

  forward = @bridged(playback, :firm, :any_runs)
  if not forward.is_empty() { return forward }

  @reversed().bridged(playback, :firm, :any_runs)
}

// The second kind is between two other frames that agree. A long one has to wait until no run of
// the third kind is left, since it may be inside one, between two damaged stamps.
fn Lineup.bridged_by_others(self, playback: Playback) -> List<Stray> {
  claim if @is_sound(playback) { are_outvoted(playback, @members, result) }

  must_wait = @rows_below(:firm).any(run => @is_damage(playback, run))
  @bridged(playback, :alone, if must_wait { :short_runs } else { :any_runs })
}

// The third kind reaches from a firm frame to an end of the recording, or across a reset to
// another. The fourth is the same beside a twinned frame.
fn Lineup.unbridged(self, playback: Playback, beside: Standing) -> List<Stray> {
  claim if @is_sound(playback) { are_outvoted(playback, @members, result) }
  claim if beside is :twinned and (@starts_alone(playback) or @ends_alone(playback)) {
    not result.is_empty()
  }

  var found = List<Stray>()
  rows = @rows_below(beside)
  for at, run in rows {
    invariant if beside is :twinned and found.is_empty() {
      every done in rows[..at] {
        not (@starts_alone(playback) and done.start == 0 and done.end == 1)
          and not (@ends_alone(playback)
            and done.start == @members.size - 1
            and done.end == @members.size)
      }
    }

    if not @is_damage(playback, run) { continue }

    found.append(@members[run.start..run.end].map(index => {
      Stray { index, may_be_reset: @may_be_reset(playback, run, index) }
    }))
  }

  found
}

fn standings_of(playback: Playback, members: [Size]) -> List<Standing> {
  claim are_standings(playback, members, result)
  claim every at in 1..members.size {
    disagree_either_way(playback, members[at - 1], members[at])
      or (result[at - 1] is not :alone and result[at] is not :alone)
  }

  claim if starts_badly(playback, members) { result[0] is :alone }
  claim if ends_badly(playback, members) { result[members.size - 1] is :alone }

  var standings = List<Standing>()
  for end in 1..members.size + 1 {
    invariant standings.size < end and (end <= members.size or standings.size == members.size)
    invariant every at in 1..min(standings.size + 1, members.size) {
      disagree_either_way(playback, members[at - 1], members[at])
        or (at < standings.size and standings[at - 1] is not :alone and standings[at] is not :alone)
    }

    invariant if starts_badly(playback, members) and end > 1 { standings is [:alone, ..] }
    invariant if ends_badly(playback, members) and end >= members.size {
      if end == members.size { standings.size == end - 1 } else { standings is [.., :alone] }
    }

    if end < members.size and agree(playback, members[end - 1], members[end]) { continue }

    agreeing = members[standings.size..end]
    position = playback.frames[agreeing[0]].position
    is_firm = agreeing.any(index => {
      playback.frames[index].known_time is not none or playback.frames[index].position != position
    })

    standings.grow_to(
      end,
      if is_firm { :firm } else if agreeing.size > 1 { :twinned } else { :alone },
    )
  }

  standings
}

// True if an allowed step takes the one frame's readings to the other's. They may be in either
// order.
pub fn agree(playback: Playback, one: Size, other: Size) -> Bool {
  claim result or disagree_either_way(playback, one, other)

  (a, b) = (playback.frames[one], playback.frames[other])
  if (a.position else 0) <= (b.position else 0) {
    links.is_steady(playback, a, b)
  } else {
    links.is_steady(playback, b, a)
  }
}

fn is_reset(playback: Playback, earlier: Size, later: Size) -> Bool {
  links.between(playback, playback.frames[earlier], playback.frames[later]) is :reset(_)
}

fn Lineup.reversed(self) -> Lineup {
  Lineup { members: @members.reversed(), standings: @standings.reversed() }
}

// Returns the runs between frames that agree. The first of the two has at least this standing, or
// has just been found to agree with one that has.
fn Lineup.bridged(self, playback: Playback, least: Standing, reach: Reach) -> List<Stray> {
  claim if @is_sound(playback) { are_outvoted(playback, @members, result) }

  var found = List<Stray>(), at = 0, is_vouched_for = false, misses = 0
  while at + 1 < @members.size {
    if @standings[at] is :firm { misses = 0 }

    longest = if reach is :any_runs and misses < most_misses { @members.size } else { short_run }
    if (is_vouched_for or @standings[at].is_at_least(least))
        and @standings[at + 1] is not :firm
        and run_after(playback, @members[at], @members[at + 1..], @standings[at + 1..], longest)
          is some(run) {
      found.append(run.map(index => Stray { index, may_be_reset: false }))
      at += run.size + 1
      is_vouched_for = true
    } else {
      at += 1
      misses += 1
      is_vouched_for = false
    }
  }

  found
}

// Returns the frames between this one and the next that agrees with it, if they're a run or there
// are none.
fn run_after(
  playback: Playback,
  before: Size,
  rest: [Size],
  standings: [Standing],
  longest: Int,
) -> [Size]? {
  claim if result is some(run) {
    run.size < rest.size and every at, index in run {
      index == rest[at]
        and at < standings.size
        and standings[at] is not :firm
        and disagree_either_way(playback, before, index)
        and disagree_either_way(playback, rest[run.size], index)
    }
  }

  for length, after in rest {
    if agree(playback, before, after) {
      for index in rest[..length] {
        if agree(playback, index, after) { return none }
      }

      return rest[..length]
    }

    if standings[length] is :firm or length == longest { break }
  }

  none
}

// Returns each whole row of members that are below this standing.
fn Lineup.rows_below(self, least: Standing) -> List<Run> {
  claim every run in result {
    run.start < run.end <= @standings.size
      and every at in run.start..run.end { not @standings[at].is_at_least(least) }
  }

  claim if least is :twinned and @standings is [:alone, :firm | :twinned, ..] {
    any run in result { run.start == 0 and run.end == 1 }
  }

  claim if least is :twinned and @standings is [.., :firm | :twinned, :alone] {
    any run in result {
      run.start == @standings.size - 1 and run.end == @standings.size
    }
  }

  var rows = List<Run>(), start = 0
  for end in 0..@standings.size + 1 {
    invariant if least is :twinned and @standings is [:alone, :firm | :twinned, ..] {
      if end <= 1 {
        start == 0
      } else {
        any run in rows { run.start == 0 and run.end == 1 }
      }
    }

    invariant if least is :twinned
        and @standings is [.., :firm | :twinned, :alone]
        and end >= @standings.size - 1 {
      if end <= @standings.size {
        start == @standings.size - 1
      } else {
        any run in rows {
          run.start == @standings.size - 1 and run.end == @standings.size
        }
      }
    }

    if end < @standings.size and not @standings[end].is_at_least(least) { continue }
    if start < end { rows.push(Run { start, end }) }
    start = end + 1
  }

  rows
}

// Beside a reset or at either end of a recording, damage can't be told from another reset. It's
// taken for damage, since a false reset would mislead other recordings too. Each frame around the
// run has to be known or agree with the next frame out, and at an end, being known isn't enough.
fn Lineup.is_damage(self, playback: Playback, run: Run) -> Bool {
  inside = @members[run.start..run.end]
  match (@members[..run.start], @members[run.end..]) {
    ([.., previous], [next, ..]) => is_reset(playback, previous, next)
      and not inside.any(index => agree(playback, previous, index) or agree(playback, index, next))
    ([], [next, beyond, ..]) =>
      agree(playback, next, beyond) and not inside.any(index => agree(playback, index, next))
    ([.., beyond, previous], []) => agree(playback, beyond, previous)
      and not inside.any(index => agree(playback, previous, index))
    else => false
  }
}

// True if a reset beside the run would explain the stamp of this frame in it.
fn Lineup.may_be_reset(self, playback: Playback, run: Run, index: Size) -> Bool {
  match (@members[..run.start], @members[run.end..]) {
    ([], [next, ..]) => is_reset(playback, index, next)
    ([.., previous], []) => is_reset(playback, previous, index)
    else => true
  }
}
