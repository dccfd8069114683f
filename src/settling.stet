// Finds when the resets between neighbors happened, to learn the phases that no known frame gives.
//
// The frames on one side of a reset are solved with the phases that we have. The counters that
// didn't reset then carry the time across. If that gives one answer, the two frames beside the
// reset are used like known frames from then on, which may place further resets.
import ./calibration { Calibration, Sighting }
import ./chains { Chain }
import ./input { Frame, Playback }
import ./links { Explanation }
import ./pairs
import ./repeats
import ./stretches { Leeway }
import ./times { Times, Window }

// With a wrong rate or jitter in the setup, nearly every step looks like a reset. Settling takes
// time that grows with the square of their number, so above this many they're only reported.
const max_jumps = 1000

// Which of the two frames beside a reset fit the phases that we have.
type Footing = earlier | later | both

// A time at which a reset may have happened.
data Spot { earlier: Sighting, later: Sighting, footing: Footing }

// A jump that has to be settled, by its chain's index and its own.
data Pending {
  chain: Size,
  jump: Size,
  spots: List<Spot> = [],
  is_anchored: Bool = false,
  may_be_hidden: Bool = false,  // its true spot may be none of these
  is_contested: Bool = false,   // an earlier guess at it didn't hold up
}

// What has been settled so far.
data Findings {
  sightings: List<Sighting>,  // the known frames, and those beside each reset
  jumps: List<Pending> = [],  // each has its one spot
}

pub data Settled {
  dials: Calibration,
  is_complete: Bool,  // false if a counter may have had a phase that `dials` lacks
}

// A jump that's settled by one side alone is a guess. It takes the only spot so far, but settling
// the others may uncover more, since frames that fit after one reboot fit after any. So this starts
// again without such guesses, until those that are left hold up.
pub fn settle(playback: Playback, all_chains: [Chain]) -> Settled {
  claim result.dials.is_for(playback)
  claim if playback.is_valid() and chains.have_no_jumps(all_chains) {
    result.dials.is_by_known(playback) and result.is_complete
  }

  known = calibration.known_sightings(playback)
  var jumps = List<Pending>()
  for chain, each in all_chains {
    for jump in 0..each.jumps.size { jumps.push(Pending { chain, jump }) }
  }

  if jumps.is_empty() or jumps.size > max_jumps {
    return Settled { dials: Calibration(playback, known), is_complete: jumps.is_empty() }
  }

  pins = pins_by_chain(playback, all_chains, known, jumps)
  loop {
    var findings = Findings { sightings: known }
    var settled = settle_in_turn(playback, all_chains, jumps, edit findings)

    // The other sightings may rest on a guess, and so can't rule out its alternatives.
    by_known = Findings { ..findings, sightings: copy known }
    var contested = Set<(Size, Size)>()
    for each in findings.jumps {
      is_shared = findings.have_reset_at(each.spots[0], chain => chain != each.chain)
      if each.is_anchored or (each.is_sure() and not is_shared) { continue }

      spots =
        all_spots(playback, settled.dials, by_known, pins[each.chain], all_chains, jumps, each)
      if is_shared {
        settled.check_sharing(playback, findings.sightings, each.spots[0], spots)
      }

      if not each.is_sure() and spots.any(spot => by_known.is_alternative(spot, each)) {
        contested.add((each.chain, each.jump))
      }
    }

    if contested.is_empty() { return settled }

    for edit each in jumps {
      if contested.has((each.chain, each.jump)) { each.is_contested = true }
    }
  }
}

// Two recordings only saw the same reset if they fit together on both sides of it. Even then, one
// may have seen the reboot that began an earlier phase, after running for just as long.
fn Settled.check_sharing(
  edit self,
  playback: Playback,
  sightings: [Sighting],
  chosen: Spot,
  spots: [Spot],
) {
  claim if (old self).dials.is_for(playback) { @dials.is_for(playback) }

  if not spots.any(spot => spot.footing is :both and spot.is_same_reset(chosen)) {
    @is_complete = false
  }

  if chosen.later.just_reset.size == playback.counters.size {
    earlier_reboots =
      spots.filter(spot => spot.footing is :later and not spot.is_same_reset(chosen))
    keep_possible(playback, edit @dials, sightings, earlier_reboots)
  }
}

fn settle_in_turn(
  playback: Playback,
  all_chains: [Chain],
  take pending: List<Pending>,
  edit findings: Findings,
) -> Settled {
  claim result.dials.is_for(playback)

  loop {
    leeway: Leeway = if pending.is_empty() { :at_reboots } else { :where_sightings_disagree }
    dials = Calibration(playback, findings.sightings, leeway)
    pins = pins_by_chain(playback, all_chains, findings.sightings, pending)
    loose_dials = Calibration.loose(playback, findings.sightings)
    pending = pending.map(each => {
      surveyed = survey(playback, dials, findings, pins[each.chain], all_chains, pending, each)
      if surveyed.fits_both_sides() { return surveyed }

      // The sightings on a jump's two sides may seem to share a phase, which hides its true spot.
      // Drift can hide several jumps at once, and a spot that's far from any time that `dials` has.
      again = survey(playback, loose_dials, findings, pins[each.chain], all_chains, pending, each)
      has_drift = not playback.drift.is_zero()
      if not again.fits_both_sides() and not (has_drift and surveyed.spots.is_empty()) {
        surveyed
      } else if surveyed.spots.size <= 1 {
        Pending { ..again, may_be_hidden: has_drift }
      } else {
        Pending { ..surveyed, may_be_hidden: true }
      }
    })

    ready = ready_to_settle(pending, findings.sightings)
    if ready.is_empty() {
      return leave_unsettled(playback, dials, findings.sightings, pending)
    }

    for at in reverse ready { findings.add(pending.remove(at)) }
  }
}

fn Findings.add(edit self, take settled: Pending) {
  calibration.add_sighting(edit @sightings, settled.spots[0].earlier)
  calibration.add_sighting(edit @sightings, settled.spots[0].later)
  @jumps.push(settled)
}

// True if a jump has been settled at this spot, in one of the chosen chains.
fn Findings.have_reset_at(self, spot: Spot, is_chosen: fn(Size) -> Bool) -> Bool {
  @jumps.any(other => is_chosen(other.chain) and spot.is_same_reset(other.spots[0]))
}

// A guess is no worse for a spot that's only there if it was right. That's one at a reset of its
// own recording, or further out from the same known frame.
fn Findings.is_alternative(self, spot: Spot, guess: Pending) -> Bool {
  not @have_reset_at(spot, chain => chain == guess.chain)
    and not spot.rivals(guess.spots[0], @sightings)
}

fn Pending.is_sure(self) -> Bool { @fits_both_sides() or @is_anchored }

fn Pending.fits_both_sides(self) -> Bool { @spots.any(spot => spot.footing is :both) }

// A member of a chain that's among the sightings, by its place in the chain.
data Pin { at: Size, time: Window }

// Returns the pins of each chain that has a pending jump, in order.
fn pins_by_chain(
  playback: Playback,
  all_chains: [Chain],
  sightings: [Sighting],
  pending: [Pending],
) -> Map<Size, List<Pin>> {
  times = Map.of(sightings, sighting => (sighting.frame.id, sighting.time))
  var found = Map<Size, List<Pin>>()
  for each in pending {
    if found.has(each.chain) { continue }

    var pins = List<Pin>()
    for at, index in all_chains[each.chain].members {
      if times.get(playback.frames[index].id) is some(time) { pins.push(Pin { at, time }) }
    }

    found[each.chain] = pins
  }

  found
}

// Returns the positions in `pending` of jumps that can only be at one spot. A spot that rests on
// one side alone may be a chance fit to a phase that had already ended, so those wait for the sure
// ones, go one at a time, and don't go at all if another jump claims to end the same phase.
fn ready_to_settle(pending: [Pending], sightings: [Sighting]) -> List<Size> {
  var sure = List<Size>(), unrivaled: Size? = none
  for at, each in pending {
    [spot] = each.spots else continue
    if each.is_sure() {
      sure.push(at)
    } else if unrivaled is none
        and not each.is_contested
        and pending.count(other => other.spots.any(rival => spot.rivals(rival, sightings))) == 1 {
      unrivaled = at
    }
  }

  if sure.is_empty() and unrivaled is some(at) { [at] } else { sure }
}

fn Spot.rivals(self, other: Spot, sightings: [Sighting]) -> Bool {
  @footing == other.footing and @sightings_before(sightings) == other.sightings_before(sightings)
}

fn Spot.sightings_before(self, sightings: [Sighting]) -> Size {
  sightings.partition_point(sighting => sighting.time.first < @later.time.first)
}

// Keeps every spot as a possibility, so that the frames that depend on one come out ambiguous. A
// jump with no spot hides a phase, and so may one of several, whose true spot is behind another's.
fn leave_unsettled(
  playback: Playback,
  take dials: Calibration,
  sightings: [Sighting],
  pending: [Pending],
) -> Settled {
  claim if (old dials).is_for(playback) { result.dials.is_for(playback) }

  loose = pending.filter(each => each.spots.any(spot => spot.footing is not :both))
  for each in loose { keep_possible(playback, edit dials, sightings, each.spots) }

  are_all_seen = pending.all(each => {
    each.spots.size >= (if each.is_contested { 2 } else { 1 }) and not each.may_be_hidden
  })

  Settled { dials, is_complete: loose.size <= 1 and are_all_seen }
}

// Allows the new phase that each of these spots would give, as far as the next sighting.
fn keep_possible(
  playback: Playback,
  edit dials: Calibration,
  sightings: [Sighting],
  spots: [Spot],
) {
  claim if (old dials).is_for(playback) { dials.is_for(playback) }

  groups = spots.group_by(spot => (spot.footing, spot.sightings_before(sightings)))
  for (footing, before), group in groups {
    // A long window can be in a spot with each of many short ones.
    var seen = group.map(spot => spot.unfooted())
    seen.dedup()

    times = seen.map(sighting => sighting.time)
    spans = if footing is :earlier {
      end = sightings.get(before)?.time.last else playback.search.last
      repeats.spans_until(playback, times, end)
    } else {
      start = sightings.get(before - 1)?.time.first else playback.search.first
      repeats.spans_since(playback, times, start)
    }

    for at, sighting in seen { dials.allow(sighting.just_reset, sighting, spans[at]) }
  }
}

// Returns the frame that has the new phase, with the counters that it's new for.
fn Spot.unfooted(self) -> Sighting {
  if @footing is :earlier { @later } else { Sighting { ..@earlier, just_reset: @later.just_reset } }
}

// One of the two frames beside a jump.
data Side {
  frame: Frame,
  solved: Times,     // by its own stretch of the chain, with the phases that we have
  reachable: Times,  // from the pinned frames of its recording, whatever the phases are
}

// Works out the spots of one jump.
fn survey(
  playback: Playback,
  dials: Calibration,
  findings: Findings,
  pins: [Pin],
  all_chains: [Chain],
  pending: [Pending],
  subject: Pending,
) -> Pending {
  var spots = all_spots(playback, dials, findings, pins, all_chains, pending, subject)

  // Don't suppose a new phase where the ones that we have explain both sides.
  if spots.any(spot => spot.footing is :both) { spots.retain(spot => spot.footing is :both) }

  (start, end) = reach_of(all_chains, pending, subject)
  is_anchored = pins.any(pin => start <= pin.at < end)
  Pending { ..subject, spots, is_anchored, may_be_hidden: false }
}

// Returns the start and end of the members around a jump, out to the pending jump on each side.
fn reach_of(all_chains: [Chain], pending: [Pending], subject: Pending) -> (Size, Size) {
  chain = all_chains[subject.chain]
  here = chain.jumps[subject.jump].at
  cuts = pending.filter(each => each.chain == subject.chain).map(each => chain.jumps[each.jump].at)
  (
    cuts.filter(at => at < here).max() else 0,
    cuts.filter(at => at > here).min() else chain.members.size,
  )
}

fn all_spots(
  playback: Playback,
  dials: Calibration,
  findings: Findings,
  pins: [Pin],
  all_chains: [Chain],
  pending: [Pending],
  subject: Pending,
) -> List<Spot> {
  chain = all_chains[subject.chain]
  jump = chain.jumps[subject.jump]
  (start, end) = reach_of(all_chains, pending, subject)
  earlier = side_of(playback, dials, pins, chain.members, start, end: jump.at, at: jump.at - 1)
  later = side_of(playback, dials, pins, chain.members, start: jump.at, end: end, at: jump.at)
  var spots = allowing_for_reboot(playback, earlier.frame, later.frame, jump.explanations)
    .flat_map(each => spots_of(dials, earlier, later, each))

  (first, last) = (playback.frames[chain.members[start]], playback.frames[chain.members[end - 1]])

  // The frames after any reboot read alike, so one side can fit where the other can't have been. At
  // a reset that another recording saw, the other side would have to fit too.
  spots.retain(spot => {
    spot.footing is :both
      or (not findings.have_reset_at(spot, other => other != subject.chain)
        and findings.leave_room(playback, spot, first, last))
  })

  spots
}

// True if the side of a spot that has a new phase is possible, all the way out to `first` or
// `last`.
fn Findings.leave_room(self, playback: Playback, spot: Spot, first: Frame, last: Frame) -> Bool {
  if spot.footing is :earlier {
    end = chains.reach_forward(playback, spot.later.frame, Times.of(spot.later.time), last)
    @allow(playback, spot.later)
      and (end.only() is not some(time) or @allow(playback, Sighting { frame: last, time }))
  } else {
    start = chains.reach_back(playback, first, spot.earlier.frame, Times.of(spot.earlier.time))
    @allow(playback, spot.earlier)
      and (start.only() is not some(time) or @allow(playback, Sighting { frame: first, time }))
  }
}

fn Spot.is_same_reset(self, other: Spot) -> Bool {
  @earlier.time.first < other.later.time.last
    and other.earlier.time.first < @later.time.last
    and @later.just_reset.any(index => other.later.just_reset.has(index))
}

// True if the sightings on either side of this one leave it possible, with any number of resets.
fn Findings.allow(self, playback: Playback, seen: Sighting) -> Bool {
  at = @sightings.partition_point(other => other.time.first <= seen.time.first)
  (@sightings[..at].last_items(1) + @sightings[at..].first_items(1)).all(other => {
    pairs.may_lead_to(playback, other, seen) or pairs.may_lead_to(playback, seen, other)
  })
}

// A counter that's zeroed as it's about to wrap seems to run on, and would carry a wrong time
// across. So where every counter may have been zeroed, none of them is relied on.
fn allowing_for_reboot(
  playback: Playback,
  earlier: Frame,
  later: Frame,
  explanations: [Explanation],
) -> List<Explanation> {
  step = links.step_between(playback, earlier, later) else panic("a jump has a step")
  var steps = links.reboot_steps(playback, later, step)
  if steps.is_empty() { return copy explanations }

  for each in explanations { steps = steps.union(each.steps) }
  [Explanation { reset: List.filled_by(playback.counters.size, index => Size(index)), steps }]
}

// Describes the member at `at`, whose stretch of the chain is from `start` up to `end`.
fn side_of(
  playback: Playback,
  dials: Calibration,
  pins: [Pin],
  members: [Size],
  start: Size,
  end: Size,
  at: Size,
) -> Side {
  frame = playback.frames[members[at]]
  var reachable = Times.of(playback.search)
  if pins[..pins.partition_point(pin => pin.at <= at)].last() is some(pin) {
    other = playback.frames[members[pin.at]]
    reachable =
      reachable.intersection(chains.reach_forward(playback, other, Times.of(pin.time), frame))
  }

  if pins[pins.partition_point(pin => pin.at < at)..].first() is some(pin) {
    other = playback.frames[members[pin.at]]
    reachable =
      reachable.intersection(chains.reach_back(playback, frame, other, Times.of(pin.time)))
  }

  var solved = dials.solve(frame, reachable)
  if not solved.is_empty() {
    member = chains.narrow(playback, dials, members[start..end])[at - start]
    solved = if member.is_trusted { solved.intersection(member.times) } else { Times.empty() }
  }

  Side { frame, solved, reachable }
}

fn spots_of(
  dials: Calibration,
  earlier: Side,
  later: Side,
  explanation: Explanation,
) -> List<Spot> {
  reset = explanation.reset
  forward = explanation.steps
  backward = forward.reversed()

  // A phase can only end after its last sighting, and only begin before its first.
  ending = dials.solve_counters(earlier.frame, reset, :after_last_seen, earlier.solved)
  beginning = dials.solve_counters(later.frame, reset, :before_first_seen, later.solved)
  carried_forward =
    dials.solve_others(later.frame, reset, ending.after_any(forward).intersection(later.reachable))
  carried_back = dials.solve_others(
    earlier.frame,
    reset,
    beginning.after_any(backward).intersection(earlier.reachable),
  )

  // Where both sides fit, one may do so by chance, with a phase that's only close to its own. So
  // each frame keeps the times that the other side alone would give it.
  joined_earlier = ending.union(carried_back).touching(ending.intersection(carried_back))
  joined_later = beginning.union(carried_forward).touching(beginning.intersection(carried_forward))

  var spots = List<Spot>()
  for (footing, from, to) in [
    (Footing.both, joined_earlier, joined_later),
    (Footing.earlier, ending, carried_forward),
    (Footing.later, carried_back, beginning),
  ] {
    for window in from.intersection(to.after_any(backward)).windows {
      for next in Times.of(window)
          .after_any(forward).windows
          .flat_map(near => to.within(near).windows) {
        spots.push(Spot {
          earlier: Sighting { frame: earlier.frame, time: window },
          later: Sighting { frame: later.frame, time: next, just_reset: reset },
          footing,
        })
      }
    }
  }

  spots
}
