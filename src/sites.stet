// Finds every spot at which a jump may be. Choosing among them is left to settling.stet.
//
// The frames on one side of the jump are solved with the phases that we have. The counters that
// didn't reset then carry the time across.
import ./calibration { Calibration }
import ./chain_narrowing
import ./chains { Chain, JumpId }
import ./findings { Findings }
import ./input { Frame, Playback }
import ./links { Explanation }
import ./sightings { Sighting }
import ./spots { Footing, Spot }
import ./windows { Times, Window }

// A jump that's still open, and what its own recording says of it, whatever the phases are.
pub type Site {
  pub readonly id: JumpId,
  pub readonly is_anchored: Bool,  // one of its sides has a sighting among its members
  earlier: Side,
  later: Side,
  explanations: List<Explanation>,
}

// The members of a chain from a jump out to the next open one, or to the chain's end.
data Side {
  members: [Size],
  at: Size,           // which of them is beside the jump
  frame: read Frame,  // that one's frame
  reachable: Times,   // when it can be, going by the steps from its chain's pins
}

// A member of a chain that's among the sightings, by its place in the chain.
data Pin { at: Size, time: Window }

// Returns a site for each of the open jumps, which have to be in order.
pub fn of_jumps(
  playback: Playback,
  all_chains: [Chain],
  open: [JumpId],
  sightings: [Sighting],
) -> List<Site> {
  seen_times = Map.of(sightings, sighting => (sighting.frame.id, sighting.time))
  var found = List<Site>()
  for ids in open.chunks_by(id => id.chain) {
    chain = all_chains[ids[0].chain]
    pins = pins_of(playback, chain, seen_times)
    cuts: List<Size> = [0] + ids.map(id => chain.jumps[id.jump].at) + [chain.members.size]
    for number, id in ids {
      (start, here, end) = (cuts[number], cuts[number + 1], cuts[number + 2])
      earlier = Side(playback, chain, pins, start, end: here, at: here - 1)
      later = Side(playback, chain, pins, start: here, end: end, at: here)
      explanations =
        allowing_for_reboot(playback, earlier.frame, later.frame, chain.jumps[id.jump].explanations)
      is_anchored = pins.any(pin => start <= pin.at < end)
      found.push(Site { id, is_anchored, earlier, later, explanations })
    }
  }

  found
}

fn pins_of(playback: Playback, chain: Chain, seen_times: Map<Text, Window>) -> List<Pin> {
  var pins = List<Pin>()
  for at, index in chain.members {
    if seen_times.get(playback.frames[index].id) is some(time) { pins.push(Pin { at, time }) }
  }

  pins
}

// The side is the chain's members from `start` up to `end`, and the one at `at` is beside the jump.
fn Side.new(
  playback: Playback,
  chain: Chain,
  pins: [Pin],
  start: Size,
  end: Size,
  at: Size,
) -> Side {
  from playback, chain

  frame = playback.frames[chain.members[at]]
  var reachable = Times.of(playback.search)
  if pins[..pins.partition_point(pin => pin.at <= at)].last() is some(pin) {
    other = playback.frames[chain.members[pin.at]]
    reachable =
      reachable.intersection(links.reach_forward(playback, other, Times.of(pin.time), frame))
  }

  if pins[pins.partition_point(pin => pin.at < at)..].first() is some(pin) {
    other = playback.frames[chain.members[pin.at]]
    reachable = reachable.intersection(links.reach_back(playback, frame, other, Times.of(pin.time)))
  }

  Side { members: chain.members[start..end], at: at - start, frame, reachable }
}

// A counter that's zeroed as it's about to wrap seems to run on, and would carry a wrong time
// across. So where every counter may have been zeroed, none of them is relied on.
fn allowing_for_reboot(
  playback: Playback,
  earlier: Frame,
  later: Frame,
  explanations: [Explanation],
) -> List<Explanation> {
  step = links.step_between(playback, earlier, later) else panic("a jump has a step")
  var steps = links.reboot_steps(playback, later, step)
  if steps.is_empty() { return copy explanations }

  for each in explanations { steps = steps.union(each.steps) }
  [Explanation { reset: List.filled_by(playback.counters.size, index => Size(index)), steps }]
}

// Returns the spots that these phases give the jump, apart from any that the findings rule out.
pub fn Site.spots(
  self,
  playback: Playback,
  calibration: Calibration,
  found: Findings,
) -> List<Spot> {
  (earlier, later) = (@earlier.solve(playback, calibration), @later.solve(playback, calibration))
  var possible = @explanations.flat_map(each => @spots_by(each, calibration, earlier, later))

  // The frames after any reboot read alike, so one side can fit where the other can't have been. At
  // a reset that another recording saw, the other side would have to fit too.
  possible.retain(spot => {
    spot.footing is :both
      or (not found.have_reset_outside(@id.chain, spot) and @has_room(playback, found, spot))
  })

  possible
}

// Returns the times that these phases give the frame beside the jump, if its side can be trusted.
fn Side.solve(self, playback: Playback, calibration: Calibration) -> Times {
  alone = calibration.solve(@frame, @reachable)
  if alone.is_empty() { return alone }

  member = chain_narrowing.narrow(playback, calibration, @members)[@at]
  if member.is_trusted { alone.intersection(member.times) } else { Times.empty() }
}

// Returns the spots for one explanation, given the times that each side's frame has by itself.
fn Site.spots_by(
  self,
  explanation: Explanation,
  calibration: Calibration,
  earlier: Times,
  later: Times,
) -> List<Spot> {
  reset = explanation.reset
  forward = explanation.steps
  backward = forward.reversed()

  // A phase can only end after its last sighting, and only begin before its first.
  ending = calibration.solve_counters(@earlier.frame, reset, :after_last_seen, earlier)
  beginning = calibration.solve_counters(@later.frame, reset, :before_first_seen, later)
  carried_forward = @later.carry(calibration, reset, ending.after_any(forward))
  carried_back = @earlier.carry(calibration, reset, beginning.after_any(backward))

  // Where both sides fit, one may do so by chance, with a phase that's only close to its own. So
  // each frame keeps the times that the other side alone would give it.
  joined_earlier = ending.union(carried_back).touching(ending.intersection(carried_back))
  joined_later = beginning.union(carried_forward).touching(beginning.intersection(carried_forward))

  var found = List<Spot>()
  for (footing, from, to) in [
    (Footing.both, joined_earlier, joined_later),
    (Footing.earlier, ending, carried_forward),
    (Footing.later, carried_back, beginning),
  ] {
    for window in from.intersection(to.after_any(backward)).windows {
      for next in Times.of(window)
          .after_any(forward).windows
          .flat_map(near => to.within(near).windows) {
        found.push(Spot {
          earlier: Sighting { frame: @earlier.frame, time: window },
          later: Sighting { frame: @later.frame, time: next, just_reset: reset },
          footing,
        })
      }
    }
  }

  found
}

// Keeps the times from across the jump that suit this side, by the counters that didn't reset.
fn Side.carry(self, calibration: Calibration, reset: [Size], times: Times) -> Times {
  calibration.solve_others(@frame, reset, times.intersection(@reachable))
}

// True if the side that the spot gives a new phase is possible, all the way out to its far end.
fn Site.has_room(self, playback: Playback, found: Findings, spot: Spot) -> Bool {
  if spot.footing is :earlier {
    last = playback.frames[@later.members[@later.members.size - 1]]
    end = links.reach_forward(playback, spot.later.frame, Times.of(spot.later.time), last)
    found.have_room_for(playback, spot.later)
      and (end.only() is not some(time)
        or found.have_room_for(playback, Sighting { frame: last, time }))
  } else {
    first = playback.frames[@earlier.members[0]]
    start = links.reach_back(playback, first, spot.earlier.frame, Times.of(spot.earlier.time))
    found.have_room_for(playback, spot.earlier)
      and (start.only() is not some(time)
        or found.have_room_for(playback, Sighting { frame: first, time }))
  }
}
