// Narrows each frame's times by those of its neighbors, in a recording that has positions.
//
// The chain is cut into parts wherever a frame has times, but none that follow from the frames
// before it.
import ./calibration { Calibration }
import ./chains { are_in_order }
import ./input { Frame, Playback }
import ./links { reach_back, reach_forward }
import ./narrowing { Narrowed, agree_with, are_sound }
import ./timings { Timing }
import ./windows { Times, Window }

// True if the chain's frames may really have been recorded at these times.
pub spec fn is_timing(
  playback: Playback,
  calibration: Calibration,
  chain: [Size],
  truth: [Int],
) -> Bool {
  truth.size == chain.size
    and (every index in chain { index < playback.frames.size })
    and (every at in 0..chain.size {
      playback.search.has(truth[at]) and calibration.allows(playback.frames[chain[at]], truth[at])
    })
    and every later in 0..chain.size {
      every earlier in 0..=later {
        links.is_step(
          playback,
          playback.frames[chain[earlier]],
          playback.frames[chain[later]],
          truth[later] - truth[earlier],
        )
      }
    }
}

spec fn keep(members: [Narrowed], chain: [Size], truth: [Int]) -> Bool {
  members.size <= chain.size and members.size <= truth.size and every at, member in members {
    member.index == chain[at] and member.times.has(truth[at]) and member.part == 0
  }
}

// Keeps exactly the times that belong to some timing of a frame's whole part, in which every step
// is within bounds. In a chain, one pass each way is enough for that. A frame with no solution is
// passed over.
pub fn narrow(playback: Playback, calibration: Calibration, chain: [Size]) -> List<Narrowed> {
  claim are_sound(playback, calibration, result)

  // No timing that the counters and the steps allow is lost, so the true one isn't.
  claim result.size == chain.size
  claim every truth: List<Int> {
    if is_timing(playback, calibration, chain, truth) {
      keep(result, chain, truth) and every member in result { member.is_trusted }
    }
  }

  claim every at, member in result { member.index == chain[at] }
  claim every timing: Timing {
    if are_in_order(playback.frames, chain)
        and (every index in chain { playback.frames[index].position is not none })
        and timing.fits_all(playback, calibration, chain) {
      agree_with(playback, result, timing)
    }
  } by {
    truth = chain.map(index => timing.of(playback.frames[index]))
    prove is_timing(playback, calibration, chain, truth)
    prove keep(result, chain, truth)
  }

  var narrowed = narrow_forward(playback, calibration, chain)
  narrow_backward(playback, edit narrowed)
  mark_trusted(playback, edit narrowed)
  narrowed
}

// If a chain is cut, or has a frame with no solution, then something that was assumed of it is
// wrong. Its other frames may fit by chance, so only a part that has a known frame is trusted.
fn mark_trusted(playback: Playback, edit narrowed: [Narrowed]) {
  claim every at, member in narrowed {
    member.index == (old narrowed)[at].index
      and member.times == (old narrowed)[at].times
      and member.part == (old narrowed)[at].part
  }

  claim if every member in old narrowed { member.part == 0 and not member.times.is_empty() } {
    every member in narrowed { member.is_trusted }
  }

  is_whole = narrowed.all(member => member.part == 0 and not member.times.is_empty())
  var anchored_parts = Set<Size>()
  for member in narrowed {
    if playback.frames[member.index].known_time is not none { anchored_parts.add(member.part) }
  }

  for edit member in narrowed {
    member.is_trusted = is_whole or anchored_parts.has(member.part)
  }
}

fn narrow_forward(playback: Playback, calibration: Calibration, chain: [Size]) -> List<Narrowed> {
  claim are_sound(playback, calibration, result) and result.size == chain.size
  claim every at, member in result { member.index == chain[at] }
  claim every truth: List<Int> {
    if is_timing(playback, calibration, chain, truth) { keep(result, chain, truth) }
  }

  next_known = next_known_frames(playback, chain)
  var narrowed = List<Narrowed>(), latest: Size? = none, part = 0
  for at, index in chain {
    invariant are_sound(playback, calibration, narrowed) and narrowed.size == at
    invariant every truth: List<Int> {
      if is_timing(playback, calibration, chain, truth) {
        part == 0 and keep(narrowed, chain, truth)
      }
    }

    frame = playback.frames[index]
    var found = Times.empty()
    if latest is some(before) {
      earlier = narrowed[before]
      found = calibration.solve(
        frame,
        reach_forward(playback, playback.frames[earlier.index], earlier.times, frame),
      )
    }

    if found.is_empty() {
      found = solve_first(playback, calibration, frame, next_known[at].map(ahead => chain[ahead]))
      if latest is not none and not found.is_empty() { part += 1 }
    }

    if not found.is_empty() { latest = at }
    narrowed.push(Narrowed { index, times: found, part })
  }

  narrowed
}

// For each place in the chain, returns the first place from there on that has a known frame.
fn next_known_frames(playback: Playback, chain: [Size]) -> List<Size?> {
  claim result.size == chain.size
  claim every at, next in result {
    if next is some(ahead) { at <= ahead < chain.size }
  }

  var found = List<Size?>.filled(chain.size, none), next: Size? = none
  for at in reverse 0..chain.size {
    invariant if next is some(ahead) { at <= ahead < chain.size }

    if playback.frames[chain[at]].known_time is not none { next = at }
    found[at] = next
  }

  found
}

// Solves the first frame of a part. It looks within reach of the next known frame first, or else a
// long search would carry every repeat of the counters along until that frame ruled them out.
fn solve_first(
  playback: Playback,
  calibration: Calibration,
  frame: Frame,
  next_known: Size?,
) -> Times {
  claim every time: Int {
    if result.has(time) { calibration.allows(frame, time) }
  }

  claim every time: Int {
    if playback.search.has(time)
        and calibration.allows(frame, time)
        and (next_known is not some(index)
          or index >= playback.frames.size
          or playback.frames[index].known_time is not some(end)
          or links.is_step(playback, frame, playback.frames[index], end - time)) {
      result.has(time)
    }
  }

  if next_known is some(index) and playback.frames[index].known_time is some(time) {
    reach = reach_back(playback, frame, playback.frames[index], Times.of(Window.at(time)))
    found = calibration.solve(frame, reach)
    if not found.is_empty() { return found }
  }

  calibration.solve(frame, Times.of(playback.search))
}

fn narrow_backward(playback: Playback, edit narrowed: [Narrowed]) {
  claim only_narrows(old narrowed, narrowed)
  claim every truth: List<Int> {
    if are_steps(playback, old narrowed, truth) and all_have(old narrowed, truth) {
      all_have(narrowed, truth)
    }
  }

  var next: Size? = none
  for at in reverse 0..narrowed.size {
    invariant if next is some(after) { at <= after < narrowed.size }

    if narrowed[at].times.is_empty() { continue }
    if next is some(after) and narrowed[after].part == narrowed[at].part {
      (earlier, later) = (narrowed[at].index, narrowed[after].index)
      reach = reach_back(
        playback,
        playback.frames[earlier],
        playback.frames[later],
        narrowed[after].times,
      )
      narrowed[at].times = narrowed[at].times.intersection(reach)
    }

    next = at
  }
}

spec fn only_narrows(before: [Narrowed], after: [Narrowed]) -> Bool {
  after.size == before.size and every at, member in after {
    member.index == before[at].index and member.part == before[at].part and every time: Int {
      if member.times.has(time) { before[at].times.has(time) }
    }
  }
}

spec fn all_have(members: [Narrowed], truth: [Int]) -> Bool {
  members.size == truth.size and every at, member in members { member.times.has(truth[at]) }
}

spec fn are_steps(playback: Playback, members: [Narrowed], truth: [Int]) -> Bool {
  members.size == truth.size
    and (every member in members { member.index < playback.frames.size })
    and every later in 0..members.size {
      every earlier in 0..=later {
        links.is_step(
          playback,
          playback.frames[members[earlier].index],
          playback.frames[members[later].index],
          truth[later] - truth[earlier],
        )
      }
    }
}
