// Narrows each frame's times by those of its neighbors in the same recording.
import ./calibration { Calibration }
import ./input { Frame, Playback }
import ./links { Explanation, step_between }
import ./strays { Stray }
import ./times { Times, Window }
import ./timings { Timing }

part proofs/chains

// A recording's frames in order of position. Frames are given by their indexes in the playback.
pub data Chain { members: List<Size> = [], jumps: List<Jump> = [], strays: List<Stray> = [] }

// A place where a counter must have reset, just before the member at `at`.
pub data Jump { at: Size, explanations: List<Explanation> }

// A jump among those of all the chains, by its chain's index and its own.
pub data JumpId { chain: Size, jump: Size }

// One frame of a chain, once it has been narrowed.
pub data Narrowed {
  index: Size,  // in the playback's frames
  times: Times,
  // The chain is cut into parts wherever a frame has times, but none that follow from the frames
  // before it. Parts are numbered from 0, and don't narrow each other.
  part: Size,
  is_trusted: Bool = false,
}

// True if these are frames of one recording, in order of position.
pub spec fn are_in_order(frames: [Frame], indexes: [Size]) -> Bool {
  (every index in indexes { index < frames.size }) and every later in 0..indexes.size {
    every earlier in 0..later {
      frames[indexes[earlier]].recording == frames[indexes[later]].recording
        and (frames[indexes[earlier]].position else 0) <= (frames[indexes[later]].position else 0)
        and indexes[earlier] != indexes[later]
    }
  }
}

// True if no index is in two of the groups.
pub spec fn are_apart(groups: [List<Size>]) -> Bool {
  every later in 0..groups.size {
    every earlier in 0..later {
      every index in groups[earlier] { not groups[later].has(index) }
    }
  }
}

// Returns the indexes of each recording's frames, in order of position.
pub fn recordings(frames: [Frame]) -> List<List<Size>> {
  claim every recording in result { recording.size > 0 and are_in_order(frames, recording) }
  claim every index in 0..frames.size {
    any recording in result { recording.has(index) }
  }

  claim are_apart(result)
  claim have_distinct_names(frames, result)

  var indexes = List.filled_by(frames.size, index => Size(index))
  indexes.sort_by(
    index => (frames[index].recording[..], frames[index].position else 0, frames[index].id[..])
  )
  chunks = indexes.chunks_by(index => frames[index].recording[..])

  proof pieces_share_out(frames, indexes, chunks)
  proof runs_differ(frames, indexes, chunks)
  copies = chunks.map(chunk => copy chunk)
  prove identical(copies, chunks)
  copies
}

pub spec fn have_no_jumps(all_chains: [Chain]) -> Bool {
  every chain in all_chains { chain.jumps.is_empty() }
}

pub spec fn is_set_aside(all_chains: [Chain], index: Int) -> Bool {
  any chain in all_chains {
    any stray in chain.strays { stray.index == index }
  }
}

// True if each frame that has a position is either in a chain or set aside, and no other frame is.
pub spec fn cover(frames: [Frame], all_chains: [Chain]) -> Bool {
  (every chain in all_chains { chain.is_in_order(frames) })
    and (every chain in all_chains {
      every index in chain.members { not is_set_aside(all_chains, index) }
    })
    and every index, frame in frames {
      frame.position is none
        or is_set_aside(all_chains, index)
        or any chain in all_chains { chain.members.has(index) }
    }
}

pub spec fn Chain.is_in_order(self, frames: [Frame]) -> Bool {
  are_in_order(frames, @members)
    and (every index in @members { frames[index].position is not none })
    and every stray in @strays {
      stray.index < frames.size and frames[stray.index].position is not none
    }
}

// True if every jump is between two frames that can't have run steadily.
pub spec fn Chain.jumps_are_forced(self, playback: Playback) -> Bool {
  every jump in @jumps {
    0 < jump.at < @members.size
      and @members[jump.at - 1] < playback.frames.size
      and @members[jump.at] < playback.frames.size
      and not links.may_be_steady(
        playback,
        playback.frames[@members[jump.at - 1]],
        playback.frames[@members[jump.at]],
      )
  }
}

// True if these are two different frames of one recording.
pub spec fn are_mates(a: Frame, b: Frame) -> Bool { a.recording == b.recording and a.id != b.id }

pub spec fn is_first_or_last(frames: [Frame], end: Frame) -> Bool {
  is_first = every other in frames {
    if are_mates(end, other) { (end.position else 0) < (other.position else 0) }
  }

  is_first or every other in frames {
    if are_mates(end, other) { (other.position else 0) < (end.position else 0) }
  }
}

// True if the frame's recording has at least two others, and none of those disagree.
pub spec fn rest_agree(playback: Playback, frame: Frame) -> Bool {
  has_two = any a in playback.frames {
    any b in playback.frames { are_mates(frame, a) and are_mates(frame, b) and a.id != b.id }
  }

  has_two and every a in playback.frames {
    every b in playback.frames {
      if are_mates(frame, a) and are_mates(frame, b) { not links.disagree(playback, a, b) }
    }
  }
}

// True if the frame isn't known, and is at an end of a recording that's otherwise sound.
pub spec fn is_loose_end(playback: Playback, frame: Frame) -> Bool {
  frame.known_time is none
    and is_first_or_last(playback.frames, frame)
    and rest_agree(playback, frame)
}

// True if the chain has no jump, or no loose end among its members.
pub spec fn Chain.blames_no_loose_end(self, playback: Playback) -> Bool {
  @jumps.is_empty() or every index in @members {
    index < playback.frames.size and not is_loose_end(playback, playback.frames[index])
  }
}

// True if the frame isn't known, and disagrees with another frame of its recording.
pub spec fn is_suspect(playback: Playback, frame: Frame) -> Bool {
  frame.known_time is none and any other in playback.frames {
    links.disagree(playback, frame, other) or links.disagree(playback, other, frame)
  }
}

pub spec fn Chain.strays_are_suspect(self, playback: Playback) -> Bool {
  every stray in @strays {
    stray.index < playback.frames.size and is_suspect(playback, playback.frames[stray.index])
  }
}

// Returns a chain for each recording that has positions.
pub fn link_all(playback: Playback) -> List<Chain> {
  claim if playback.is_valid() { cover(playback.frames, result) }
  claim every chain in result { chain.jumps_are_forced(playback) }
  claim if playback.is_valid() {
    every chain in result {
      chain.strays_are_suspect(playback) and chain.blames_no_loose_end(playback)
    }
  }

  claim if playback.is_valid() and links.all_agree(playback) {
    every chain in result { chain.jumps.is_empty() and chain.strays.is_empty() }
  }

  all_groups = recordings(playback.frames)
  prove every group in all_groups { is_whole(playback.frames, group) }

  groups = all_groups.filter(recording => playback.frames[recording[0]].position is not none)
  prove are_apart(groups)
  prove every group in groups { group.size > 0 and are_in_order(playback.frames, group) }

  all_chains = groups.map(recording => Chain(playback, recording))
  prove if playback.is_valid() { cover(playback.frames, all_chains) } by {
    splits_cover(playback.frames, groups, all_chains)
  }

  prove every at, chain in all_chains {
    if playback.is_valid() { chain.blames_no_loose_end(playback) }
  } by {
    if playback.is_valid() { loose_ends_are_at_ends(playback, groups[at]) }
  }

  all_chains
}

fn Chain.new(playback: Playback, recording: [Size]) -> Chain {
  claim if are_in_order(playback.frames, recording) { result.splits(playback.frames, recording) }
  claim result.jumps_are_forced(playback)
  claim if are_linked(playback.frames, recording) { result.strays_are_suspect(playback) }
  claim if may_be_steady(playback, recording) {
    result.jumps.is_empty() and result.strays.is_empty()
  }

  claim if are_in_order(playback.frames, recording)
      and (starts_loose(playback, recording) or ends_loose(playback, recording)) {
    result.jumps.is_empty()
  }

  var chain = Chain { members: recording }
  if every at in 1..recording.size { strays.agree(playback, recording[at - 1], recording[at]) } {
    return chain
  }

  // Going on until there are none leaves the chain that the other frames would make by themselves.
  loop {
    invariant chain.jumps.is_empty()
    invariant if are_in_order(playback.frames, recording) {
      chain.splits(playback.frames, recording)
    }

    invariant if are_linked(playback.frames, recording) { chain.strays_are_suspect(playback) }
    invariant if starts_loose(playback, recording) {
      chain.members == recording or not chain.members.has(recording[0])
    }

    invariant if ends_loose(playback, recording) {
      chain.members == recording or not chain.members.has(recording[recording.size - 1])
    }

    found = strays.surest(playback, chain.members)
    if found.is_empty() { break }

    proof only_a_loose_end_is_outvoted(playback, recording, chain.members)
    indexes = Set.of(found.map(stray => stray.index))
    chain.members.retain(index => not indexes.has(index))
    chain.strays.append(found)
  }

  spec is_loose = are_in_order(playback.frames, recording)
    and (starts_loose(playback, recording) or ends_loose(playback, recording))
  for at in 1..chain.members.size {
    invariant if is_loose { chain.jumps.is_empty() }

    (earlier, later) = (playback.frames[chain.members[at - 1]], playback.frames[chain.members[at]])
    if links.between(playback, earlier, later) is :reset(explanations) {
      chain.jumps.push(Jump { at, explanations })
    }
  }

  chain
}

// True if each of these frames has only times that reproduce its readings.
pub spec fn are_sound(playback: Playback, calibration: Calibration, members: [Narrowed]) -> Bool {
  every member in members {
    member.index < playback.frames.size and every time: Int {
      if member.times.has(time) { calibration.allows(playback.frames[member.index], time) }
    }
  }
}

// True if the chain's frames may really have been recorded at these times.
pub spec fn is_timing(
  playback: Playback,
  calibration: Calibration,
  chain: [Size],
  truth: [Int],
) -> Bool {
  truth.size == chain.size
    and (every index in chain { index < playback.frames.size })
    and (every at in 0..chain.size {
      playback.search.has(truth[at]) and calibration.allows(playback.frames[chain[at]], truth[at])
    })
    and every later in 0..chain.size {
      every earlier in 0..=later {
        links.is_step(
          playback,
          playback.frames[chain[earlier]],
          playback.frames[chain[later]],
          truth[later] - truth[earlier],
        )
      }
    }
}

spec fn keep(members: [Narrowed], chain: [Size], truth: [Int]) -> Bool {
  members.size <= chain.size and members.size <= truth.size and every at, member in members {
    member.index == chain[at] and member.times.has(truth[at]) and member.part == 0
  }
}

// True if each of these frames still has its time, and nothing casts doubt on it.
pub spec fn agree_with(playback: Playback, members: [Narrowed], timing: Timing) -> Bool {
  every member in members {
    member.index < playback.frames.size
      and member.times.has(timing.of(playback.frames[member.index]))
      and member.part == 0
      and member.is_trusted
  }
}

// Keeps exactly the times that belong to some timing of a frame's whole part, in which every step
// is within bounds. In a chain, one pass each way is enough for that. A frame with no solution is
// passed over.
pub fn narrow(playback: Playback, calibration: Calibration, chain: [Size]) -> List<Narrowed> {
  claim are_sound(playback, calibration, result)

  // No timing that the counters and the steps allow is lost, so the true one isn't.
  claim result.size == chain.size
  claim every truth: List<Int> {
    if is_timing(playback, calibration, chain, truth) {
      keep(result, chain, truth) and every member in result { member.is_trusted }
    }
  }

  claim every at, member in result { member.index == chain[at] }
  claim every timing: Timing {
    if are_in_order(playback.frames, chain)
        and (every index in chain { playback.frames[index].position is not none })
        and timing.fits_all(playback, calibration, chain) {
      agree_with(playback, result, timing)
    }
  } by {
    truth = chain.map(index => timing.of(playback.frames[index]))
    prove is_timing(playback, calibration, chain, truth)
    prove keep(result, chain, truth)
  }

  var narrowed = narrow_forward(playback, calibration, chain)
  narrow_backward(playback, edit narrowed)
  mark_trusted(playback, edit narrowed)
  narrowed
}

// If a chain is cut, or has a frame with no solution, then something that was assumed of it is
// wrong. Its other frames may fit by chance, so only a part that has a known frame is trusted.
fn mark_trusted(playback: Playback, edit narrowed: [Narrowed]) {
  claim every at, member in narrowed {
    member.index == (old narrowed)[at].index
      and member.times == (old narrowed)[at].times
      and member.part == (old narrowed)[at].part
  }

  claim if every member in old narrowed { member.part == 0 and not member.times.is_empty() } {
    every member in narrowed { member.is_trusted }
  }

  is_whole = narrowed.all(member => member.part == 0 and not member.times.is_empty())
  var anchored_parts = Set<Size>()
  for member in narrowed {
    if playback.frames[member.index].known_time is not none { anchored_parts.add(member.part) }
  }

  for edit member in narrowed {
    member.is_trusted = is_whole or anchored_parts.has(member.part)
  }
}

fn narrow_forward(playback: Playback, calibration: Calibration, chain: [Size]) -> List<Narrowed> {
  claim are_sound(playback, calibration, result) and result.size == chain.size
  claim every at, member in result { member.index == chain[at] }
  claim every truth: List<Int> {
    if is_timing(playback, calibration, chain, truth) { keep(result, chain, truth) }
  }

  next_known = next_known_frames(playback, chain)
  var narrowed = List<Narrowed>(), latest: Size? = none, part = 0
  for at, index in chain {
    invariant are_sound(playback, calibration, narrowed) and narrowed.size == at
    invariant every truth: List<Int> {
      if is_timing(playback, calibration, chain, truth) {
        part == 0 and keep(narrowed, chain, truth)
      }
    }

    frame = playback.frames[index]
    var found = Times.empty()
    if latest is some(before) {
      earlier = narrowed[before]
      found = calibration.solve(
        frame,
        reach_forward(playback, playback.frames[earlier.index], earlier.times, frame),
      )
    }

    if found.is_empty() {
      found = solve_first(playback, calibration, frame, next_known[at].map(ahead => chain[ahead]))
      if latest is not none and not found.is_empty() { part += 1 }
    }

    if not found.is_empty() { latest = at }
    narrowed.push(Narrowed { index, times: found, part })
  }

  narrowed
}

// For each place in the chain, returns the first place from there on that has a known frame.
fn next_known_frames(playback: Playback, chain: [Size]) -> List<Size?> {
  claim result.size == chain.size
  claim every at, next in result {
    if next is some(ahead) { at <= ahead < chain.size }
  }

  var found = List<Size?>.filled(chain.size, none), next: Size? = none
  for at in reverse 0..chain.size {
    invariant if next is some(ahead) { at <= ahead < chain.size }

    if playback.frames[chain[at]].known_time is not none { next = at }
    found[at] = next
  }

  found
}

// Solves the first frame of a part. It looks within reach of the next known frame first, or else a
// long search would carry every repeat of the counters along until that frame ruled them out.
fn solve_first(
  playback: Playback,
  calibration: Calibration,
  frame: Frame,
  next_known: Size?,
) -> Times {
  claim every time: Int {
    if result.has(time) { calibration.allows(frame, time) }
  }

  claim every time: Int {
    if playback.search.has(time)
        and calibration.allows(frame, time)
        and (next_known is not some(index)
          or index >= playback.frames.size
          or playback.frames[index].known_time is not some(end)
          or links.is_step(playback, frame, playback.frames[index], end - time)) {
      result.has(time)
    }
  }

  if next_known is some(index) and playback.frames[index].known_time is some(time) {
    reach = reach_back(playback, frame, playback.frames[index], Times.of(Window.at(time)))
    found = calibration.solve(frame, reach)
    if not found.is_empty() { return found }
  }

  calibration.solve(frame, Times.of(playback.search))
}

fn narrow_backward(playback: Playback, edit narrowed: [Narrowed]) {
  claim only_narrows(old narrowed, narrowed)
  claim every truth: List<Int> {
    if are_steps(playback, old narrowed, truth) and holds(old narrowed, truth) {
      holds(narrowed, truth)
    }
  }

  var next: Size? = none
  for at in reverse 0..narrowed.size {
    invariant if next is some(after) { at <= after < narrowed.size }

    if narrowed[at].times.is_empty() { continue }
    if next is some(after) and narrowed[after].part == narrowed[at].part {
      (earlier, later) = (narrowed[at].index, narrowed[after].index)
      reach = reach_back(
        playback,
        playback.frames[earlier],
        playback.frames[later],
        narrowed[after].times,
      )
      narrowed[at].times = narrowed[at].times.intersection(reach)
    }

    next = at
  }
}

// Returns when `later` can be, if `earlier` is at one of these times.
pub fn reach_forward(playback: Playback, earlier: Frame, times: Times, later: Frame) -> Times {
  claim every start: Int, end: Int {
    if times.has(start) and links.is_step(playback, earlier, later, end - start) { result.has(end) }
  }

  step = step_between(playback, earlier, later) else return Times.empty()
  times.after(step)
}

// Returns when `earlier` can be, if `later` is at one of these times.
pub fn reach_back(playback: Playback, earlier: Frame, later: Frame, times: Times) -> Times {
  claim every start: Int, end: Int {
    if times.has(end) and links.is_step(playback, earlier, later, end - start) { result.has(start) }
  }

  step = step_between(playback, earlier, later) else return Times.empty()
  times.after(step.reversed())
}

spec fn only_narrows(before: [Narrowed], after: [Narrowed]) -> Bool {
  after.size == before.size and every at, member in after {
    member.index == before[at].index and member.part == before[at].part and every time: Int {
      if member.times.has(time) { before[at].times.has(time) }
    }
  }
}

spec fn holds(members: [Narrowed], truth: [Int]) -> Bool {
  members.size == truth.size and every at, member in members { member.times.has(truth[at]) }
}

spec fn are_steps(playback: Playback, members: [Narrowed], truth: [Int]) -> Bool {
  members.size == truth.size
    and (every member in members { member.index < playback.frames.size })
    and every later in 0..members.size {
      every earlier in 0..=later {
        links.is_step(
          playback,
          playback.frames[members[earlier].index],
          playback.frames[members[later].index],
          truth[later] - truth[earlier],
        )
      }
    }
}
