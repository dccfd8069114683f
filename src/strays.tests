// Which frames are set aside as damaged, and what becomes of the others.
import random
import ./chains { link_all, recordings }
import ./entries { Entry }
import ./input { Frame }
import ./missions
import ./report { Report }
import ./toy
import ./true_times { keeps_its_time }

fn entry_of(found: Report, frame: Frame) -> Entry {
  [entry] = found.entries.filter(each => each.frame == frame) else panic("it's listed once")
  entry
}

// Fills the stamp with zeros, or changes one reading to zero, by one bit or to anything.
fn damage(edit rng: random.Rng, edit frame: Frame) {
  at = rng.below(3)
  match rng.below(4) {
    0 => frame.readings = [0, 0, 0]
    1 => frame.readings[at] = 0
    2 => frame.readings[at] = frame.readings[at] ^ (1 << rng.below(12))
    else => frame.readings[at] = rng.below(4096)
  }
}

test "an end stamp that disagrees with its neighbor makes no reset, and costs no other its time" {
  var tried = 0
  for seed in 0..600 {
    var rng = random.new(seed)
    var (playback, truth) = missions.mission(edit rng, [])
    first = 10 * rng.below(6)
    (end, earlier) = if rng.chance(0.5) { (first, first) } else { (first + 9, first + 8) }
    damage(edit rng, edit playback.frames[end])
    if playback.frames[end].known_time is not none or agree(playback, earlier, earlier + 1) {
      continue
    }

    found = report.unwrap(playback)
    expect found.resets.is_empty() and found.breaks.is_empty()
    for index, frame in playback.frames {
      entry = entry_of(found, frame)
      if index == end {
        expect entry.status() == :unplaced
      } else {
        expect keeps_its_time(entry, truth)
      }
    }

    tried += 1
  }

  expect tried > 500
}

test "through a real reset or reboot beside an end frame, only that frame may lose its true time" {
  var set_aside = 0
  for seed in 0..500 {
    var rng = random.new(seed)
    var (playback, truth) = missions.mission(edit rng, [])
    first = 10 * rng.between(1, 4)
    (end, later) = if rng.chance(0.5) { (first, first + 1) } else { (first + 9, first + 9) }
    time = rng.between(truth[later - 1] + 1, truth[later])
    zeroed: List<Size> = if rng.chance(0.5) { [0, 1, 2] } else { [rng.below(3)] }
    for index in zeroed { missions.zero(edit rng, edit playback, truth, index, time) }
    if agree(playback, later - 1, later) { continue }
    if rng.chance(0.3) { playback.frames[end].known_time = truth[end] }

    found = report.unwrap(playback)
    expect not found.resets.is_empty()
    expect found.resets.all(
      reset => reset.time is not some(span) or span.first <= time <= span.last
    )
    for index, frame in playback.frames {
      entry = entry_of(found, frame)
      if index == end and frame.known_time is none {
        expect entry.concern is some(:stray_or_reset)
        set_aside += 1
      } else {
        expect keeps_its_time(entry, truth)
      }
    }
  }

  expect set_aside > 250
}

// Returns the ids of the frames that are set aside, and of those that follow a reset.
fn strays_and_jumps(take frames: List<Frame>) -> (List<Text>, List<Text>) {
  chain = link_all(toy.playback(600, frames))[0]
  (
    chain.strays.map(stray => frames[stray.index].id),
    chain.jumps.map(jump => frames[chain.members[jump.at]].id),
  )
}

fn zeros(id: Str) -> Frame { Frame { ..toy.frame(id, 0), readings: [0, 0, 0] } }

test "it takes three frames to set an end aside" {
  expect strays_and_jumps([toy.frame("a1", 103), zeros("a2")]) == ([], ["a2"])
  expect strays_and_jumps([toy.frame("a0", 100), toy.frame("a1", 103), zeros("a2")]) == (["a2"], [])
}

test "both ends of a recording can be set aside" {
  frames: List<Frame> = [zeros("a0"), toy.frame("a1", 103), toy.frame("a2", 106), zeros("a3")]
  expect strays_and_jumps(frames) == (["a0", "a3"], [])
}

test "a run at the end is kept unless its neighbor agrees with the next frame in" {
  frames: List<Frame> = [toy.frame("a1", 103), zeros("a2"), zeros("a3")]
  expect strays_and_jumps(frames) == ([], ["a2", "a3"])
  expect strays_and_jumps([toy.frame("a0", 100)] + frames) == (["a2", "a3"], [])
}

test "two frames beyond a reset are kept if they agree, though there's damage between them" {
  reset = toy.Zeroed { nine: 105 }
  frames: List<Frame> = [
    toy.frame("a0", 100),
    toy.frame("a1", 103),
    toy.frame("a2", 106, reset),
    zeros("a3"),
    zeros("a4"),
    toy.frame("a5", 115, reset),
  ]
  expect strays_and_jumps(frames) == (["a3", "a4"], ["a2"])
}

test "a sound first frame isn't set aside for the sake of a blank that came down twice" {
  frames: List<Frame> = [
    toy.frame("a0", 100),
    zeros("a1"),
    Frame { ..zeros("a1"), id: "again" },
    toy.frame("a2", 106),
  ]
  expect strays_and_jumps(frames) == (["a1", "again"], [])
}

test "a frame that was set aside doesn't count as the next frame in from the last" {
  frames: List<Frame> = [toy.frame("a0", 100), zeros("a1"), toy.frame("a2", 106), zeros("a3")]
  expect strays_and_jumps(frames) == (["a1", "a3"], [])
}

// Returns a troubled mission whose recordings may be cut short, with a third of their ends damaged.
// Some of its real resets are beside an end frame too.
fn ragged(edit rng: random.Rng) -> Playback {
  var playback = missions.troubled(edit rng)
  length = rng.between(2, 10)
  playback.frames.retain(frame => frame.known_time is not none or (frame.position else 0) < length)
  for recording in recordings(playback.frames) {
    for end in [recording[0], recording[recording.size - 1]] {
      if playback.frames[end].known_time is none and rng.chance(0.3) {
        damage(edit rng, edit playback.frames[end])
      }
    }
  }

  playback
}

// An end frame, the link to its neighbor, and the link from there to the next frame in.
data End { frame: Frame, outer: links.Link, inner: links.Link }

fn ends_of(playback: Playback) -> List<End> {
  var ends = List<End>()
  for recording in recordings(playback.frames) {
    frames = recording.map(index => playback.frames[index])
    if frames.size < 3 or frames[0].position is none { continue }

    steps =
      List.filled_by(frames.size - 1, at => links.between(playback, frames[at], frames[at + 1]))
    ends.push(End { frame: frames[0], outer: steps[0], inner: steps[1] })
    ends.push(End {
      frame: frames[steps.size],
      outer: steps[steps.size - 1],
      inner: steps[steps.size - 2],
    })
  }

  ends
}

test "an end frame whose neighbor agrees with the next is set aside just if it disagrees" {
  var concerns = Map<Text, Int>()
  for seed in 0..200 {
    var rng = random.new(seed)
    playback = ragged(edit rng)
    found = report.unwrap(playback)
    for end in ends_of(playback) {
      if end.inner is not :steady { continue }

      entry = entry_of(found, end.frame)
      concern = "{entry.concern?.name else "none"}"
      if end.frame.known_time is not none or end.outer is :steady {
        expect not concern.starts_with("stray")
      } else {
        expect concern == if end.outer is :unexplained { "stray" } else { "stray_or_reset" }
        expect entry.status() == :unplaced
        concerns.increment(concern)
      }
    }
  }

  expect concerns.size == 2 and concerns.all((_, count) => count > 100)
}

test "with an end frame set aside, the rest is as if it hadn't been played back" {
  var tried = 0
  for seed in 0..100 {
    var rng = random.new(seed)
    playback = ragged(edit rng)
    found = report.unwrap(playback)
    for end in ends_of(playback) {
      if not (entry_of(found, end.frame).concern?.name else "").starts_with("stray") { continue }

      expect_as_if_absent(playback, found, [end.frame])
      tried += 1
    }
  }

  expect tried > 100
}

fn Entry.is_set_aside(self) -> Bool { @concern is some(:stray | :stray_or_reset) }

// Expects the other frames to fare just as they would if these had not been played back.
fn expect_as_if_absent(playback: Playback, found: Report, absent: [Frame]) {
  frames = playback.frames.filter(frame => not absent.has(frame))
  without = report.unwrap(Playback { ..playback, frames })
  expect found.entries.filter(entry => not absent.has(entry.frame)) == without.entries
  expect found.resets == without.resets and found.gaps == without.gaps
  expect found.breaks == without.breaks
}

// True if README.md would call these a run: those from `start` up to `end` among one recording's
// frames.
fn is_run(playback: Playback, frames: [Frame], start: Int, end: Int) -> Bool {
  every at in start..end {
    frames[at].known_time is none
      and (start == 0 or not links.is_steady(playback, frames[start - 1], frames[at]))
      and (end == frames.size or not links.is_steady(playback, frames[at], frames[end]))
      and (at == start
        or frames[at - 1].position == frames[at].position
        or not links.is_steady(playback, frames[at - 1], frames[at]))
  }
}

// Damages the stamps from `start` up to `end`, some of which come down again under another id.
fn damage_run(edit rng: random.Rng, edit playback: Playback, start: Int, end: Int) -> List<Frame> {
  are_blank = rng.chance(0.3)
  var damaged = List<Frame>()
  for edit frame in playback.frames[start..end] {
    if are_blank { frame.readings = [0, 0, 0] } else { damage(edit rng, edit frame) }
    damaged.push(frame)
    if rng.chance(0.2) { damaged.push(Frame { ..frame, id: "{frame.id} again" }) }
  }

  playback.frames = playback.frames[..start] + damaged + playback.frames[end..]
  damaged
}

// True if these frames are a run in their recording. The playback has to be in order.
fn are_a_run(playback: Playback, damaged: [Frame]) -> Bool {
  frames = playback.frames.filter(frame => frame.recording == damaged[0].recording)
  start = frames.find(damaged[0]) else panic("it was played back")
  is_run(playback, frames, start, start + damaged.size)
}

// Unless the frames around a run agree, two of its stamps that do pass for frames beyond a reset.
fn have_a_pair(playback: Playback, damaged: [Frame]) -> Bool {
  any at, later in damaged {
    damaged[..at].any(earlier => {
      earlier.position != later.position and links.is_steady(playback, earlier, later)
    })
  }
}

test "a run of damaged stamps makes no reset, and costs no other frame its time" {
  ppm = each(0, 30)
  var tried = 0
  for seed in 0..400 {
    var rng = random.new(seed)
    var (playback, truth) = missions.mission(edit rng, [])
    if ppm > 0 {
      truth = missions.let_drift(edit rng, edit playback, truth, ppm)
    }

    length = rng.between(1, 8)
    lead = [0, 10 - length, rng.between(1, 9 - length)][rng.below(3)]
    start = 10 * rng.below(6) + lead
    damaged = damage_run(edit rng, edit playback, start, start + length)
    is_at_end = lead == 0 or lead + length == 10
    if not are_a_run(playback, damaged) or (is_at_end and have_a_pair(playback, damaged)) {
      continue
    }

    found = report.unwrap(playback)
    expect found.resets.is_empty() and found.breaks.is_empty()
    for entry in found.entries {
      if damaged.has(entry.frame) {
        frames = playback.frames.filter(frame => frame == entry.frame or not damaged.has(frame))
        alone = entry_of(report.unwrap(Playback { ..playback, frames }), entry.frame)
        expect entry.is_set_aside() and entry == alone
      } else {
        expect keeps_its_time(entry, truth)
      }
    }

    tried += 1
  }

  expect tried > 200
}

test "damaged stamps beside a reset or a reboot cost no other frame its time" {
  ppm = each(0, 30)
  var tried = 0
  for seed in 0..400 {
    var rng = random.new(seed)
    var (playback, truth) = missions.mission(edit rng, [])
    length = rng.between(1, 4)
    start = 10 * rng.between(1, 4) + rng.between(2, 8 - length)
    time = rng.between(truth[start - 1] + 1, truth[start + length])
    zeroed: List<Size> = if rng.chance(0.5) { [0, 1, 2] } else { [rng.below(3)] }
    for index in zeroed { missions.zero(edit rng, edit playback, truth, index, time) }
    if ppm > 0 {
      truth = missions.let_drift(edit rng, edit playback, truth, ppm)
    }

    if agree(playback, start - 1, start + length) { continue }

    damaged = damage_run(edit rng, edit playback, start, start + length)
    if not are_a_run(playback, damaged) or have_a_pair(playback, damaged) { continue }

    found = report.unwrap(playback)
    expect found.resets.any(reset => reset.after == "{start - 1}") and found.breaks.is_empty()
    for entry in found.entries {
      if damaged.has(entry.frame) {
        expect entry.concern is some(:stray_or_reset)
      } else {
        expect keeps_its_time(entry, truth)
      }
    }

    tried += 1
  }

  expect tried > 200
}

// Returns a troubled mission in which up to half of the stamps are damaged.
fn battered(edit rng: random.Rng) -> Playback {
  var playback = ragged(edit rng)
  share = rng.float() / 2
  for edit frame in playback.frames {
    if frame.known_time is none and rng.chance(share) { damage(edit rng, edit frame) }
  }

  for frame in playback.frames.filter(frame => frame.known_time is none and rng.chance(0.1)) {
    playback.frames.push(Frame { ..frame, id: "{frame.id} again" })
  }

  playback
}

test "whatever is set aside, the rest is as if it hadn't been played back" {
  for seed in 0..300 {
    var rng = random.new(seed)
    playback = battered(edit rng)
    found = report.unwrap(playback)
    set_aside = found.entries.filter(entry => entry.is_set_aside()).map(entry => entry.frame)
    expect_as_if_absent(playback, found, set_aside)
  }
}

// True if the frames around a run call for it to be set aside.
fn is_damage(playback: Playback, before: [Frame], after: [Frame]) -> Bool {
  match (before, after) {
    ([.., previous], [next, ..]) => match links.between(playback, previous, next) {
      :steady => true
      :reset(_) => (previous.known_time is not none or is_damage(playback, before, []))
        and (next.known_time is not none or is_damage(playback, [], after))
      :unexplained => false
    }
    ([], [next, beyond, ..]) => links.is_steady(playback, next, beyond)
    ([.., beyond, previous], []) => links.is_steady(playback, beyond, previous)
    else => false
  }
}

// True if two of these frames are at one position and agree.
fn have_twins(playback: Playback, frames: [Frame]) -> Bool {
  any at in 1..frames.size {
    frames[at - 1].position == frames[at].position
      and links.is_steady(playback, frames[at - 1], frames[at])
  }
}

// Twins don't outweigh other twins, since either pair could be the damaged one.
fn is_stalemate(playback: Playback, before: [Frame], run: [Frame], after: [Frame]) -> Bool {
  are_bridged = before.last() is some(previous)
    and after.first() is some(next)
    and links.is_steady(playback, previous, next)
  not are_bridged
    and have_twins(playback, run)
    and (have_twins(playback, before.last_items(2)) or have_twins(playback, after.first_items(2)))
}

test "no run that should be set aside is left in a recording" {
  for seed in 0..1000 {
    var rng = random.new(seed)
    playback = battered(edit rng)
    for chain in link_all(playback) {
      frames = chain.members.map(index => playback.frames[index])
      for start in 0..frames.size {
        for end in start + 1..=frames.size {
          expect not is_run(playback, frames, start, end)
            or not is_damage(playback, frames[..start], frames[end..])
            or is_stalemate(playback, frames[..start], frames[start..end], frames[end..])
        }
      }
    }
  }
}
