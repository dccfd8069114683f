// The first and last frames of a recording, whose damage can't be told from a reset.
import random
import ./entries { Entry }
import ./missions
import ./report { Report }
import ./toy

fn entry_of(found: Report, frame: Frame) -> Entry {
  [entry] = found.entries.filter(each => each.frame == frame) else panic("it's listed once")
  entry
}

// Fills the stamp with zeros, or changes one reading to zero, by one bit or to anything.
fn damage(edit rng: random.Rng, edit frame: Frame) {
  at = rng.below(3)
  match rng.below(4) {
    0 => frame.readings = [0, 0, 0]
    1 => frame.readings[at] = 0
    2 => frame.readings[at] = frame.readings[at] ^ (1 << rng.below(12))
    else => frame.readings[at] = rng.below(4096)
  }
}

test "an end stamp that disagrees with its neighbor makes no reset, and costs no other its time" {
  var tried = 0
  for seed in 0..600 {
    var rng = random.new(seed)
    var (playback, truth) = missions.mission(edit rng, [])
    first = 10 * rng.below(6)
    (end, earlier) = if rng.chance(0.5) { (first, first) } else { (first + 9, first + 8) }
    damage(edit rng, edit playback.frames[end])
    if playback.frames[end].known_time is not none or is_steady(playback, earlier, earlier + 1) {
      continue
    }

    found = report.unwrap(playback)
    expect found.resets.is_empty() and found.breaks.is_empty()
    for index, frame in playback.frames {
      entry = entry_of(found, frame)
      if index == end {
        expect entry.status() == :unplaced
      } else {
        expect entry.concern is none
        expect entry.times.windows.any(window => window.first <= truth[index] <= window.last)
      }
    }

    tried += 1
  }

  expect tried > 500
}

test "through a real reset or reboot beside an end frame, only that frame may lose its true time" {
  var set_aside = 0
  for seed in 0..500 {
    var rng = random.new(seed)
    var (playback, truth) = missions.mission(edit rng, [])
    first = 10 * rng.between(1, 4)
    (end, later) = if rng.chance(0.5) { (first, first + 1) } else { (first + 9, first + 9) }
    time = rng.between(truth[later - 1] + 1, truth[later])
    zeroed: List<Size> = if rng.chance(0.5) { [0, 1, 2] } else { [rng.below(3)] }
    for index in zeroed { missions.zero(edit rng, edit playback, truth, index, time) }
    if is_steady(playback, later - 1, later) { continue }
    if rng.chance(0.3) { playback.frames[end].known_time = truth[end] }

    found = report.unwrap(playback)
    expect not found.resets.is_empty()
    expect found.resets.all(
      reset => reset.time is not some(span) or span.first <= time <= span.last
    )
    for index, frame in playback.frames {
      entry = entry_of(found, frame)
      if index == end and frame.known_time is none {
        expect entry.concern is some(:stray_or_reset)
        set_aside += 1
      } else {
        expect entry.concern is none
        expect entry.times.windows.any(window => window.first <= truth[index] <= window.last)
      }
    }
  }

  expect set_aside > 250
}

// Returns the ids of the frames that are set aside, and of those that follow a reset.
fn strays_and_jumps(take frames: List<Frame>) -> (List<Text>, List<Text>) {
  chain = link_all(toy.playback(600, frames))[0]
  (
    chain.strays.map(stray => frames[stray.index].id),
    chain.jumps.map(jump => frames[chain.members[jump.at]].id),
  )
}

fn zeros(id: Str) -> Frame { Frame { ..toy.frame(id, 0), readings: [0, 0, 0] } }

test "it takes three frames to set an end aside" {
  expect strays_and_jumps([toy.frame("a1", 103), zeros("a2")]) == ([], ["a2"])
  expect strays_and_jumps([toy.frame("a0", 100), toy.frame("a1", 103), zeros("a2")]) == (["a2"], [])
}

test "both ends of a recording can be set aside" {
  frames: List<Frame> = [zeros("a0"), toy.frame("a1", 103), toy.frame("a2", 106), zeros("a3")]
  expect strays_and_jumps(frames) == (["a0", "a3"], [])
}

test "a last frame is kept if its neighbor disagrees with the next frame in" {
  frames: List<Frame> = [toy.frame("a0", 100), toy.frame("a1", 103), zeros("a2"), zeros("a3")]
  expect strays_and_jumps(frames) == ([], ["a2", "a3"])
}

test "a frame that was set aside doesn't count as the next frame in from the last" {
  frames: List<Frame> = [toy.frame("a0", 100), zeros("a1"), toy.frame("a2", 106), zeros("a3")]
  expect strays_and_jumps(frames) == (["a1", "a3"], [])
}

// Returns a troubled mission whose recordings may be cut short, with a third of their ends damaged.
// Some of its real resets are beside an end frame too.
fn ragged(edit rng: random.Rng) -> Playback {
  var playback = missions.troubled(edit rng)
  length = rng.between(2, 10)
  playback.frames.retain(frame => frame.known_time is not none or (frame.position else 0) < length)
  for recording in recordings(playback.frames) {
    for end in [recording[0], recording[recording.size - 1]] {
      if playback.frames[end].known_time is none and rng.chance(0.3) {
        damage(edit rng, edit playback.frames[end])
      }
    }
  }

  playback
}

// An end frame, the link to its neighbor, and the link from there to the next frame in.
data End { frame: Frame, outer: links.Link, inner: links.Link }

fn ends_of(playback: Playback) -> List<End> {
  var ends = List<End>()
  for recording in recordings(playback.frames) {
    frames = recording.map(index => playback.frames[index])
    if frames.size < 3 or frames[0].position is none { continue }

    steps =
      List.filled_by(frames.size - 1, at => links.between(playback, frames[at], frames[at + 1]))
    ends.push(End { frame: frames[0], outer: steps[0], inner: steps[1] })
    ends.push(End {
      frame: frames[steps.size],
      outer: steps[steps.size - 1],
      inner: steps[steps.size - 2],
    })
  }

  ends
}

test "an end frame whose neighbor agrees with the next is set aside just if it disagrees" {
  var concerns = Map<Text, Int>()
  for seed in 0..200 {
    var rng = random.new(seed)
    playback = ragged(edit rng)
    found = report.unwrap(playback)
    for end in ends_of(playback) {
      if end.inner is not :steady { continue }

      entry = entry_of(found, end.frame)
      concern = "{entry.concern?.name else "none"}"
      if end.frame.known_time is not none or end.outer is :steady {
        expect not concern.starts_with("stray")
      } else {
        expect concern == if end.outer is :unexplained { "stray" } else { "stray_or_reset" }
        expect entry.status() == :unplaced
        concerns.increment(concern)
      }
    }
  }

  expect concerns.size == 2 and concerns.all((_, count) => count > 100)
}

test "with an end frame set aside, the rest is as if it hadn't been played back" {
  var tried = 0
  for seed in 0..100 {
    var rng = random.new(seed)
    playback = ragged(edit rng)
    found = report.unwrap(playback)
    for end in ends_of(playback) {
      if not (entry_of(found, end.frame).concern?.name else "").starts_with("stray") { continue }

      frames = playback.frames.filter(frame => frame != end.frame)
      without = report.unwrap(Playback { ..playback, frames })
      expect found.entries.filter(entry => entry.frame != end.frame) == without.entries
      expect found.resets == without.resets and found.gaps == without.gaps
      expect found.breaks == without.breaks
      tried += 1
    }
  }

  expect tried > 100
}
