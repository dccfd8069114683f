import random
import ./counters { Ticks }
import ./input { Frame }
import ./missions
import ./report
import ./toy { Zeroed, frame, known, second }
import ./true_times { true_time }

fn resets_in(playback: Playback) -> List<Text> {
  report.unwrap(playback).resets.map(reset => {
    "{reset.counters.map(names => names.join("+")).join("/")} {reset.after} {reset.before}"
  })
}

fn resets_of(until: Int, take frames: List<Frame>) -> List<Text> {
  resets_in(toy.playback(until, frames))
}

test "a wrap isn't a reset" {
  expect resets_of(99, [known("a0", 8), frame("a1", 11), frame("a2", 14), known("b0", 95)]) == []
}

test "known frames that disagree show a reset, which the frames between them narrow down" {
  reset = Zeroed { nine: 40 }
  ends: List<Frame> = [known("a0", 5), known("d0", 70, reset)]
  expect resets_of(70, ends) == ["nine a0 d0"]

  between: List<Frame> = [frame("c0", 50, reset), frame("b0", 30), frame("b1", 33)]
  expect resets_of(70, ends + between) == ["nine b1 c0"]
  expect report.unwrap(toy.playback(70, ends + between)).resets[0].time
    == Window { first: 33 * second, last: 51 * second - 1 }
}

test "each counter's resets are found, in order of time" {
  frames: List<Frame> = [
    known("a0", 5),
    known("b0", 30, Zeroed { seven: 20 }),
    known("c0", 60, Zeroed { seven: 50, eleven: 50 }),
  ]
  expect resets_of(70, frames) == ["seven a0 b0", "eleven b0 c0", "seven b0 c0"]
}

test "an ambiguous frame is no evidence of where a reset was" {
  frames: List<Frame> = [known("a0", 10), frame("b0", 100), known("c0", 680, Zeroed { nine: 300 })]
  expect resets_of(690, frames) == ["nine a0 c0"]
}

test "neighbors show a reset with no known frame after it" {
  reset = Zeroed { nine: 105 }
  frames: List<Frame> = [known("a0", 100), frame("a1", 103), frame("a2", 106, reset)]
  expect resets_of(120, frames + [frame("a3", 109, reset)]) == ["nine a1 a2"]
}

test "a reset that neighbors and known frames both show is reported once" {
  reset = Zeroed { nine: 105 }
  frames: List<Frame> = [known("a0", 100), frame("a1", 103), frame("a2", 106, reset)]
  expect resets_of(120, frames + [frame("a3", 109, reset), known("b0", 119, reset)])
    == ["nine a1 a2"]
}

test "one damaged stamp isn't taken for two resets" {
  frames: List<Frame> = [known("a0", 94), frame("a1", 97, Zeroed { nine: 96 }), frame("a2", 100)]
  expect resets_of(120, frames) == []
}

// One counter tells the second. The other has a tick of jitter, and reads `error` ticks too high.
fn off_by(error: Int, id: Str, time: Int) -> Frame {
  Frame { ..frame(id, time), readings: [Ticks(time), Ticks(time + error)] }
}

fn known_off_by(error: Int, id: Str, time: Int) -> Frame {
  Frame { ..off_by(error, id, time), known_time: time * second }
}

fn jittery_resets(take frames: List<Frame>) -> List<Text> {
  exact = Counter { name: "exact", size: 100, jitter: 0, microsecond: 1, tick: second }
  loose = Counter { ..exact, name: "loose", jitter: 1 }
  resets_in(Playback { ..toy.playback(99, frames), counters: [exact, loose] })
}

test "one stamp that's just beyond its jitter isn't taken for a reset, but two in a row are" {
  sound: List<Frame> = [known_off_by(0, "a0", 0), off_by(1, "b0", 10), off_by(1, "c0", 20)]
  expect jittery_resets(sound + [off_by(-2, "d0", 30)]) == []
  expect jittery_resets(sound + [off_by(-2, "d0", 30), off_by(1, "e0", 40)]) == []
  expect jittery_resets(sound + [off_by(-2, "d0", 30), off_by(-2, "e0", 40)]) == ["loose c0 d0"]
}

test "a damaged stamp adds no reset to one that known frames show" {
  frames: List<Frame> = [
    known_off_by(0, "a0", 0),
    off_by(1, "b0", 10),
    off_by(-2, "c0", 20),
    off_by(1, "d0", 30),
    off_by(0, "e0", 40),
    off_by(0, "f0", 50),
    known_off_by(-70, "g0", 80),
  ]
  expect jittery_resets(frames) == ["loose f0 g0"]
}

test "two known frames at one time are both evidence, whichever is listed first" {
  (agrees, disagrees) = each(("b0", "c0"), ("c0", "b0"))
  frames: List<Frame> = [
    known_off_by(0, "a0", 0),
    known_off_by(-2, agrees, 50),
    known_off_by(-4, disagrees, 50),
  ]
  expect jittery_resets(frames) == ["loose a0 {disagrees}"]
}

// A frame's window allows over half of the short counter's phases, so two can meet at both ends.
fn short_resets(size: Int, until: Int, take frames: List<Frame>) -> List<Text> {
  slow = Counter { name: "slow", size: 1000, jitter: 0, microsecond: 1, tick: 5 * second }
  short = Counter { name: "short", size, jitter: 2, microsecond: 1, tick: second }
  resets_in(Playback { ..toy.playback(until, frames), counters: [slow, short] })
}

test "a short counter with much jitter is followed past a reset" {
  frames: List<Frame> = [
    Frame { ..known("a0", 7), readings: [1, 3] },
    Frame { ..known("b0", 19), readings: [3, 4] },
    Frame { ..frame("c0", 0), readings: [6, 3] },
    Frame { ..frame("d0", 0), readings: [7, 1] },
    Frame { ..known("e0", 62), readings: [12, 0] },
  ]
  expect short_resets(14, 93, frames) == ["short b0 d0"]
}

test "known frames that disagree about a short counter show a reset, whatever lies between them" {
  frames: List<Frame> = [
    Frame { ..known("a0", 27), readings: [5, 6] },
    Frame { ..frame("b0", 0), readings: [17, 13] },
    Frame { ..frame("c0", 0), readings: [21, 10] },
    Frame { ..frame("d0", 0), readings: [27, 13] },
    Frame { ..known("e0", 158), readings: [31, 10] },
  ]
  expect short_resets(15, 217, frames) == ["short a0 b0", "short c0 e0"]
}

// Between the two resets, b0 fits the first phase by chance, at 0 s.
test "doubtful frames give their reset no time" {
  frames: List<Frame> = [
    known("z0", 0),
    frame("a1", 103),
    frame("a2", 106, Zeroed { nine: 105 }),
    frame("b0", 231, Zeroed { nine: 105 }),
    frame("b1", 234, Zeroed { nine: 233 }),
  ]
  found = report.unwrap(toy.playback(340, frames))
  expect found.resets.map(reset => (reset.before, reset.time)) == [("a2", none), ("b1", none)]
}

test "a reset has a time just if its frames are known or solved, and they really lie within it" {
  for seed in 0..200 {
    var rng = random.new(seed)
    (playback, truth) = missions.mission(edit rng, [1, 2, 3])
    found = report.unwrap(playback)
    for reset in found.resets {
      ends = found.entries.filter(entry => [reset.after, reset.before].has(entry.frame.id))
      expect (reset.time is not none) == ends.all(entry => entry.status() is :known | :solved)
      span = reset.time else continue
      for entry in ends {
        expect span.first <= true_time(entry.frame, truth) <= span.last
      }
    }
  }
}

test "with drift, known frames give each counter that must have reset its own row" {
  frames: List<Frame> = [
    known("a0", 5),
    known("b0", 30, Zeroed { seven: 20 }),
    known("c0", 60, Zeroed { seven: 50, eleven: 50 }),
  ]
  expect resets_in(toy.drifting(70, frames)) == ["seven a0 b0", "eleven b0 c0", "seven b0 c0"]
}

// Over 3,000 s the clock may gain or lose 3 s, so either counter could be the one that's right.
test "with drift, known frames that don't show which counter reset list each choice" {
  long = Counter { name: "long", size: 100, jitter: 0, microsecond: 1, tick: second }
  frames: List<Frame> = [
    Frame { ..known("a0", 0), readings: [0, 0] },
    Frame { ..known("b0", 3000), readings: [2, 48] },
  ]
  counters = [long, Counter { ..long, name: "short", size: 50 }]
  expect resets_in(Playback { ..toy.drifting(3000, frames), counters }) == ["short/long a0 b0"]
}

test "with drift, the frames between known frames still narrow a reset down" {
  reset = Zeroed { nine: 40 }
  frames: List<Frame> = [
    known("a0", 5),
    frame("b0", 30),
    frame("b1", 33),
    frame("c0", 50, reset),
    known("d0", 70, reset),
  ]
  expect resets_in(toy.drifting(70, frames)) == ["nine b1 c0"]
}
