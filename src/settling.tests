import random
import ./counters { Counter, Ticks }
import ./input { Frame }
import ./missions { fine_tick, mission, ten_days }
import ./placing
import ./report
import ./toy { Zeroed, frame, known }
import ./true_times { count_doubts, keeps_true_times }
import ./windows { Window }

// Returns each frame's possible seconds, with a ? if they're in doubt.
fn times_of(until: Int, take frames: List<Frame>) -> Text {
  playback = toy.playback(until, frames)
  placing.place(playback, chains.link_all(playback)).placements
    .map(placement => {
      "{toy.seconds(placement.times).map(at => "{at}").join("|")}{if placement.concern is none { "" } else { "?" }}"
    })
    .join(" ")
}

const first_reset = Zeroed { nine: 105 }

test "the other counters carry the time past a reset, and later recordings use the new phase" {
  frames: List<Frame> = [
    known("a0", 100),
    frame("a1", 103),
    frame("a2", 106, first_reset),
    frame("a3", 109, first_reset),
    frame("b0", 400, first_reset),
  ]
  expect times_of(600, frames) == "100 103 106 109 400"
}

test "the old phase is learned too, if the only known frame is after the reset" {
  frames: List<Frame> = [
    frame("z0", 20),
    frame("a0", 100),
    frame("a1", 103),
    frame("a2", 106, first_reset),
    known("a3", 109, first_reset),
  ]
  expect times_of(240, frames) == "20 100 103 106 109"
  expect times_of(600, frames) == "20|251 100 103 106 109"  // The new phase fits z0 at 251 too.
}

test "a reset needs no known frame in its own recording" {
  frames: List<Frame> = [known("z0", 0), frame("a1", 103), frame("a2", 106, first_reset)]
  expect times_of(600, frames) == "0 103 106"
}

test "one reset's new phase places the next" {
  second_reset = Zeroed { nine: 105, eleven: 302 }
  frames: List<Frame> = [
    frame("b0", 300, first_reset),
    frame("b1", 303, second_reset),
    frame("c0", 500, second_reset),
    known("a1", 103),
    frame("a2", 106, first_reset),
  ]
  expect times_of(600, frames) == "300 303 500 103 106"
}

test "a reset that may be in either repeat of the counters keeps both" {
  frames: List<Frame> = [known("z0", 0), frame("a1", 103), frame("a2", 106, first_reset)]
  expect times_of(800, frames).split(' ').list()[1..].all(times => times.contains("|"))
}

test "after a reboot, only the step bounds the time" {
  rebooted = Zeroed { eleven: 159, nine: 159, seven: 159 }
  playback = toy.playback(200, [known("a0", 157), frame("a1", 160, rebooted)])
  expect placing.place(playback, chains.link_all(playback)).placements[1].times.only()
    == Window { first: 159 * toy.second, last: 161 * toy.second }
}

test "two resets that each claim to end the same phase are both doubted" {
  second_reset = Zeroed { nine: 105, eleven: 302 }
  frames: List<Frame> = [
    known("z0", 0),
    frame("a1", 103),
    frame("a2", 106, first_reset),
    frame("b0", 300, first_reset),
    frame("b1", 303, second_reset),
  ]
  expect times_of(690, frames).split(' ').list()[1..].all(times => times.ends_with("?"))
}

test "if a reset can't be placed, only times between agreeing known frames are trusted" {
  lost = Zeroed { nine: 4, seven: 3 }
  frames: List<Frame> = [
    known("z0", 0),
    frame("y0", 10),
    known("x0", 20),
    frame("w0", 30),
    frame("a1", 103, lost),
    frame("a2", 106, Zeroed { ..lost, eleven: 105 }),
  ]
  expect times_of(40, frames) == "0 10 20 30? ? 12?"  // The 12 is a chance fit.
}

fn stamped(id: Str, time_ms: Int, fine_zeroed_ms: Int) -> Frame {
  fine = (time_ms * 1000 / fine_tick - fine_zeroed_ms * 1000 / fine_tick) % 4096
  Frame { ..frame(id, 0), readings: [Ticks(time_ms / 60_000), Ticks(time_ms / 1000), Ticks(fine)] }
}

test "a chance fit to a later phase, half a second from the true one, doesn't fix a frame's time" {
  playback = ten_days([
    Frame { ..stamped("z0", 100_000, 0), known_time: 100 * toy.second },
    stamped("a0", 1_020_000, 0),
    stamped("a1", 1_030_000, 1_029_000),
    stamped("b0", 2_042_600, 1_029_000),
    Frame { ..stamped("b1", 2_053_500, 2_052_500), known_time: 2_053_500_000 },
  ])
  times = placing.place(playback, chains.link_all(playback)).placements[2].times
  expect times.only() is some(window) and window.first <= 1030 * toy.second <= window.last
}

test "through two resets of the finest counter, every frame keeps its true time" {
  for seed in 0..200 {
    var rng = random.new(seed)
    (playback, truth) = mission(edit rng, [1, 3])
    all_chains = chains.link_all(playback)
    expect all_chains.map(chain => chain.jumps.size) == [0, 1, 0, 1, 0, 0]
    expect keeps_true_times(report.unwrap(playback), truth)
  }
}

// One known frame fixes a phase to within the jitter, and a frame's own jitter doubles that.
test "through two resets, frames that share a phase with a known frame are as exact as ever" {
  for seed in 0..200 {
    var rng = random.new(seed)
    playback = mission(edit rng, [1, 3]).0
    placements = placing.place(playback, chains.link_all(playback)).placements
    for placement in placements[..10] + placements[40..] {
      expect placement.times.only() is some(window) and window.last - window.first < 5 * fine_tick
    }
  }
}

// The phase after the first reset is sometimes close enough to the last one to fit by chance.
test "through three resets, a frame keeps its true time or is doubted, and few are doubted" {
  var doubted = 0
  for seed in 0..200 {
    var rng = random.new(seed)
    (playback, truth) = mission(edit rng, [1, 2, 3])
    doubted += count_doubts(report.unwrap(playback), truth)
  }

  expect doubted < 200 * 60 / 10
}

// The last counter has this size, and is stuck on zero. The frames are four seconds apart.
fn stuck_at_zero(size: Int) -> Playback {
  var frames = List.filled_by(5000, at => frame("a{at}", 4 * at, Zeroed { seven: 4 * at }))
  frames[0].known_time = 0
  var playback = Playback { ..toy.playback(20_000, frames), frame_step: Window.at(4 * toy.second) }
  playback.counters[2].size = size
  playback
}

test "a setup that makes every step look like a reset is reported quickly, and trusted nowhere" {
  playback = stuck_at_zero(size: 30_000)
  all_chains = chains.link_all(playback)
  expect all_chains[0].jumps.size == 4999
  expect placing.place(playback, all_chains).placements[1..].all(each => each.concern is not none)
}

test "a stuck counter leaves just the frames for which it happens to be right" {
  playback = stuck_at_zero(size: 7)
  for at, placement in placing.place(playback, chains.link_all(playback)).placements {
    expect toy.seconds(placement.times) == if at % 7 == 0 { [4 * at] } else { List<Int>() }
  }
}

// The fine counter wraps at 1,024 s, so it reads much the same whether it was zeroed or not.
test "a counter that's zeroed in a reboot doesn't carry the time across it" {
  playback = ten_days([
    Frame { ..stamped("a0", 1_015_000, 0), known_time: 1015 * toy.second },
    Frame { ..frame("a1", 0), readings: [0, 1, 64] },  // at 1,025.75 s, a second after the reboot
  ])
  times = placing.place(playback, chains.link_all(playback)).placements[1].times
  expect times.only() is some(window) and window.first <= 1_025_750_000 <= window.last
}

test "through a reboot, every frame keeps its true time, and no reset is listed anywhere else" {
  for seed in 0..500 {
    var rng = random.new(seed)
    var (playback, truth) = mission(edit rng, [])
    later = 10 * rng.between(1, 4) + rng.between(2, 8)
    time = rng.between(truth[later - 1] + 1, truth[later])
    for index in 0..3 { missions.zero(edit rng, edit playback, truth, index, time) }

    found = report.unwrap(playback)
    expect keeps_true_times(found, truth)
    expect found.resets.all(reset => {
      reset.time is not some(span) or span.first <= time <= span.last
    })
  }
}

test "a reset that neighbors show is placed, even if it's too small for known frames to show" {
  counter = Counter { name: "c", size: 256, jitter: 1, microsecond: 1, tick: toy.second }
  truth = [233, 242, 251, 260, 269].map(time => time * toy.second)

  // The counter is zeroed at 253 s, three ticks before it would have wrapped.
  var frames = List<Frame>()
  for position, reading in [234, 242, 250, 8, 15] {
    frames.push(Frame { id: "{position}", recording: "a", position, readings: [reading] })
  }

  for at in [0, 4] { frames[at].known_time = truth[at] }
  playback = Playback {
    ..toy.playback(300, frames),
    frame_step: Window.at(9 * toy.second),
    counters: [counter],
  }

  found = report.unwrap(playback)
  expect found.resets.map(reset => reset.before) == ["3"]
  expect keeps_true_times(found, truth)
}

test "however little a reset moves a counter, every frame keeps its true time if neighbors show it" {
  var shown = 0
  for seed in 0..3000 {
    var rng = random.new(seed)
    jitter = rng.between(1, 2)
    counter = Counter { name: "c", size: 256, jitter, microsecond: 1, tick: toy.second }
    zeroed = 256 + rng.between(-5 * jitter, 5 * jitter)
    start = zeroed * toy.second - rng.between(1, 60 * toy.second)
    truth = List.filled_by(8, at => start + 9 * at * toy.second)
    var frames = List<Frame>()
    for position, time in truth {
      ticks = time / toy.second
      count = (if ticks < zeroed { ticks } else { ticks - zeroed }) + rng.between(-jitter, jitter)
      readings: List<Ticks> = [count.floor_mod(256)]
      frames.push(Frame { id: "{position}", recording: "a", position, readings })
    }

    for at in [0, 7] { frames[at].known_time = truth[at] }
    playback = Playback {
      ..toy.playback(400, frames),
      frame_step: Window.at(9 * toy.second),
      counters: [counter],
    }

    if chains.link_all(playback)[0].jumps.is_empty() { continue }

    expect keeps_true_times(report.unwrap(playback), truth)
    shown += 1
  }

  expect shown > 500
}

// The first reboot leaves each phase known only to several ticks, and the second moves two of them
// by less than that. The frames after any reboot read alike, so the second also fits at the first.
fn two_reboots(from: Int) -> (report.Report, List<Int>) {
  sizes = [251, 241, 239]
  stamps = [
    ("a", 0, 544, 0),
    ("a", 1, 556, 552),
    ("b", 0, 1516, 552),
    ("c", 0, 2232, 552),
    ("c", 1, 2243, 2234),
    ("d", 0, 2908, 2234),
  ]
  truth = stamps.map(((_, _, time, _)) => time * toy.second)
  var frames = List<Frame>()
  for at, (recording, position, time, zeroed) in stamps {
    readings = sizes.map(size => Ticks((time - zeroed) % size))
    frames.push(Frame { id: "{at}", recording, position, readings })
  }

  for at in [0, 5] { frames[at].known_time = truth[at] }
  playback = Playback {
    search: Window { first: from * toy.second, last: 3000 * toy.second },
    frame_step: Window { first: 5 * toy.second, last: 15 * toy.second },
    counters: sizes.map(size => {
      Counter { name: "{size}", size, jitter: 0, microsecond: 1, tick: toy.second }
    }),
    frames,
  }

  (report.unwrap(playback), truth)
}

test "a second reboot isn't mistaken for the first" {
  (found, truth) = two_reboots(from: each(500, 0))
  expect keeps_true_times(found, truth)
}

test "a second reboot that also fits at two places before the first puts every time in doubt" {
  expect two_reboots(from: -15_000_000).0.entries.all(entry => {
    entry.status() is :known
      or entry.concern is some(:unsettled)
      or entry.concern is some(:conflict)
  })
}

// The recorder reboots at 1,015 s and 8,015 s, and the last counter alone resets at 3,015 s.
fn reboot_reset_reboot(until: Int) -> (report.Report, List<Int>) {
  var frames = List<Frame>(), truth = List<Int>()
  for (recording, start, stamps) in [
    ("p", 1000, [[900, 1800, 63_700], [910, 1820, 64_340], [5, 10, 320], [15, 30, 960]]),
    ("q", 3000, [[1985, 3970, 61_504], [1995, 3990, 62_144], [2005, 4010, 320], [2015, 4030, 960]]),
    ("r", 8000, [[6985, 13_970, 56_896], [6995, 13_990, 57_536], [5, 10, 320], [15, 30, 960]]),
  ] {
    for position, stamp in stamps {
      readings = stamp.map(reading => Ticks(reading))
      frames.push(Frame { id: "{frames.size}", recording, position, readings })
      truth.push((start + 10 * position) * toy.second)
    }
  }

  for at in [8, 11] { frames[at].known_time = truth[at] }
  playback = Playback {
    ..ten_days(frames),
    search: Window { first: 0, last: until * toy.second },
    counters: [
      Counter { name: "a", size: 65_521, jitter: 1, microsecond: 1, tick: toy.second },
      Counter { name: "b", size: 65_519, jitter: 1, microsecond: 1, tick: toy.second / 2 },
      Counter { name: "c", size: 65_536, jitter: 2, microsecond: 1, tick: fine_tick },
    ],
  }

  (report.unwrap(playback), truth)
}

test "a reboot isn't placed where another recording shows that the counters read differently" {
  (found, truth) = reboot_reset_reboot(until: 8100)
  expect keeps_true_times(found, truth)
  expect found.entries.all(entry => entry.status() is :known | :solved)
  expect found.resets.map(reset => reset.before) == ["2", "6", "10"]
}

// Up to four recordings each see a reboot, or a reset of the coarse counter, and the known frames
// are anywhere. In half of the missions the counters started together, as they do after a reboot.
fn restless(edit rng: random.Rng, ppm: Int) -> (Playback, List<Int>) {
  var (playback, truth) = mission(edit rng, [])
  if rng.chance(0.5) {
    for index in 0..3 { missions.zero(edit rng, edit playback, truth, index, 0) }
  }

  var recordings: List<Int> = [0, 1, 2, 3, 4, 5]
  rng.shuffle(edit recordings)
  for recording in recordings[..rng.between(2, 4)].sorted() {
    later = 10 * recording + rng.between(2, 8)
    time = rng.between(truth[later - 1] + 1, truth[later])
    for index in 0..if rng.chance(0.6) { 3 } else { 1 } {
      missions.zero(edit rng, edit playback, truth, index, time)
    }
  }

  for edit frame in playback.frames { frame.known_time = none }
  for _ in 0..rng.between(1, 3) {
    at = rng.below(60)
    playback.frames[at].known_time = truth[at]
  }

  playback.search.last = truth[59] + rng.between(100, 100_000) * toy.second
  if ppm > 0 {
    truth = missions.let_drift(edit rng, edit playback, truth, ppm)
  }

  (playback, truth)
}

test "through several reboots, a frame keeps its true time or is doubted, and most aren't doubted" {
  ppm = each(0, 1)
  var doubted = 0
  for seed in 0..400 {
    var rng = random.new(seed)
    (playback, truth) = restless(edit rng, ppm)
    doubted += count_doubts(report.unwrap(playback), truth)
  }

  expect doubted < 400 * 60 / 2
}

// A frame at this second, of counters that were all zeroed at that one.
fn since_reboot(id: Int, recording: Str, position: Int, time: Int, zeroed: Int) -> Frame {
  readings = ten_days([]).counters.map(counter => {
    ticks = counter.ticks_at(time * toy.second) - counter.ticks_at(zeroed * toy.second)
    Ticks(ticks % counter.size)
  })

  Frame { id: "{id}", recording, position, readings }
}

// Recording a is known, and sees a reboot at 6,055 s, after 5,040 s of running. Recording b sees
// the reboot at `rebooted`, after `uptime` seconds of running.
fn two_witnesses(rebooted: Int, uptime: Int, from: Int = 0) -> (report.Report, List<Int>) {
  var frames = List<Frame>(), truth = List<Int>()
  for (recording, reboot, ran) in [("a", 6055, 5040), ("b", rebooted, uptime)] {
    for position in 0..4 {
      time = reboot - 15 + 10 * position
      zeroed = if time < reboot { reboot - ran } else { reboot }
      frames.push(since_reboot(frames.size, recording, position, time, zeroed))
      truth.push(time * toy.second)
    }
  }

  for at in [0, 3] { frames[at].known_time = truth[at] }
  search = Window { first: from * toy.second, last: 6100 * toy.second }
  (report.unwrap(Playback { ..ten_days(frames), search }), truth)
}

test "two recordings saw the same reboot only if they fit together on both sides of it" {
  for uptime in [6000, 20_000] + List.filled_by(60, at => 5010 + at) {
    if (uptime - 5040).abs() <= 4 { continue }  // The step and the jitter allow this much.

    (found, truth) = two_witnesses(rebooted: 1015, uptime)
    expect keeps_true_times(found, truth)
    expect found.entries.all(entry => entry.status() is :known | :solved)
  }
}

test "a recording that fits two reboots, each after as long running, keeps both times" {
  (found, truth) = two_witnesses(rebooted: each(1015, 6055), uptime: 5040)
  expect keeps_true_times(found, truth)
  expect found.entries.count(entry => entry.status() is :ambiguous) == 4
}

test "two recordings that can only have seen the same reboot are both solved" {
  (found, truth) = two_witnesses(rebooted: 6055, uptime: 5040, from: 1015)
  expect keeps_true_times(found, truth)
  expect found.entries.all(entry => entry.status() is :known | :solved)
}

// The counters of the first recording read as they would 905 s after any reboot.
test "a reboot that may have come before or after another keeps both times" {
  var frames = List<Frame>(), truth = List<Int>()
  for (recording, start, before, after) in [("p", 1000, 95, 1015), ("r", 8000, 1015, 8015)] {
    for position in 0..4 {
      time = start + 10 * position
      zeroed = if position < 2 { before } else { after }
      frames.push(since_reboot(frames.size, recording, position, time, zeroed))
      truth.push(time * toy.second)
    }
  }

  for at in [4, 7] { frames[at].known_time = truth[at] }
  search = Window { first: 0, last: 9000 * toy.second }
  found = report.unwrap(Playback { ..ten_days(frames), search })
  expect keeps_true_times(found, truth)
  expect found.entries.count(entry => entry.status() is :ambiguous) == 4
}
