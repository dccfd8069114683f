import ./placing
import ./toy { Zeroed, frame, known }

// Returns each frame's possible seconds, with a ? if they're in doubt.
fn times_of(until: Int, take frames: List<Frame>) -> Text {
  playback = toy.playback(until, frames)
  placing.place(playback, chains.link_all(playback)).placements
    .map(placement => {
      "{toy.seconds(placement.times).map(at => "{at}").join("|")}{if placement.concern is none { "" } else { "?" }}"
    })
    .join(" ")
}

const first_reset = Zeroed { nine: 105 }

test "the other counters carry the time past a reset, and later recordings use the new phase" {
  frames: List<Frame> = [
    known("a0", 100),
    frame("a1", 103),
    frame("a2", 106, first_reset),
    frame("b0", 400, first_reset),
  ]
  expect times_of(600, frames) == "100 103 106 400"
}

test "the old phase is learned too, if the only known frame is after the reset" {
  frames: List<Frame> = [
    frame("z0", 20),
    frame("a1", 103),
    frame("a2", 106, first_reset),
    known("a3", 109, first_reset),
  ]
  expect times_of(240, frames) == "20 103 106 109"
  expect times_of(600, frames) == "20|251 103 106 109"  // The new phase fits z0 at 251 too.
}

test "a reset needs no known frame in its own recording" {
  frames: List<Frame> = [known("z0", 0), frame("a1", 103), frame("a2", 106, first_reset)]
  expect times_of(600, frames) == "0 103 106"
}

test "one reset's new phase places the next" {
  second_reset = Zeroed { nine: 105, eleven: 302 }
  frames: List<Frame> = [
    frame("b0", 300, first_reset),
    frame("b1", 303, second_reset),
    frame("c0", 500, second_reset),
    known("a1", 103),
    frame("a2", 106, first_reset),
  ]
  expect times_of(600, frames) == "300 303 500 103 106"
}

test "a reset that may be in either repeat of the counters keeps both" {
  frames: List<Frame> = [known("z0", 0), frame("a1", 103), frame("a2", 106, first_reset)]
  expect times_of(800, frames).split(' ').list()[1..].all(times => times.contains("|"))
}

test "after a reboot, only the step bounds the time" {
  rebooted = Zeroed { eleven: 159, nine: 159, seven: 159 }
  playback = toy.playback(200, [known("a0", 157), frame("a1", 160, rebooted)])
  expect placing.place(playback, chains.link_all(playback)).placements[1].times.only()
    == Window { first: 159 * toy.second, last: 161 * toy.second }
}

test "two resets that each claim to end the same phase are both doubted" {
  second_reset = Zeroed { nine: 105, eleven: 302 }
  frames: List<Frame> = [
    known("z0", 0),
    frame("a1", 103),
    frame("a2", 106, first_reset),
    frame("b0", 300, first_reset),
    frame("b1", 303, second_reset),
  ]
  expect times_of(690, frames).split(' ').list()[1..].all(times => times.ends_with("?"))
}
