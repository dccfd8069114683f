import ./input { Frame }
import ./report
import ./toy { Zeroed, frame, known }

// Forgets the frames' positions, and lists them as they're reported. Recordings last up to 20 s.
fn timeline(until: Int, frames: [Frame]) -> Text {
  playback = Playback {
    ..toy.playback(until, frames.map(each => Frame { ..each, position: none })),
    longest_recording: 20 * toy.second,
  }

  report.unwrap(playback).entries
    .map(entry => {
      "{entry.frame.id}{toy.seconds(entry.times)}{if entry.concern is none { "" } else { "?" }}"
    })
    .join(" ")
}

test "the counters alone put a recording in order" {
  frames = [frame("a0", 812), frame("a1", 797), known("a2", 803), frame("a3", 800)]
  expect timeline(2000, frames) == "a1[797] a3[800] a2[803] a0[812]"
}

test "a later frame narrows an earlier one, and times that all can share are kept" {
  frames = [known("z0", 0), frame("a0", 100), frame("a1", 115)]
  expect timeline(800, frames) == "z0[0] a0[100] a1[115]"
  expect timeline(900, frames) == "z0[0] a0[100, 793] a1[115, 808]"
}

test "a frame that's too far from the rest is doubted, and so are they unless one is known" {
  expect timeline(600, [known("a0", 0), frame("a1", 3), frame("a2", 60)]) == "a0[0] a1[3] a2[60]?"
  expect timeline(600, [known("z0", 0), frame("a1", 3), frame("a2", 60)]) == "z0[0] a1[3]? a2[60]?"
}

test "a reset between known frames is handled inside such a recording" {
  reset = Zeroed { nine: 105 }
  frames = [known("a0", 100), frame("a1", 106, reset), frame("a2", 103), known("a3", 112, reset)]
  expect timeline(600, frames) == "a0[100] a2[103] a1[106] a3[112]"
}
