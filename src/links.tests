import ./toy { Zeroed, frame }

fn describe(earlier: Frame, later: Frame) -> Text {
  match between(toy.playback(600, []), earlier, later) {
    :steady => "steady"
    :reset(explanations) => "{explanations.map(each => each.reset)}"
    :unexplained => "unexplained"
  }
}

test "neighbors are steady across any wrap" {
  time = each(0..22)
  expect describe(frame("a0", time), frame("a1", time + each(2, 3, 4))) == "steady"
}

test "the counter that the others disagree with is the one that reset" {
  expect describe(frame("a0", 103), frame("a1", 106, Zeroed { nine: 105 })) == "[[1]]"
}

test "a reboot resets every counter" {
  rebooted = Zeroed { eleven: 159, nine: 159, seven: 159 }
  expect describe(frame("a0", 157), frame("a1", 160, rebooted)) == "[[0, 1, 2]]"
}

test "if either of two counters could be to blame, both are kept" {
  earlier = Frame { ..frame("a0", 0), readings: [0, 8, 4] }
  later = Frame { ..frame("a1", 0), readings: [2, 2, 1] }
  expect describe(earlier, later) == "[[2], [0]]"
}

test "a reading that's too high to follow a reset is unexplained" {
  expect describe(frame("a0", 100), frame("a1", 103, Zeroed { eleven: 94 })) == "unexplained"
}
