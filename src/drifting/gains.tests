import ../input { Frame }
import ../toy { Zeroed, known, second }

fn pairs(take frames: List<Frame>) -> List<Text> {
  between_known(toy.drifting(600, frames)).map(gain => "{gain.after} {gain.before}")
}

test "known frames are paired in order of time, and then of id" {
  frames: List<Frame> = [known("a0", 90), known("d0", 50), known("c0", 50), known("b0", 10)]
  expect pairs(frames) == ["b0 c0", "c0 d0", "d0 a0"]
  expect pairs(frames[..1]) == []
}

test "two known frames that don't fit each other have no row" {
  reset = Zeroed { nine: 30 }
  expect pairs([known("a0", 10), known("b0", 50, reset), known("c0", 90, reset)]) == ["b0 c0"]
}

// The counters repeat every 693 s, and the drift allows 1,000 s either way.
test "a gain spans every repeat of the counters that the drift allows" {
  [gain] = between_known(toy.drifting(1_000_000, [known("a0", 0), known("b0", 1_000_000)]))
    else panic("they fit")
  expect gain.amount == Window { first: -694 * second + 1, last: 694 * second - 1 }
}
