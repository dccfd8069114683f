import ./true_times { holds }

type Small = Int where -12 <= it <= 12

fn window_of(ends: (Small, Small)) -> Window {
  Window { first: min(ends.0, ends.1), last: max(ends.0, ends.1) }
}

fn set_of(ends: [(Small, Small)]) -> WindowSet {
  WindowSet.of_all(ends.map(pair => window_of(pair)))
}

test "windows that touch are one possibility, and others stay apart" {
  expect set_of([(7, 9), (0, 2), (3, 5)]).windows == [window_of((0, 5)), window_of((7, 9))]
  expect set_of([(0, 9), (2, 3)]).only() == window_of((0, 9))
  expect set_of([(0, 0), (2, 2)]).only() is none
}

test "each operation agrees with trying every time" (
  left: List<(Small, Small)>,
  right: List<(Small, Small)>,
  step: (Small, Small),
) {
  a = set_of(left)
  b = set_of(right)
  lengths = window_of(step)
  for time in -25..=25 {
    expect holds(a, time) == left.any(((x, y)) => min(x, y) <= time <= max(x, y))
    expect holds(a.union(b), time) == (holds(a, time) or holds(b, time))
    expect holds(a.intersection(b), time) == (holds(a, time) and holds(b, time))
    expect holds(a.within(lengths), time) == (holds(a, time) and holds(WindowSet.of(lengths), time))
    expect holds(a.without(b), time) == (holds(a, time) and not holds(b, time))
    expect holds(a.reversed(), time) == holds(a, -time)
    expect holds(a.after(lengths), time)
      == any length in lengths.first..=lengths.last { holds(a, time - length) }
  }
}
