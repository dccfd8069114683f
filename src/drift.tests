fn is_allowed(drift: Drift, step: Int, advance: Int) -> Bool {
  gain = (advance - step).abs()
  gain == 0 or i128(gain - 1) * trillion < i128(step.abs()) * drift.parts
}

test "a gain or loss is rounded up to a microsecond" {
  drift = Drift { parts: 1_000_000_000 }
  expect drift.advances_over(Window.at(0)) == Window.at(0)
  expect drift.advances_over(Window.at(1000)) == Window { first: 999, last: 1001 }
  expect drift.advances_over(Window.at(1001)) == Window { first: 999, last: 1003 }
  expect drift.advances_over(Window.at(-1001)) == Window { first: -1003, last: -999 }
}

test "the steps for an advance are just those that allow it, forward or backward" {
  drift = Drift { parts: each(0, 1, 333_333_333, 1_000_000_000) }
  near = each(0, 1000, -3000, 200_000_000_000_000_000)
  for advance in near - 5..=near + 5 {
    [steps] = drift.steps_for(Times.of(Window.at(advance))).windows else panic("it's one window")
    expect is_allowed(drift, steps.first, advance) and is_allowed(drift, steps.last, advance)
    expect not is_allowed(drift, steps.first - 1, advance)
    expect not is_allowed(drift, steps.last + 1, advance)
  }
}
