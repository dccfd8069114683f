import ./true_times { holds }

type Few = Int where 1 <= it <= 4
type Small = Int where -30 <= it <= 30
type Width = Int where 0 <= it <= 12

// A counter that's small enough to try at every time and phase.
data Toy { extra_size: Width, has_jitter: Bool, microsecond: Few, tick: Few }

fn Toy.counter(self) -> Counter {
  jitter = if @has_jitter { 1 } else { 0 }
  Counter {
    name: "toy",
    size: 4 * jitter + 2 + @extra_size,
    jitter,
    microsecond: @microsecond,
    tick: @tick,
  }
}

fn may_show(counter: Counter, reading: Int, time: Int, phase: Int) -> Bool {
  count = (time * counter.microsecond).floor_div(counter.tick) - phase
  any error in -counter.jitter..=counter.jitter {
    (count + error).floor_mod(counter.size) == reading
  }
}

fn is_on(counter: Counter, arc: Arc, phase: Int) -> Bool {
  (phase - arc.start).floor_mod(counter.size) <= arc.width
}

test "three counters that wrap at 3, 5 and 7 solve Sunzi's problem" {
  var times = Times.of(Window { first: 0, last: 2099 })
  for (size, reading) in [(3, 2), (5, 3), (7, 2)] {
    counter = Counter { name: "c", size, jitter: 0, microsecond: 1, tick: 10 }
    times = counter.times_showing(reading, counter.phases_showing(0, Window.at(0)), times)
  }

  expect times.windows == [Window { first: 230, last: 239 }, Window { first: 1280, last: 1289 }]
}

test "the times for a reading are those that some phase reproduces" (
  toy: Toy,
  count: u8,
  start: Small,
  width: Few,
) {
  counter = toy.counter()
  reading = Int(count) % counter.size
  searched = Times.of(Window { first: -40, last: 40 })
  found = counter.times_showing(reading, Arc { start, width: width - 1 }, searched)
  for time in -42..=42 {
    is_possible = any phase in start..start + width { may_show(counter, reading, time, phase) }
    expect holds(found, time) == (holds(searched, time) and is_possible)
  }
}

test "the phases for a reading are those that reproduce it" (toy: Toy, count: u8, time: Small) {
  counter = toy.counter()
  reading = Int(count) % counter.size
  phases = counter.phases_showing(reading, Window.at(time))
  for phase in 0..counter.size {
    expect is_on(counter, phases, phase) == may_show(counter, reading, time, phase)
  }
}

test "no phase that's on two arcs is lost" (toy: Toy, a: (Small, Width), b: (Small, Width)) {
  counter = toy.counter()
  first = Arc { start: a.0, width: a.1 }
  second = Arc { start: b.0, width: b.1 }
  common = counter.common_phases(first, second)
  for phase in 0..counter.size {
    is_on_both = is_on(counter, first, phase) and is_on(counter, second, phase)
    is_kept = common is some(arc) and is_on(counter, arc, phase)
    if is_on_both or a.1 + b.1 < counter.size { expect is_kept == is_on_both }
  }
}

test "a step is steady, or allows a reset, just when some start shows it" (toy: Toy, a: u8, b: u8) {
  counter = toy.counter()
  (from, to) = (Int(a) % counter.size, Int(b) % counter.size)
  steps = Times.of(Window { first: 0, last: 20 })
  steady = counter.steady_steps(from, to, steps)
  with_reset = counter.steps_with_reset(to, steps)
  for step in 0..=20 {
    var is_steady = false, allows_reset = false
    for start in 0..counter.tick {
      for phase in 0..counter.size {
        if may_show(counter, from, start, phase) and may_show(counter, to, start + step, phase) {
          is_steady = true
        }
      }

      first_tick = start * counter.microsecond / counter.tick
      for zeroed_at in first_tick..=(start + step) * counter.microsecond / counter.tick {
        if step > 0 and may_show(counter, to, start + step, zeroed_at) { allows_reset = true }
      }
    }

    expect holds(steady, step) == is_steady and holds(with_reset, step) == allows_reset
  }
}
