// The remainder equation of one counter.
//
// A counter's ticks are evenly spaced from time zero. Its phase is the tick at which it reads zero,
// so its true count at `time` is `ticks_at(time) - phase`, modulo its size. A reset changes the
// phase, and doesn't move the ticks.
import ./windows { Times, Window, WindowSet }

part proofs/counters

pub type Units = Int where 1 <= it <= 1_000_000_000_000_000_000
pub type CounterSize = Int where 2 <= it <= 1 << 48
pub type Ticks = Int where 0 <= it < 1 << 48
pub type TickCounts = WindowSet  // numbers of ticks that may have passed
pub type Remainders = WindowSet  // modulo a counter's size

pub data Counter {
  name: Text,
  size: CounterSize,
  jitter: Ticks,  // how far a reading may be from the true count, either way
  // The lengths of a microsecond and of a tick, in units that make both of them whole.
  microsecond: Units,
  tick: Units,
}

// The remainders from `start` to `start + width`, modulo a counter's size.
pub data Arc { start: Int, width: Int } where width >= 0

// The microseconds from one wrap to the next.
pub fn Counter.period(self) -> i128 { i128(@size) * @tick / @microsecond }

// The ticks from time zero to `time`.
pub spec fn Counter.count(self, time: Int) -> Int { (time * @microsecond).floor_div(@tick) }

pub spec fn Counter.is_on(self, arc: Arc, count: Int) -> Bool {
  (count - arc.start).floor_mod(@size) <= arc.width
}

// True if all of `inner` is on `outer`.
pub spec fn Counter.is_inside(self, inner: Arc, outer: Arc) -> Bool {
  (inner.start - outer.start).floor_mod(@size) + inner.width <= outer.width
}

// True if, with this phase, the true count at `time` is within the jitter of `reading`, going
// either way around.
pub spec fn Counter.is_within_jitter(self, reading: Int, phase: Int, time: Int) -> Bool {
  error = (@count(time) - phase - reading).floor_mod(@size)
  error <= @jitter or @size - error <= @jitter
}

pub spec fn Counter.may_show(self, reading: Int, phases: Arc, time: Int) -> Bool {
  any phase in phases.start..=phases.start + phases.width {
    @is_within_jitter(reading, phase, time)
  }
}

// True if the counter may go from one reading to the other between these times, with no reset.
pub spec fn Counter.may_run(self, from: Int, to: Int, start: Int, end: Int) -> Bool {
  any phase: Int {
    @is_within_jitter(from, phase, start) and @is_within_jitter(to, phase, end)
  }
}

pub fn Counter.ticks_at(self, time: Int) -> Int {
  claim result == @count(time)

  // Most ticks are a whole number of microseconds, and need no wide arithmetic.
  if @microsecond == 1 { return time.floor_div(@tick) }
  Int((i128(time) * @microsecond).floor_div(@tick))
}

// Returns the first time at which this many ticks have passed.
fn Counter.time_of(self, ticks: Int) -> Int {
  claim every time: Int { (time >= result) == (@count(time) >= ticks) }

  if @microsecond == 1 { return ticks * @tick }
  Int(-(i128(-ticks) * @tick).floor_div(@microsecond))
}

// Keeps the times whose ticks fall on the arc. This takes one step for each wrap within `times`.
fn Counter.sieve(self, times: Times, arc: Arc) -> Times {
  claim every time: Int {
    result.has(time) == (times.has(time) and @is_on(arc, @count(time)))
  }

  if arc.width >= @size - 1 { return times }

  var kept = List<Window>()
  for at, window in times.windows {
    invariant every time: Int {
      covers(kept, time) == (covers(times.windows[..at], time) and @is_on(arc, @count(time)))
    }

    @sieve_window(window, arc, edit kept)
  }

  Times.of_all(kept)
}

spec fn covers(windows: [Window], time: Int) -> Bool {
  any window in windows { window.has(time) }
}

fn Counter.sieve_window(self, window: Window, arc: Arc, edit kept: List<Window>) {
  require arc.width < @size
  claim every time: Int {
    covers(kept, time)
      == (covers(old kept, time) or (window.has(time) and @is_on(arc, @count(time))))
  }

  low = @ticks_at(window.first)
  high = @ticks_at(window.last)
  var start = low - (low - arc.start).floor_mod(@size)
  prove every time: Int {
    if window.has(time) { low <= @count(time) <= high }
  } by {
    counts_rise(self, window.first, time)
    counts_rise(self, time, window.last)
  }

  while start <= high {
    invariant (start - arc.start).floor_mod(@size) == 0
    invariant every time: Int {
      covers(kept, time)
        == (covers(old kept, time)
          or (window.has(time) and @count(time) < start and @is_on(arc, @count(time))))
    }

    end = start + arc.width

    if end >= low {
      first = if start <= low { window.first } else { @time_of(start) }
      last = if end >= high { window.last } else { @time_of(end + 1) - 1 }

      if Window.between(first, last) is some(hit) { kept.push(hit) }
    }

    start += @size
  }
}

// Keeps the times at which the counter may show `reading`, if it has one of these phases.
pub fn Counter.times_showing(self, reading: Ticks, phases: Arc, times: Times) -> Times {
  claim every time: Int {
    result.has(time) == (times.has(time) and @may_show(reading, phases, time))
  }

  arc = Arc { start: phases.start + reading - @jitter, width: phases.width + 2 * @jitter }
  prove every time: Int {
    @is_on(arc, @count(time)) == @may_show(reading, phases, time)
  } by {
    arc_is_exact(self, reading, phases, arc, time)
  }

  @sieve(times, arc)
}

// Returns the phases with which the counter may show `reading` at some time in `window`.
pub fn Counter.phases_showing(self, reading: Ticks, window: Window) -> Arc {
  // The true phase is never ruled out.
  claim every phase: Int, time: Int {
    if window.has(time) and @is_within_jitter(reading, phase, time) { @is_on(result, phase) }
  } by {
    counts_rise(self, window.first, time)
    counts_rise(self, time, window.last)
  }

  // An exact time allows no phase but those that reproduce the reading.
  claim if window.first == window.last {
    result.start == @count(window.first) - reading - @jitter and result.width == 2 * @jitter
  }

  earliest = @ticks_at(window.first)
  Arc {
    start: earliest - reading - @jitter,
    width: @ticks_at(window.last) - earliest + 2 * @jitter,
  }
}

// Returns the phases that are on both arcs, or none if there are none. Arcs that are long enough to
// meet at both ends share two pieces, and then this returns the shorter arc, which holds them both.
pub fn Counter.common_phases(self, a: Arc, b: Arc) -> Arc? {
  claim every phase: Int {
    if @is_on(a, phase) and @is_on(b, phase) { result is some(common) and @is_on(common, phase) }
  } by {
    offsets_add(phase, a.start, b.start, @size)
    offsets_add(phase, b.start, a.start, @size)
  }

  // An arc that's under half of the counter never gains a phase.
  claim if result is some(common) {
    (2 * a.width >= @size or @is_inside(common, a))
      and (2 * b.width >= @size or @is_inside(common, b))
  }

  b_after_a = (b.start - a.start).floor_mod(@size)
  a_after_b = (a.start - b.start).floor_mod(@size)
  match (b_after_a <= a.width, a_after_b <= b.width) {
    (true, true) => if a.width <= b.width { a } else { b }
    (true, false) => Arc { start: b.start, width: min(b.width, a.width - b_after_a) }
    (false, true) => Arc { start: a.start, width: min(a.width, b.width - a_after_b) }
    (false, false) => none
  }
}

// Stretches an arc at both ends, until it holds all of the others.
pub fn Counter.widened(self, core: Arc, others: [Arc]) -> Arc {
  var before = 0, after = core.width  // Both are measured from the core's start.
  for other in others {
    lead = (core.start - other.start).floor_mod(@size)
    before = max(before, lead)
    after = max(after, other.width - lead)
  }

  Arc { start: core.start - before, width: before + after }
}

// Returns the arc's remainders as a set of numbers. Unlike arcs, these intersect exactly.
pub fn Counter.remainders(self, arc: Arc) -> Remainders {
  claim every remainder: Int {
    result.has(remainder) == (0 <= remainder < @size and @is_on(arc, remainder))
  }

  first = arc.start.floor_mod(@size)
  last = first + arc.width
  Remainders.of_all([Window { first, last }, Window { first: first - @size, last: last - @size }])
    .intersection(Remainders.of(Window { first: 0, last: @size - 1 }))
}

// Returns the fewest ticks after a reset at which the counter can show `reading`.
pub fn Counter.ticks_to_reach(self, reading: Ticks) -> Int {
  may_be_zero = reading <= @jitter or reading + @jitter >= @size
  if may_be_zero { 0 } else { reading - @jitter }
}

// Keeps the steps of time over which the counter may go from one reading to the other with no
// reset. This needs no phase. Depending on where a step starts, its ticks round down or up.
pub fn Counter.steady_steps(self, from: Ticks, to: Ticks, steps: Times) -> Times {
  claim every length: Int {
    if result.has(length) { steps.has(length) }
  }

  claim every start: Int, end: Int {
    if end >= start and steps.has(end - start) and @may_run(from, to, start, end) {
      result.has(end - start)
    }
  } by {
    steady_is_on_arc(self, from, to, start, end)
  }

  rounded_down = @sieve(steps, Arc { start: to - from - 2 * @jitter, width: 4 * @jitter })
  backward = @sieve(steps.reversed(), Arc { start: from - to - 2 * @jitter, width: 4 * @jitter })
  rounded_down.union(backward.reversed())
}

// Keeps the steps of time that are long enough for the counter to reset, and then show `reading`.
pub fn Counter.steps_with_reset(self, reading: Ticks, steps: Times) -> Times {
  claim every length: Int {
    if result.has(length) { steps.has(length) }
  }

  longest = (steps.windows.last() else return Times.empty()).last
  ticks = @ticks_to_reach(reading)
  if longest <= 0 or ticks > -@ticks_at(-longest) { return Times.empty() }

  shortest = if ticks == 0 { 1 } else { 1 - @time_of(1 - ticks) }
  steps.intersection(Times.of(Window { first: shortest, last: longest }))
}

// The rest is for a clock that drifts. Its ticks are evenly spaced on that clock, from no known
// instant, so all that two readings show is how far the clock advanced between them.

// Counters of one rate tick at the same instants. The setup's rates are kept in lowest terms.
pub fn Counter.has_rate_of(self, other: Counter) -> Bool {
  @microsecond == other.microsecond and @tick == other.tick
}

// Depending on where an advance starts, the ticks that pass are `count` of it, or this.
pub spec fn Counter.count_up(self, advance: Int) -> Int { -@count(-advance) }

// True if this many ticks take the counter from one reading to the other, within the jitter of
// each.
pub spec fn Counter.may_count(self, from: Int, to: Int, ticks: Int) -> Bool {
  (ticks - (to - from - 2 * @jitter)).floor_mod(@size) <= 4 * @jitter
}

// Returns the numbers of ticks that may pass during these advances.
pub fn Counter.ticks_over(self, advances: Times) -> TickCounts {
  claim every advance: Int {
    if advances.has(advance) {
      result.has(@count(advance)) and result.has(@count_up(advance))
    }
  }

  TickCounts.of_all(advances.windows.map(window => @ticks_over_window(window)))
}

fn Counter.ticks_over_window(self, advances: Window) -> Window {
  claim every advance: Int {
    if advances.has(advance) {
      result.has(@count(advance)) and result.has(@count_up(advance))
    }
  } by {
    counts_rise(self, advances.first, advance)
    counts_rise(self, -advances.last, -advance)
  }

  Window { first: @ticks_at(advances.first), last: -@ticks_at(-advances.last) }
}

// Returns the advances during which one of these numbers of ticks may pass.
pub fn Counter.advances_for(self, counts: TickCounts) -> Times {
  claim every advance: Int {
    result.has(advance) == (counts.has(@count(advance)) or counts.has(@count_up(advance)))
  }

  var found = List<Window>()
  for at, window in counts.windows {
    invariant every advance: Int {
      covers(found, advance)
        == (covers(counts.windows[..at], @count(advance))
          or covers(counts.windows[..at], @count_up(advance)))
    }

    (first, last) = (Int(@shortest_advance(window.first)), @time_of(window.last + 1) - 1)
    prove every advance: Int {
      (first <= advance <= last) == (window.has(@count(advance)) or window.has(@count_up(advance)))
    } by {
      roundings_are_close(self, advance)
    }

    if Window.between(first, last) is some(hit) { found.push(hit) }
  }

  Times.of_all(found)
}

// Returns the first advance during which this many ticks may pass. A whole wrap may not fit in an
// Int.
fn Counter.shortest_advance(self, ticks: Int) -> i128 {
  claim every advance: Int { (advance >= result) == (@count_up(advance) >= ticks) }

  length = i128(ticks - 1) * @tick
  if @microsecond == 1 { length + 1 } else { length.floor_div(@microsecond) + 1 }
}

// Keeps the numbers of ticks that take the counter from one reading to the other.
pub fn Counter.steady_counts(self, from: Ticks, to: Ticks, counts: TickCounts) -> TickCounts {
  claim every ticks: Int {
    result.has(ticks) == (counts.has(ticks) and @may_count(from, to, ticks))
  }

  // To a counter that ticks once a microsecond, a number of ticks is a time.
  in_ticks = Counter { name: "", size: @size, jitter: @jitter, microsecond: 1, tick: 1 }
  in_ticks.sieve(counts, Arc { start: to - from - 2 * @jitter, width: 4 * @jitter })
}

// Skips ahead from this advance, past those that can't take the counter from one reading to the
// other.
pub fn Counter.skip_unsteady(self, from: Ticks, to: Ticks, advance: Int) -> i128 {
  claim result >= advance
  claim every skipped: Int {
    if advance <= skipped < result {
      not @may_count(from, to, @count(skipped)) and not @may_count(from, to, @count_up(skipped))
    }
  } by {
    counts_rise(self, advance, skipped)
    roundings_are_close(self, skipped)
  }

  ticks = @ticks_at(advance)
  past = (ticks - (to - from - 2 * @jitter)).floor_mod(@size)
  if past <= 4 * @jitter { advance } else { max(advance, @shortest_advance(ticks - past + @size)) }
}

// Returns what the counter may read after one of these advances from a reading of `from`.
pub fn Counter.readings_after(self, from: Ticks, advances: Window) -> Arc {
  claim 0 <= result.start < @size
  claim @keeps_to(result, from, advances)

  counts = @ticks_over_window(advances)
  arc = Arc {
    start: (from + counts.first - 2 * @jitter).floor_mod(@size),
    width: counts.last - counts.first + 4 * @jitter,
  }

  prove every to: Int, ticks: Int {
    if counts.has(ticks) and @may_count(from, to, ticks) { @is_on(arc, to) }
  } by {
    count_lands_on_arc(self, from, to, ticks, counts, arc)
  }

  arc
}

// True if every reading that the counter may have after one of these advances is on the arc.
pub spec fn Counter.keeps_to(self, arc: Arc, from: Int, advances: Window) -> Bool {
  every to: Int, advance: Int {
    if advances.has(advance)
        and (@may_count(from, to, @count(advance)) or @may_count(from, to, @count_up(advance))) {
      @is_on(arc, to)
    }
  }
}
