// The remainder equation of one counter.
//
// To keep the arithmetic exact at any rate, a counter is measured in units of its own, of which a
// microsecond and a tick are both whole numbers. Its phase is the instant, in those units, at which
// it wraps to zero. So at `time` it has counted `(time * microsecond - phase) / tick`, modulo
// `size`.
import ./times { Times, Window }

pub type Units = Int where 1 <= it <= 1_000_000_000_000_000_000
pub type CounterSize = Int where 2 <= it <= 1 << 48
pub type Ticks = Int where 0 <= it < 1 << 48

pub data Counter {
  name: Text,
  size: CounterSize,
  jitter: Ticks,  // how far a reading may be from the true count, either way
  microsecond: Units,
  tick: Units,
}

// The remainders from `start` to `start + width`, going around the counter's period.
pub data Arc { start: i128, width: i128 } where width >= 0

// The units from one wrap to the next.
pub fn Counter.period(self) -> i128 { i128(@size) * @tick }

pub fn Counter.period_in_microseconds(self) -> i128 { @period() / @microsecond }

pub spec fn Counter.is_on(self, arc: Arc, units: Int) -> Bool {
  (units - arc.start).floor_mod(@size * @tick) <= arc.width
}

// Keeps the times that fall on the arc. This takes one step for each wrap within `times`.
pub fn Counter.sieve(self, times: Times, arc: Arc) -> Times {
  period = @period()
  if arc.width >= period - 1 { return times }

  var kept = List<Window>()
  for window in times.windows {
    low = i128(window.first) * @microsecond
    high = i128(window.last) * @microsecond
    var start = low - (low - arc.start).floor_mod(period)
    while start <= high {
      from = max(start, low)
      to = min(start + arc.width, high)
      if from <= to and @whole_microseconds(from, to) is some(hit) { kept.push(hit) }
      start += period
    }
  }

  Times.of_all(kept)
}

fn Counter.whole_microseconds(self, from: i128, to: i128) -> Window? {
  Window.between(Int(-(-from).floor_div(@microsecond)), Int(to.floor_div(@microsecond)))
}

// How far past its wrap the counter may truly be when it shows `reading`.
fn Counter.progress(self, reading: Ticks) -> Arc {
  Arc { start: i128(reading - @jitter) * @tick, width: i128(2 * @jitter + 1) * @tick - 1 }
}

// Keeps the times at which the counter may show `reading`, if it has one of these phases.
pub fn Counter.times_showing(self, reading: Ticks, phases: Arc, times: Times) -> Times {
  progress = @progress(reading)
  @sieve(times, Arc { start: phases.start + progress.start, width: phases.width + progress.width })
}

// Returns the phases with which the counter may show `reading` at some time in `window`.
pub fn Counter.phases_showing(self, reading: Ticks, window: Window) -> Arc {
  progress = @progress(reading)
  Arc {
    start: i128(window.first) * @microsecond - progress.start - progress.width,
    width: (i128(window.last) - window.first) * @microsecond + progress.width,
  }
}

// Returns the phases that are on both arcs, or none if there are none. Arcs that are long enough to
// meet at both ends share two pieces, and then this returns the shorter arc, which holds them both.
pub fn Counter.common_phases(self, a: Arc, b: Arc) -> Arc? {
  b_after_a = (b.start - a.start).floor_mod(@period())
  a_after_b = (a.start - b.start).floor_mod(@period())
  match (b_after_a <= a.width, a_after_b <= b.width) {
    (true, true) => if a.width <= b.width { a } else { b }
    (true, false) => Arc { start: b.start, width: min(b.width, a.width - b_after_a) }
    (false, true) => Arc { start: a.start, width: min(a.width, b.width - a_after_b) }
    (false, false) => none
  }
}
