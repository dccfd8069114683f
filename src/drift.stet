// How far the recorder's clock may run from true time.
//
// A step is a length of true time, and an advance is how far the clock moves during it. Both are in
// microseconds, and both are negative when they're measured backward.
import ./windows { Times, Window }

pub const trillion = 1_000_000_000_000

pub type PartsPerTrillion = Int where 0 <= it <= 1_000_000_000

// The most that the clock gains or loses, as a share of any step.
pub data Drift { parts: PartsPerTrillion = 0 }

pub fn Drift.is_zero(self) -> Bool { @parts == 0 }

// The most that the clock may gain or lose over a step: its share, rounded up to a microsecond.
spec fn Drift.most_error(self, step: Int) -> Int { (max(step, -step) * @parts).ceil_div(trillion) }

pub spec fn Drift.allows(self, step: Int, advance: Int) -> Bool {
  step - @most_error(step) <= advance <= step + @most_error(step)
}

fn Drift.slack(self, step: Int) -> Int { -Int((i128(-step.abs()) * @parts).floor_div(trillion)) }

// Returns how far the clock may advance over these steps.
pub fn Drift.advances_over(self, steps: Window) -> Window {
  claim every step: Int, advance: Int {
    if steps.has(step) and @allows(step, advance) { result.has(advance) }
  }

  Window { first: steps.first - @slack(steps.first), last: steps.last + @slack(steps.last) }
}

// Returns the first step over which the clock may advance this far or further.
fn Drift.shortest_step(self, advance: Int) -> Int {
  claim every step: Int { (step >= result) == (step + @most_error(step) >= advance) }
  claim every step: Int { (-step >= result) == (@most_error(step) - step >= advance) }

  if advance > 0 {
    Int((i128(advance - 1) * trillion).floor_div(trillion + @parts)) + 1
  } else {
    Int((i128(advance - 1) * trillion).floor_div(trillion - @parts)) + 1
  }
}

// Returns the steps over which the clock may advance by one of these amounts.
pub fn Drift.steps_for(self, advances: Times) -> Times {
  claim every step: Int {
    result.has(step) == any advance: Int { advances.has(advance) and @allows(step, advance) }
  }

  Times.of_all(advances.windows.map(window => @steps_for_window(window)))
}

fn Drift.steps_for_window(self, advances: Window) -> Window {
  claim every step: Int, advance: Int {
    if advances.has(advance) and @allows(step, advance) { result.has(step) }
  }

  claim every step: Int {
    if result.has(step) {
      any advance: Int { advances.has(advance) and @allows(step, advance) }
    }
  } by {
    least = max(advances.first, step - @most_error(step))
    prove advances.has(least) and @allows(step, least)
  }

  Window { first: @shortest_step(advances.first), last: -@shortest_step(-advances.last) }
}
