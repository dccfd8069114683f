// A clock that keeps within its drift, for tests to stamp frames by.
import random
import ./drift { Drift }

const trillion = 1_000_000_000_000

// Returns the clock's reading at each of these times. Its rate changes now and then, and is often
// as far off as the drift allows.
pub fn clock_at(edit rng: random.Rng, drift: Drift, moments: [Int]) -> List<Int> {
  var readings = Map<Int, Int>(), gained = i128(rng.below(trillion)), latest = 0, rate = 0
  for time in moments.sorted() {
    if readings.is_empty() or rng.chance(0.2) {
      rate = [-drift.parts, drift.parts, rng.between(-drift.parts, drift.parts)][rng.below(3)]
    }

    gained += i128(time - latest) * rate
    latest = time
    readings[time] = time + Int(gained.floor_div(trillion))
  }

  moments.map(time => readings.get(time) else panic("every time was read"))
}
