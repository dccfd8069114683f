import random
import ../true_times { holds }
import ../windows { Window }

// Two stamps of a few small counters, which often share a rate.
data Pair { all_counters: List<Counter>, from: List<Ticks>, to: List<Ticks> }

fn draw(seed: u64) -> Pair {
  var rng = random.new(seed), all_counters = List<Counter>()
  for index in 0..rng.between(1, 4) {
    jitter = rng.below(2)
    (microsecond, tick) = [(1, 1), (1, 3), (2, 5)][rng.below(3)]
    size = 4 * jitter + rng.between(2, 9)
    all_counters.push(Counter { name: "c{index}", size, jitter, microsecond, tick })
  }

  from = all_counters.map(counter => Ticks(rng.below(counter.size)))
  to = all_counters.map(counter => Ticks(rng.below(counter.size)))
  Pair { all_counters, from, to }
}

// Tries every instant of a tick at which the advance may start, and every error of both readings.
fn Pair.model_is_steady(self, ignored: [Size], advance: Int) -> Bool {
  @all_counters.all(rate => any start in 0..rate.tick {
    ticks = (start + advance * rate.microsecond).floor_div(rate.tick)
    every index, counter in @all_counters {
      ignored.has(index)
        or counter.tick != rate.tick
        or any error in -2 * counter.jitter..=2 * counter.jitter {
          (@from[index] + ticks + error).floor_mod(counter.size) == @to[index]
        }
    }
  })
}

const searched = Window { first: -40, last: 40 }

test "the steady advances are those that some start within a tick reproduces" (seed: u64, at: u8) {
  pair = draw(seed)
  ignored = [Size(at % 6)]
  found = steady(pair.all_counters, ignored, pair.from, pair.to, Times.of(searched))
  for advance in -42..=42 {
    expect holds(found, advance)
      == (-40 <= advance <= 40 and pair.model_is_steady(ignored, advance))
  }
}

test "the quick test passes any window that has a steady advance" (seed: u64, at: u8, width: u8) {
  pair = draw(seed)
  ignored = [Size(at % 6)]
  for first in -40..=40 {
    window = Window { first, last: first + width % 8 }
    if any advance in window.first..=window.last { pair.model_is_steady(ignored, advance) } {
      expect may_be_steady(pair.all_counters, ignored, pair.from, pair.to, window)
    }
  }
}

test "an advance is split to each smallest set of counters that would have to reset" (seed: u64) {
  pair = draw(seed)
  count = pair.all_counters.size
  found = splits(pair.all_counters, pair.from, pair.to, Times.of(searched))
  subsets = List.filled_by(1 << count, bits => {
    List.filled_by(count, index => Size(index)).filter(index => ((bits >> index) & 1) == 1)
  })

  for advance in -40..=40 {
    enough = subsets.filter(reset => pair.model_is_steady(reset, advance))
    fewest = enough.map(reset => reset.size).min()
    listed = found.filter(split => holds(split.amounts, advance)).map(split => split.reset)
    expect listed.all(reset => enough.has(reset))
    expect enough.all(reset => reset.size != fewest or listed.has(reset))
  }
}
