// Finds how far a clock that drifts may have advanced between two stamps. One clock drives all of
// the counters, so one advance has to suit them all.
import ../counters { Counter, TickCounts, Ticks }
import ../windows { Times, Window }

// True if this many ticks take each counter that has this one's rate, and isn't ignored, from its
// one reading to its other.
pub spec fn all_count(
  all_counters: [Counter],
  ignored: [Size],
  from: [Ticks],
  to: [Ticks],
  counter: Counter,
  ticks: Int,
) -> Bool {
  every index, other in all_counters {
    if other.has_rate_of(counter) and not ignored.has(index) {
      index < from.size and index < to.size and other.may_count(from[index], to[index], ticks)
    }
  }
}

// True if the advance's ticks, rounded one way or the other, suit all counters of this one's rate.
pub spec fn suits_rate(
  all_counters: [Counter],
  ignored: [Size],
  from: [Ticks],
  to: [Ticks],
  counter: Counter,
  advance: Int,
) -> Bool {
  all_count(all_counters, ignored, from, to, counter, counter.count(advance))
    or all_count(all_counters, ignored, from, to, counter, counter.count_up(advance))
}

// True if the advance takes every counter that isn't ignored from its one reading to its other.
pub spec fn is_steady(
  all_counters: [Counter],
  ignored: [Size],
  from: [Ticks],
  to: [Ticks],
  advance: Int,
) -> Bool {
  every index, counter in all_counters {
    ignored.has(index) or suits_rate(all_counters, ignored, from, to, counter, advance)
  }
}

// Counters of one rate are taken together, at the first of them that isn't ignored.
fn leads_its_rate(all_counters: [Counter], ignored: [Size], index: Size) -> Bool {
  not ignored.has(index) and every earlier in 0..index {
    ignored.has(earlier) or not all_counters[earlier].has_rate_of(all_counters[index])
  }
}

// Keeps the advances that take every counter that isn't ignored from its one reading to its other.
pub fn steady(
  all_counters: [Counter],
  ignored: [Size],
  from: [Ticks],
  to: [Ticks],
  take candidates: Times,
) -> Times {
  claim every advance: Int {
    result.has(advance)
      == ((old candidates).has(advance) and is_steady(all_counters, ignored, from, to, advance))
  }

  for index, counter in all_counters {
    invariant every advance: Int {
      candidates.has(advance)
        == ((old candidates).has(advance) and every done in 0..index {
          ignored.has(done)
            or suits_rate(all_counters, ignored, from, to, all_counters[done], advance)
        })
    }

    if leads_its_rate(all_counters, ignored, index) {
      candidates = steady_at_rate(all_counters, ignored, from, to, counter, candidates)
      if candidates.is_empty() { break }
    }
  }

  candidates
}

fn steady_at_rate(
  all_counters: [Counter],
  ignored: [Size],
  from: [Ticks],
  to: [Ticks],
  counter: Counter,
  candidates: Times,
) -> Times {
  claim every advance: Int {
    result.has(advance)
      == (candidates.has(advance) and suits_rate(all_counters, ignored, from, to, counter, advance))
  }

  var counts = counter.ticks_over(candidates)
  spec all_counts = counts
  for index, other in all_counters {
    invariant every ticks: Int {
      counts.has(ticks)
        == (all_counts.has(ticks)
          and all_count(all_counters[..index], ignored, from, to, counter, ticks))
    }

    if other.has_rate_of(counter) and not ignored.has(index) {
      counts = other.steady_counts(from[index], to[index], counts)
    }
  }

  candidates.intersection(counter.advances_for(counts))
}

// A quick test that allocates nothing. The counters take turns to skip ahead, until none has to.
pub fn may_be_steady(
  all_counters: [Counter],
  ignored: [Size],
  from: [Ticks],
  to: [Ticks],
  candidates: Window,
) -> Bool {
  claim every advance: Int {
    if candidates.has(advance) and is_steady(all_counters, ignored, from, to, advance) { result }
  }

  var earliest = candidates.first, index = 0
  while index < all_counters.size {
    invariant every advance: Int {
      if candidates.has(advance) and is_steady(all_counters, ignored, from, to, advance) {
        earliest <= advance
      }
    }

    next: i128 = if ignored.has(index) {
      earliest
    } else {
      all_counters[index].skip_unsteady(from[index], to[index], earliest)
    }

    if next > candidates.last { return false }

    // The slowest counter skips furthest, so it gets the next turn after any other.
    index = if next > earliest and index > 0 { 0 } else { index + 1 }
    earliest = Int(next)
  }

  true
}

// The amounts by which the clock may advance, if just these counters reset.
pub data Split { reset: List<Size>, amounts: Times }

// The same, in ticks of one rate.
data TickSplit { reset: List<Size>, counts: TickCounts }

// Splits the advances by which counters would have to reset over them. Those in which the first
// counters run steadily come first.
pub fn splits(
  all_counters: [Counter],
  from: [Ticks],
  to: [Ticks],
  candidates: Times,
) -> List<Split> {
  var found: List<Split> = [Split { reset: [], amounts: candidates }]
  for index, counter in all_counters {
    if leads_its_rate(all_counters, [], index) {
      found = found.flat_map(split => split_at_rate(all_counters, from, to, counter, split))
    }
  }

  for edit split in found { split.reset.sort() }
  found.sorted_by(split => List.filled_by(all_counters.size, index => split.reset.has(index)))
}

// Splits further, by the counters that have this one's rate.
fn split_at_rate(
  all_counters: [Counter],
  from: [Ticks],
  to: [Ticks],
  counter: Counter,
  whole: Split,
) -> List<Split> {
  var in_ticks: List<TickSplit> = [
    TickSplit { reset: whole.reset, counts: counter.ticks_over(whole.amounts) },
  ]
  for index, other in all_counters {
    if not other.has_rate_of(counter) { continue }

    var refined = List<TickSplit>()
    for each in in_ticks {
      counts = other.steady_counts(from[index], to[index], each.counts)
      refined.push(TickSplit { reset: each.reset, counts })
      refined.push(TickSplit { reset: each.reset + [index], counts: each.counts.without(counts) })
    }

    in_ticks = refined.filter(each => not each.counts.is_empty())
  }

  // An advance's ticks may round either way. If one way suits all of these counters, it blames
  // none.
  var found = List<Split>(), left = copy whole.amounts
  for each in in_ticks {
    amounts = left.intersection(counter.advances_for(each.counts))
    if each.reset == whole.reset { left = left.without(amounts) }
    if not amounts.is_empty() { found.push(Split { reset: each.reset, amounts }) }
  }

  found
}

pub proof fn ignoring_more(
  all_counters: [Counter],
  ignored: [Size],
  more: [Size],
  from: [Ticks],
  to: [Ticks],
) {
  require every index in ignored { more.has(index) }
  claim every advance: Int {
    if is_steady(all_counters, ignored, from, to, advance) {
      is_steady(all_counters, more, from, to, advance)
    }
  }
}
