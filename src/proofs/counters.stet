// The facts about remainders that a counter's claims rest on.
part of counters

proof fn counts_rise(counter: Counter, earlier: Int, later: Int) {
  claim if earlier <= later { counter.count(earlier) <= counter.count(later) }
}

proof fn arc_is_exact(counter: Counter, reading: Int, phases: Arc, arc: Arc, time: Int) {
  require arc.start == phases.start + reading - counter.jitter,
    arc.width == phases.width + 2 * counter.jitter
  claim counter.is_on(arc, counter.count(time)) == counter.may_show(reading, phases, time)

  past = (counter.count(time) - arc.start).floor_mod(counter.size)

  if past <= arc.width {
    shift = min(past, phases.width)
    on_arc_fits(counter.count(time) - arc.start, shift, counter.jitter, counter.size)
  }
}

proof fn on_arc_fits(ticks: Int, shift: Int, jitter: Int, size: Int) {
  require size > 0, jitter >= 0, 0 <= ticks.floor_mod(size) - shift <= 2 * jitter
  claim (ticks - shift - jitter).floor_mod(size) <= jitter
    or size - (ticks - shift - jitter).floor_mod(size) <= jitter
}

pub proof fn offsets_add(point: Int, a: Int, b: Int, size: Int) {
  require size > 0
  claim (point - a).floor_mod(size) == (point - b).floor_mod(size) + (b - a).floor_mod(size)
    or (point - a).floor_mod(size) == (point - b).floor_mod(size) + (b - a).floor_mod(size) - size
}

// Phases that differ by whole wraps are the same phase.
pub proof fn wraps_are_ignored(counter: Counter, a: Int, b: Int) {
  require a.floor_mod(counter.size) == b.floor_mod(counter.size)
  claim every reading: Int, time: Int {
    counter.is_within_jitter(reading, a, time) == counter.is_within_jitter(reading, b, time)
  } by {
    offsets_add(counter.count(time) - reading, 0, a, counter.size)
    offsets_add(counter.count(time) - reading, 0, b, counter.size)
  }
}

pub proof fn near_start_fits(offset: Int, more: Int, jitter: Int, size: Int) {
  require size > 0, more >= 0, offset.floor_mod(size) + more <= 2 * jitter
  claim (jitter - offset - more).floor_mod(size) <= jitter
    or size - (jitter - offset - more).floor_mod(size) <= jitter

  offsets_add(jitter - more, 0, offset, size)
}
