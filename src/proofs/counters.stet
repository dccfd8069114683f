// The facts about remainders that a counter's claims rest on.
part of counters

proof fn counts_rise(counter: Counter, earlier: Int, later: Int) {
  claim if earlier <= later { counter.count(earlier) <= counter.count(later) }
}

proof fn within_one_wrap(counter: Counter, arc: Arc, start: Int, count: Int) {
  require (start - arc.start).floor_mod(counter.size) == 0, start <= count < start + counter.size
  claim counter.is_on(arc, count) == (count <= start + arc.width)
}

proof fn arc_is_exact(counter: Counter, reading: Int, phases: Arc, arc: Arc, time: Int) {
  require arc.start == phases.start + reading - counter.jitter,
    arc.width == phases.width + 2 * counter.jitter
  claim counter.is_on(arc, counter.count(time)) == counter.may_show(reading, phases, time)

  past = (counter.count(time) - arc.start).floor_mod(counter.size)
  prove every phase in phases.start..=phases.start + phases.width {
    if counter.is_within_jitter(reading, phase, time) { past <= arc.width }
  } by {
    fit_is_on_arc(
      counter.count(time) - phase - reading,
      phase - phases.start,
      counter.jitter,
      counter.size,
    )
  }

  if past <= arc.width {
    shift = min(past, phases.width)
    on_arc_fits(counter.count(time) - arc.start, shift, counter.jitter, counter.size)
    prove counter.is_within_jitter(reading, phases.start + shift, time)
  }
}

proof fn fit_is_on_arc(error: Int, shift: Int, jitter: Int, size: Int) {
  require size > 0, shift >= 0, jitter >= 0
  require error.floor_mod(size) <= jitter or size - error.floor_mod(size) <= jitter
  claim (error + shift + jitter).floor_mod(size) <= shift + 2 * jitter
}

proof fn on_arc_fits(ticks: Int, shift: Int, jitter: Int, size: Int) {
  require size > 0, jitter >= 0, 0 <= ticks.floor_mod(size) - shift <= 2 * jitter
  claim (ticks - shift - jitter).floor_mod(size) <= jitter
    or size - (ticks - shift - jitter).floor_mod(size) <= jitter
}

proof fn offsets_add(point: Int, a: Int, b: Int, size: Int) {
  require size > 0
  claim (point - a).floor_mod(size) == (point - b).floor_mod(size) + (b - a).floor_mod(size)
    or (point - a).floor_mod(size) == (point - b).floor_mod(size) + (b - a).floor_mod(size) - size
}
