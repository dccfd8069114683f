// The facts about remainders that a counter's claims rest on.
part of counters

proof fn counts_rise(counter: Counter, earlier: Int, later: Int) {
  claim if earlier <= later { counter.count(earlier) <= counter.count(later) }
}

proof fn arc_is_exact(counter: Counter, reading: Int, phases: Arc, arc: Arc, time: Int) {
  require arc.start == phases.start + reading - counter.jitter,
    arc.width == phases.width + 2 * counter.jitter
  claim counter.is_on(arc, counter.count(time)) == counter.may_show(reading, phases, time)

  past = (counter.count(time) - arc.start).floor_mod(counter.size)

  if past <= arc.width {
    shift = min(past, phases.width)
    on_arc_fits(counter.count(time) - arc.start, shift, counter.jitter, counter.size)
  }
}

proof fn on_arc_fits(ticks: Int, shift: Int, jitter: Int, size: Int) {
  require size > 0, jitter >= 0, 0 <= ticks.floor_mod(size) - shift <= 2 * jitter
  claim (ticks - shift - jitter).floor_mod(size) <= jitter
    or size - (ticks - shift - jitter).floor_mod(size) <= jitter
}

proof fn offsets_add(point: Int, a: Int, b: Int, size: Int) {
  require size > 0
  claim (point - a).floor_mod(size) == (point - b).floor_mod(size) + (b - a).floor_mod(size)
    or (point - a).floor_mod(size) == (point - b).floor_mod(size) + (b - a).floor_mod(size) - size
}
