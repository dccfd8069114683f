// The facts about remainders that a counter's claims rest on.
part of counters

proof fn counts_rise(counter: Counter, earlier: Int, later: Int) {
  claim if earlier <= later { counter.count(earlier) <= counter.count(later) }
}

proof fn arc_is_exact(counter: Counter, reading: Int, phases: Arc, arc: Arc, time: Int) {
  require arc.start == phases.start + reading - counter.jitter,
    arc.width == phases.width + 2 * counter.jitter
  claim counter.is_on(arc, counter.count(time)) == counter.may_show(reading, phases, time)

  past = (counter.count(time) - arc.start).floor_mod(counter.size)

  if past <= arc.width {
    shift = min(past, phases.width)
    on_arc_fits(counter.count(time) - arc.start, shift, counter.jitter, counter.size)
  }
}

proof fn on_arc_fits(ticks: Int, shift: Int, jitter: Int, size: Int) {
  require size > 0, jitter >= 0, 0 <= ticks.floor_mod(size) - shift <= 2 * jitter
  claim (ticks - shift - jitter).floor_mod(size) <= jitter
    or size - (ticks - shift - jitter).floor_mod(size) <= jitter
}

pub proof fn offsets_add(point: Int, a: Int, b: Int, size: Int) {
  require size > 0
  claim (point - a).floor_mod(size) == (point - b).floor_mod(size) + (b - a).floor_mod(size)
    or (point - a).floor_mod(size) == (point - b).floor_mod(size) + (b - a).floor_mod(size) - size
}

// Phases that differ by whole wraps are the same phase.
pub proof fn wraps_are_ignored(counter: Counter, a: Int, b: Int) {
  require a.floor_mod(counter.size) == b.floor_mod(counter.size)
  claim every reading: Int, time: Int {
    counter.is_within_jitter(reading, a, time) == counter.is_within_jitter(reading, b, time)
  } by {
    offsets_add(counter.count(time) - reading, 0, a, counter.size)
    offsets_add(counter.count(time) - reading, 0, b, counter.size)
  }
}

pub proof fn near_start_fits(offset: Int, more: Int, jitter: Int, size: Int) {
  require size > 0, more >= 0, offset.floor_mod(size) + more <= 2 * jitter
  claim (jitter - offset - more).floor_mod(size) <= jitter
    or size - (jitter - offset - more).floor_mod(size) <= jitter
}

// The ticks in a step are its length's, rounded one way or the other, give or take two jitters.
proof fn steady_is_on_arc(counter: Counter, from: Int, to: Int, start: Int, end: Int) {
  claim if counter.may_run(from, to, start, end) {
    (counter.count(end - start) - (to - from - 2 * counter.jitter)).floor_mod(counter.size)
        <= 4 * counter.jitter
      or (counter.count(start - end) - (from - to - 2 * counter.jitter)).floor_mod(counter.size)
        <= 4 * counter.jitter
  }

  ticks = counter.count(end) - counter.count(start)
  rounds_either_way(start * counter.microsecond, end * counter.microsecond, counter.tick)
  prove every phase: Int {
    if counter.is_within_jitter(from, phase, start) and counter.is_within_jitter(to, phase, end) {
      (ticks - (to - from - 2 * counter.jitter)).floor_mod(counter.size) <= 4 * counter.jitter
        and (-ticks - (from - to - 2 * counter.jitter)).floor_mod(counter.size)
          <= 4 * counter.jitter
    }
  } by {
    early = counter.count(start) - phase - from
    late = counter.count(end) - phase - to
    errors_add(early, late, counter.jitter, counter.size)
  }
}

proof fn rounds_either_way(a: Int, b: Int, unit: Int) {
  require unit > 0
  claim b.floor_div(unit) - a.floor_div(unit) == (b - a).floor_div(unit)
    or a.floor_div(unit) - b.floor_div(unit) == (a - b).floor_div(unit)

  whole = b.floor_div(unit) - a.floor_div(unit)
  rest = b.floor_mod(unit) - a.floor_mod(unit)
  prove b - a == whole * unit + rest
}

proof fn wholes_add(total: Int, whole: Int, rest: Int, unit: Int) {
  require unit > 0, rest >= 0, total == whole * unit + rest
  claim total.floor_mod(unit) <= rest and (rest >= unit or total.floor_div(unit) == whole)
}

proof fn errors_add(a: Int, b: Int, jitter: Int, size: Int) {
  require size > 0, jitter >= 0
  require a.floor_mod(size) <= jitter or size - a.floor_mod(size) <= jitter
  require b.floor_mod(size) <= jitter or size - b.floor_mod(size) <= jitter
  claim (b - a + 2 * jitter).floor_mod(size) <= 4 * jitter

  a_wraps = a.floor_div(size) + if a.floor_mod(size) <= jitter { 0 } else { 1 }
  b_wraps = b.floor_div(size) + if b.floor_mod(size) <= jitter { 0 } else { 1 }
  wholes_add(
    b - a + 2 * jitter,
    b_wraps - a_wraps,
    b - b_wraps * size - (a - a_wraps * size) + 2 * jitter,
    size,
  )
}

pub proof fn ticks_are_rounded(counter: Counter, start: Int, end: Int) {
  claim counter.count(end) - counter.count(start) == counter.count(end - start)
    or counter.count(end) - counter.count(start) == counter.count_up(end - start)

  rounds_either_way(start * counter.microsecond, end * counter.microsecond, counter.tick)
}

pub proof fn ticks_are_counted(
  counter: Counter,
  from: Int,
  to: Int,
  phase: Int,
  start: Int,
  end: Int,
) {
  claim if counter.is_within_jitter(from, phase, start)
      and counter.is_within_jitter(to, phase, end) {
    counter.may_count(from, to, counter.count(end) - counter.count(start))
  }

  if counter.is_within_jitter(from, phase, start) and counter.is_within_jitter(to, phase, end) {
    errors_add(
      counter.count(start) - phase - from,
      counter.count(end) - phase - to,
      counter.jitter,
      counter.size,
    )
  }
}

proof fn roundings_are_close(counter: Counter, advance: Int) {
  claim counter.count(advance) <= counter.count_up(advance) <= counter.count(advance) + 1
}

proof fn count_lands_on_arc(
  counter: Counter,
  from: Int,
  to: Int,
  ticks: Int,
  counts: Window,
  arc: Arc,
) {
  require counts.has(ticks), counter.may_count(from, to, ticks)
  require arc.start == (from + counts.first - 2 * counter.jitter).floor_mod(counter.size)
  require arc.width == counts.last - counts.first + 4 * counter.jitter
  claim counter.is_on(arc, to)

  offset = ticks - (to - from - 2 * counter.jitter)
  wraps = (from + counts.first - 2 * counter.jitter).floor_div(counter.size)
    - offset.floor_div(counter.size)
  wholes_add(
    to - arc.start,
    wraps,
    ticks - counts.first + 4 * counter.jitter - offset.floor_mod(counter.size),
    counter.size,
  )
}
