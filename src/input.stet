// Reads the recorder team's setup and the played-back frames, and checks every number's range.
import csv
import json { Json }
import ./counters { Counter, CounterSize, Ticks }
import ./drift { Drift }
import ./windows { Window }

pub data BadInput { message: Text }

pub data Frame {
  id: Text,
  recording: Text,
  position: Position?,    // in one recording, either every frame has this or none does
  readings: List<Ticks>,  // one for each of the playback's counters
  known_time: Int? = none,
}

pub type Position = Int where it >= 0

pub data Playback {
  search: Window,  // every frame was recorded within this
  frame_step: Window,  // the time from one position in a recording to the next
  longest_recording: Int? = none,  // always given if any frame lacks a position
  drift: Drift = Drift {},  // if this is zero, tick rates are exact
  counters: List<Counter>,  // longest period first, which is the quickest order to solve them in
  frames: List<Frame>,
  repeated_rows: Size = 0,  // how many rows were skipped, because their frame had been read already
} where frame_step.first >= 0

// What the claims about a report take for granted of its input.
pub spec fn Playback.is_valid(self) -> Bool {
  @counters.size > 0
    and (every counter in @counters { 4 * counter.jitter + 2 <= counter.size })
    and (every frame in @frames { frame.readings.size == @counters.size })
    and (any frame in @frames { frame.known_time is not none })
    and have_distinct_ids(@frames)
    and agree_on_positions(@frames)
}

pub spec fn have_distinct_ids(frames: [Frame]) -> Bool {
  every later in 0..frames.size {
    every earlier in 0..later { frames[earlier].id != frames[later].id }
  }
}

pub spec fn agree_on_positions(frames: [Frame]) -> Bool {
  every a in frames {
    every b in frames {
      if a.recording == b.recording { (a.position is none) == (b.position is none) }
    }
  }
}

// Six places make a Decimal's units microseconds. The ranges keep all arithmetic from overflowing.
pub type Seconds = Decimal(6)
type Time = Seconds where -100_000_000_000 <= it <= 100_000_000_000
type Length = Seconds where 0 <= it <= 100_000_000_000
type Factor = Seconds where 0 < it <= 1_000_000
type PartsPerMillion = Decimal(6) where 0 <= it <= 1000
type Name = Text where not it.is_blank(), "can't be blank"

data Setup is Json {
  search: Search,
  frame_step: FrameStep,
  longest_recording: Length?,
  drift_ppm: PartsPerMillion = 0,
  counters: List<CounterSetup>,
  known: List<KnownFrame>,
}

data Search { from: Time, to: Time } where from <= to, "from is after to"
data FrameStep { min: Length, max: Length } where min <= max, "min is above max"
data KnownFrame { frame: Name, time: Time }

data CounterSetup {
  name: Name,
  size: CounterSize,
  rate: Factor,
  per_seconds: Factor = 1,
  jitter: Ticks,
}

const fixed_columns: List<Text> = ["frame", "recording", "position"]

fn refuse(message: Str) -> never { fail BadInput { message } }

pub fn parse(setup_json: Str, frames_csv: Str) -> Playback {
  claim if succeeds { result.is_valid() }

  setup = json.decode_strict<Setup>(setup_json) catch e { refuse("setup: {e}") }
  search = Window { first: setup.search.from.units, last: setup.search.to.units }
  frame_step = Window { first: setup.frame_step.min.units, last: setup.frame_step.max.units }
  all_counters = read_counters(setup.counters)
  var (frames, repeated_rows) = read_frames(frames_csv, all_counters) catch csv.ParseError(e) {
    refuse("frames: {e}")
  }

  mark_known(edit frames, setup.known, search)
  longest_recording = setup.longest_recording?.units
  check_positions(frames, longest_recording)
  drift = Drift { parts: setup.drift_ppm.units }
  Playback {
    search,
    frame_step,
    longest_recording,
    drift,
    counters: all_counters,
    frames,
    repeated_rows,
  }
}

fn read_counters(entries: [CounterSetup]) -> List<Counter> {
  claim if succeeds {
    result.size > 0 and every counter in result { 4 * counter.jitter + 2 <= counter.size }
  }

  if entries.is_empty() { refuse("setup: at least one counter is needed") }

  var names = Set.of(fixed_columns), all_counters = List<Counter>()
  for entry in entries {
    if names.has(entry.name) { refuse("setup: two columns would be named {entry.name}") }
    names.add(entry.name)
    all_counters.push(read_counter(entry))
  }

  all_counters.sort_by(counter => -counter.period())
  all_counters
}

fn read_counter(entry: CounterSetup) -> Counter {
  claim if succeeds { 4 * result.jitter + 2 <= result.size }

  CounterSetup { name, size, rate, per_seconds, jitter } = entry

  // With any more, two frames' readings would agree whatever time had passed between them.
  most_jitter = (size - 2) / 4
  if jitter > most_jitter {
    refuse("setup: {name} wraps at {size}, so its jitter can be at most {most_jitter}")
  }

  microsecond = rate.units
  tick = per_seconds.units * 1_000_000
  if tick < microsecond { refuse("setup: {name} ticks more than once a microsecond") }

  common = tick.gcd(microsecond)
  Counter { name, size, jitter, microsecond: microsecond / common, tick: tick / common }
}

// The rows that have been read so far.
type Received {
  frames: List<Frame> = [],
  lines: Map<Text, Int> = Map(),  // each frame's first line, by its id, in the order of `frames`
  repeated_rows: Size = 0,
}
  claim have_distinct_ids(@frames)
  claim @lines.keys() == @frames.map(frame => frame.id)

// Rows that share an id have to agree. If the first were believed over the others, the order of
// playback would decide the report.
fn Received.add(edit self, take frame: Frame, line: Int) {
  // A row is refused just if it contradicts an earlier one, so a copy never is.
  claim fails
    == any earlier in old @frames { earlier.id == (old frame).id and earlier != old frame }

  // No row's stamp is lost by skipping it.
  claim if succeeds { @frames.has(old frame) }

  claim if succeeds {
    if any earlier in old @frames { earlier.id == (old frame).id } {
      @frames == old @frames and @repeated_rows == old @repeated_rows + 1
    } else {
      @frames == old @frames + [old frame] and @repeated_rows == old @repeated_rows
    }
  }

  index = @lines.position_or_insert(frame.id, line)
  if index == @frames.size {
    @frames.push(frame)
  } else if frame == @frames[index] {
    @repeated_rows += 1
  } else {
    repeat = "frame {frame.id} is already on line {@lines.value_at(index)}"
    refuse("frames: line {line}: {repeat}, with a different recording, position or reading")
  }
}

// Returns each frame once, and how many rows were skipped.
fn read_frames(text: Str, all_counters: [Counter]) -> (List<Frame>, Size) {
  claim if succeeds {
    have_distinct_ids(result.0)
      and every frame in result.0 { frame.readings.size == all_counters.size }
  }

  var rows = csv.named_reader(text, ',')
  rows.rename_columns(name => name.trim())
  needed =
    fixed_columns.filter(name => name != "position") + all_counters.map(counter => counter.name)
  for name in needed {
    if not rows.names.has(name) { refuse("frames: there's no column named {name}") }
  }

  var received = Received {}
  while rows.next() {
    frame = read_frame(rows, all_counters) catch mistake {
      if is_header(rows.row, needed) {
        refuse("frames: line {rows.line}: this row repeats the header")
      }

      fail mistake
    }

    received.add(frame, rows.line)
  }

  (received.frames, received.repeated_rows)
}

// Another file's header may have the columns in another order, or a byte-order mark before them.
fn is_header(cells: [Text], needed: [Text]) -> Bool {
  needed.all(name => cells.any(cell => cell.trim_prefix("\u{feff}").trim() == name))
}

fn read_frame(row: csv.Reader, all_counters: [Counter]) -> Frame {
  Frame {
    id: name_in(row, "frame"),
    recording: name_in(row, "recording"),
    position: position_in(row),
    readings: all_counters.map(counter => Ticks(number_in(row, counter.name, counter.size - 1))),
  }
}

fn position_in(row: csv.Reader) -> Position? {
  if (try row.get("position")).is_blank() {
    none
  } else {
    number_in(row, "position", Int.max_value())
  }
}

fn cell_in(row: csv.Reader, column: Str) -> Text {
  (row.get(column) else panic("the header was checked")).trim()
}

fn name_in(row: csv.Reader, column: Str) -> Text {
  name = cell_in(row, column)
  if name.is_empty() { refuse("frames: line {row.line}: {column} can't be blank") }
  name
}

fn number_in(row: csv.Reader, column: Str, most: Int) -> Int {
  if cell_in(row, column).to_int() is some(number) and 0 <= number <= most { return number }
  refuse("frames: line {row.line}: {column} must be a whole number from 0 to {most}")
}

fn check_positions(frames: [Frame], longest_recording: Int?) {
  claim if succeeds { agree_on_positions(frames) }

  var has_positions = Map<Text, Bool>()
  for at, frame in frames {
    invariant every each in frames[..at] {
      has_positions.get(each.recording) == (each.position is not none)
    }

    has_position = frame.position is not none
    if has_positions.get_or_insert(frame.recording, has_position) != has_position {
      refuse("frames: only some frames of recording {frame.recording} have a position")
    }

    if not has_position and longest_recording is none {
      refuse("setup: longest_recording is needed, as frame {frame.id} has no position")
    }
  }
}

fn mark_known(edit frames: [Frame], known: [KnownFrame], search: Window) {
  claim every index, frame in frames {
    frame.id == (old frames)[index].id and frame.readings == (old frames)[index].readings
  }

  claim if succeeds {
    any frame in frames { frame.known_time is not none }
  }

  if known.is_empty() { refuse("setup: at least one known frame is needed") }

  var indexes = Map<Text, Int>()
  for index, frame in frames { indexes[frame.id] = index }
  for entry in known {
    id = entry.frame
    index = indexes.get(id) else refuse("setup: known frame {id} isn't among the frames")
    if frames[index].known_time is not none { refuse("setup: known frame {id} is listed twice") }
    if not (search.first <= entry.time.units <= search.last) {
      refuse("setup: known frame {id} is outside the search")
    }

    frames[index].known_time = entry.time.units
  }
}
