// Writes setups, and runs the real main on them. The tests in this folder each give a whole input
// and its whole report.
import server/scenarios { CommandResult }
import ../input { Seconds }
import ../main { run_with }

pub data CounterSetup {
  name: Text,
  size: Int,
  rate: Int = 1,
  per_seconds: Int? = none,
  jitter: Int = 0,
}

// The counters of the demo.
const orbiter: List<CounterSetup> = [
  CounterSetup { name: "coarse", size: 256, per_seconds: 60 },
  CounterSetup { name: "medium", size: 1024, jitter: 1 },
  CounterSetup { name: "fine", size: 1024, rate: 16, jitter: 1 },
]

// A field that's none is left out of the file.
pub data Setup {
  search: (Int, Int) = (0, 15_000),
  step: (Int, Int) = (9, 11),
  longest_recording: Int? = none,
  drift_ppm: Text? = none,
  counters: List<CounterSetup> = orbiter,
  known: List<(Text, Seconds)>,
}

// Returns a JSON object, given the text of each field's value.
fn object(fields: [(Str, Text?)]) -> Text {
  present = fields.filter_map(((name, value)) => value.map(text => "\"{name}\": {text}"))
  "\{{present.join(", ")}}"
}

fn CounterSetup.json(self) -> Text {
  object([
    ("name", "\"{@name}\""),
    ("size", "{@size}"),
    ("rate", "{@rate}"),
    ("per_seconds", @per_seconds.map(seconds => "{seconds}")),
    ("jitter", "{@jitter}"),
  ])
}

pub fn Setup.json(self) -> Text {
  known = @known.map(((id, time)) => {
    object([("frame", "\"{id}\""), ("time", time.text().without_trailing_zeros())])
  })

  object([
    ("search", object([("from", "{@search.0}"), ("to", "{@search.1}")])),
    ("frame_step", object([("min", "{@step.0}"), ("max", "{@step.1}")])),
    ("longest_recording", @longest_recording.map(seconds => "{seconds}")),
    ("drift_ppm", @drift_ppm),
    ("counters", "[{@counters.map(counter => counter.json()).join(", ")}]"),
    ("known", "[{known.join(", ")}]"),
  ])
}

// Puts a header above the rows, with a column for each counter.
pub fn Setup.csv(self, rows: Str) -> Text {
  "frame,recording,position,{@counters.map(counter => counter.name).join(",")}\n{rows}\n"
}

pub fn Setup.run_text(self, rows: Str) -> CommandResult {
  run_with("setup frames", @json(), @csv(rows))
}

pub fn Setup.run_json(self, rows: Str) -> CommandResult {
  run_with("--json setup frames", @json(), @csv(rows))
}
