// These tests run the real main on a simulated machine. They cover the two formats and the exit
// codes, and those in cases/ cover the rules, by topic.
import server/scenarios { CommandResult, run_command, start_command, write_file }
import ./cases/setups { CounterSetup, Setup }

// The counters repeat together every 60 seconds, and always agree on whether a second is even.
const small = Setup {
  search: (0, 79),
  step: (1, 3),
  counters: [CounterSetup { name: "x", size: 12 }, CounterSetup { name: "y", size: 10 }],
  known: [("start", 0)],
}

const small_rows = """
  late,c,0,11,7
  twice,b,0,1,3
  odd,d,0,1,2
  start,a,0,0,0
  """

fn with_tool(setup_json: Str, frames_csv: Str, scene: fn()) {
  scenarios.run(
    main,
    autostart: false,
    files: [("setup", setup_json), ("frames", frames_csv)],
    scene,
  )
}

// The files are named setup and frames.
pub fn run_with(arguments: Str, setup_json: Str, frames_csv: Str) -> CommandResult {
  var result = CommandResult {}
  with_tool(setup_json, frames_csv, () => { result = run_command(arguments) })
  result
}

test "prints each frame once, under what became of it" with scenarios {
  stdout = """
    4 frames: 1 known, 1 solved, 0 doubtful, 1 ambiguous, 1 unplaced. Times are in seconds.

    Timeline
         time       +/-  frame  recording  position  status
     0.000000  0.000000  start  a                 0  known
    47.500000  0.500000  late   c                 0  solved

    Ambiguous
            time       +/-  frame  recording  position  status
       13.500000  0.500000  twice  b                 0  ambiguous
    or 73.500000  0.500000

    Unplaced
    frame  recording  position  status
    odd    d                 0  unplaced: no time reproduces its counters

    Gaps
        from         to     length  after  before
    0.000000  47.000000  47.000000  start  late    may hold 1 ambiguous frame

    Missing positions: none

    Resets: none

    Breaks: none

    """
  expect small.run_text(small_rows) == CommandResult { stdout }
}

test "--json gives the same report, with each time's whole window" with scenarios {
  stdout = [
    `{"timeline":[{"frame":"start","recording":"a","position":0,"status":"known",`,
    `"times":[{"time":0.000000,"earliest":0.000000,"latest":0.000000}]},`,
    `{"frame":"late","recording":"c","position":0,"status":"solved",`,
    `"times":[{"time":47.500000,"earliest":47.000000,"latest":47.999999}]}],`,
    `"ambiguous":[{"frame":"twice","recording":"b","position":0,"status":"ambiguous",`,
    `"times":[{"time":13.500000,"earliest":13.000000,"latest":13.999999},`,
    `{"time":73.500000,"earliest":73.000000,"latest":73.999999}]}],`,
    `"unplaced":[{"frame":"odd","recording":"d","position":0,"status":"unplaced",`,
    `"concern":"no_solution","times":[]}],`,
    `"gaps":[{"after":"start","before":"late","from":0.000000,"to":47.000000,`,
    `"ambiguous_frames":1}],"missing":[],"resets":[],"breaks":[]}`,
    "\n",
  ].join("")
  expect small.run_json(small_rows) == CommandResult { stdout }
}

const demo_setup: [u8] = embed "../demo/setup.json"
const demo_frames: [u8] = embed "../demo/frames.csv"
const demo_report: [u8] = embed "../demo/report.txt"

test "the demo gives the report that's saved beside it" with scenarios {
  expect run_with("setup frames", demo_setup.utf8_lossy(), demo_frames.utf8_lossy())
    == CommandResult { stdout: demo_report.utf8_lossy() }
}

const readme: [u8] = embed "../README.md"

test "README.md shows the demo's files as they are" {
  expect readme.contains(demo_setup) and readme.contains(demo_frames)
  expect readme.contains(demo_report)
}

test "only a setup with drift gives a Clock section or key, even with nothing in it"
    with scenarios {
  zero = Setup { ..small, drift_ppm: "0" }
  expect zero.run_text(small_rows) == small.run_text(small_rows)
  expect zero.run_json(small_rows) == small.run_json(small_rows)

  least = Setup { ..small, drift_ppm: "0.000001" }
  expect least.run_text(small_rows).stdout.ends_with("\n\nBreaks: none\n\nClock: none\n")
  expect least.run_json(small_rows).stdout.ends_with(`"breaks":[],"clock":[]}` + "\n")
}

test "a large count of skipped rows has commas in the text, but not in the JSON" with scenarios {
  rows = small_rows + "\nodd,d,0,1,2".repeat(1200)
  expect small.run_text(rows).stdout
    .contains("1 unplaced. Skipped 1,200 repeated rows. Times are in seconds.\n")
  expect small.run_json(rows).stdout.ends_with(`"breaks":[],"repeated_rows":1200}` + "\n")
}

test "input that can't be read or used gives no report" with scenarios {
  with_tool(small.json(), small.csv(small_rows), () => {
    expect run_command("setup x")
      == CommandResult { exit_code: 2, stderr: "unwrap: \"x\": no such file or folder\n" }

    write_file("bad", small.csv(small_rows.replace("11,7", "12,7")))
    expect run_command("setup bad") == CommandResult {
      exit_code: 2,
      stderr: "unwrap: frames: line 2: x must be a whole number from 0 to 11\n",
    }

    expect run_command("setup").exit_code == 2
    expect run_command("--help").stdout.contains("usage")
  })
}

test "a reader that goes away ends the tool with 141" with scenarios {
  with_tool(small.json(), small.csv(small_rows), () => {
    process = start_command("setup frames")
    process.close_output()
    expect process.wait_for_exit(1m) == 141
  })
}
