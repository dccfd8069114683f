// These tests run the real main on a simulated machine.
import server/scenarios { CommandResult, run_command, start_command, write_file }

// The counters repeat together every 60 seconds, and always agree on whether a second is even.
const setup = """
  \{
    "search": \{"from": 0, "to": 79},
    "frame_step": \{"min": 1, "max": 3},
    "counters": [
      \{"name": "x", "size": 12, "rate": 1, "jitter": 0},
      \{"name": "y", "size": 10, "rate": 1, "jitter": 0}
    ],
    "known": [\{"frame": "start", "time": 0}]
  }
  """

const frames = """
  frame,recording,position,x,y
  late,c,0,11,7
  twice,b,0,1,3
  odd,d,0,1,2
  start,a,0,0,0
  """

fn with_tool(scene: fn()) {
  scenarios.run(main, autostart: false, files: [("setup", setup), ("frames", frames)], scene)
}

test "prints each frame once, under what became of it" with scenarios {
  stdout = """
    4 frames: 1 known, 1 solved, 0 doubtful, 1 ambiguous, 1 unplaced. Times are in seconds.

    Timeline
         time       +/-  frame  recording  position  status
     0.000000  0.000000  start  a                 0  known
    47.500000  0.500000  late   c                 0  solved

    Ambiguous
            time       +/-  frame  recording  position  status
       13.500000  0.500000  twice  b                 0  ambiguous
    or 73.500000  0.500000

    Unplaced
    frame  recording  position  status
    odd    d                 0  unplaced: no time reproduces its counters

    Gaps
        from         to     length  after  before
    0.000000  47.000000  47.000000  start  late    may hold 1 ambiguous frame

    Missing positions: none

    Resets: none

    Breaks: none

    """
  with_tool(() => {
    expect run_command("setup frames") == CommandResult { stdout }
  })
}

test "--json gives the same report, with each time's whole window" with scenarios {
  stdout = [
    `{"timeline":[{"frame":"start","recording":"a","position":0,"status":"known",`,
    `"times":[{"time":0.000000,"earliest":0.000000,"latest":0.000000}]},`,
    `{"frame":"late","recording":"c","position":0,"status":"solved",`,
    `"times":[{"time":47.500000,"earliest":47.000000,"latest":47.999999}]}],`,
    `"ambiguous":[{"frame":"twice","recording":"b","position":0,"status":"ambiguous",`,
    `"times":[{"time":13.500000,"earliest":13.000000,"latest":13.999999},`,
    `{"time":73.500000,"earliest":73.000000,"latest":73.999999}]}],`,
    `"unplaced":[{"frame":"odd","recording":"d","position":0,"status":"unplaced",`,
    `"concern":"no_solution","times":[]}],`,
    `"gaps":[{"after":"start","before":"late","from":0.000000,"to":47.000000,`,
    `"ambiguous_frames":1}],"missing":[],"resets":[],"breaks":[]}`,
    "\n",
  ].join("")
  with_tool(() => {
    expect run_command("--json setup frames") == CommandResult { stdout }
  })
}

const demo_setup: [u8] = embed "../demo/setup.json"
const demo_frames: [u8] = embed "../demo/frames.csv"
const demo_report: [u8] = embed "../demo/report.txt"

test "the demo gives the report that's saved beside it" with scenarios {
  with_tool(() => {
    write_file("setup", demo_setup)
    write_file("frames", demo_frames)
    expect run_command("setup frames") == CommandResult { stdout: demo_report.utf8_lossy() }
  })
}

test "input that can't be read or used gives no report" with scenarios {
  with_tool(() => {
    expect run_command("setup x")
      == CommandResult { exit_code: 2, stderr: "unwrap: \"x\": no such file or folder\n" }

    write_file("bad", frames.replace("11,7", "12,7"))
    expect run_command("setup bad") == CommandResult {
      exit_code: 2,
      stderr: "unwrap: frames: line 2: x must be a whole number from 0 to 11\n",
    }

    expect run_command("setup").exit_code == 2
    expect run_command("--help").stdout.contains("usage")
  })
}

test "a reader that goes away ends the tool with 141" with scenarios {
  with_tool(() => {
    process = start_command("setup frames")
    process.close_output()
    expect process.wait_for_exit(1m) == 141
  })
}
