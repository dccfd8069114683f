// Frames that came down more than once, and files that were joined.
import random
import server/scenarios { CommandResult }
import ../input { Playback, Seconds }
import ../main { run_with }
import ../missions
import ../toy
import ./setups { CounterSetup, Setup }

test "a frame that came down twice is reported once" with scenarios {
  setup = Setup { known: [("a0", 1200)] }
  rows = """
    a0,a,0,20,176,768
    a1,a,1,20,186,928
    a2,a,2,20,196,64
    a1,a,1,20,186,928
    """
  stdout = """
    3 frames: 1 known, 2 solved, 0 doubtful, 0 ambiguous, 0 unplaced. Skipped 1 repeated row. Times are in seconds.

    Timeline
           time       +/-  frame  recording  position  status
    1200.000000  0.000000  a0     a                 0  known
    1210.031250  0.156250  a1     a                 1  solved
    1220.031250  0.156250  a2     a                 2  solved

    Ambiguous: none

    Unplaced: none

    Gaps: none

    Missing positions: none

    Resets: none

    Breaks: none

    """
  expect setup.run_text(rows) == CommandResult { stdout }
}

test "a file that's joined to itself still has its damaged end frame set aside" with scenarios {
  setup = Setup { known: [("a0", 1200)] }
  rows = """
    a0,a,0,20,176,768
    a1,a,1,20,186,928
    a2,a,2,20,196,64
    a3,a,3,0,0,0
    b0,b,0,83,904,128
    b1,b,1,83,914,288
    b2,b,2,83,924,448
    b2,b,2,83,924,448
    b1,b,1,83,914,288
    b0,b,0,83,904,128
    a3,a,3,0,0,0
    a2,a,2,20,196,64
    a1,a,1,20,186,928
    a0,a,0,20,176,768
    """
  stdout = """
    7 frames: 1 known, 5 solved, 0 doubtful, 0 ambiguous, 1 unplaced. Skipped 7 repeated rows. Times are in seconds.

    Timeline
           time       +/-  frame  recording  position  status
    1200.000000  0.000000  a0     a                 0  known
    1210.031250  0.156250  a1     a                 1  solved
    1220.031250  0.156250  a2     a                 2  solved
    5000.031250  0.156250  b0     b                 0  solved
    5010.031250  0.156250  b1     b                 1  solved
    5020.031250  0.156250  b2     b                 2  solved

    Ambiguous: none

    Unplaced
    frame  recording  position  status
    a3     a                 3  unplaced: its stamp is damaged, or a counter reset beside it

    Gaps
           from           to       length  after  before
    1220.187499  4999.875000  3779.687501  a2     b0

    Missing positions: none

    Resets: none

    Breaks: none

    """
  expect setup.run_text(rows) == CommandResult { stdout }
}

test "a repeat may differ in spaces and in ignored columns" with scenarios {
  setup = Setup { known: [("a0", 1200)] }
  rows = """
    frame,recording,position,coarse,medium,fine,station
    a1,a,1,20,186,928,north
    a0,a,0,20,176,768,north
     a1 ,a,1,20,186,928,south
    a1,a,1,20,186,928,east
    """
  stdout = [
    `{"timeline":[{"frame":"a0","recording":"a","position":0,"status":"known",`,
    `"times":[{"time":1200.000000,"earliest":1200.000000,"latest":1200.000000}]},{"frame":"a1",`,
    `"recording":"a","position":1,"status":"solved","times":[{"time":1210.031250,`,
    `"earliest":1209.875000,"latest":1210.187499}]}],"ambiguous":[],"unplaced":[],"gaps":[],`,
    `"missing":[],"resets":[],"breaks":[],"repeated_rows":2}`,
    "\n",
  ].join("")
  expect run_with("--json setup frames", setup.json(), "{rows}\n") == CommandResult { stdout }
}

test "the JSON counts skipped rows between the breaks and the clock" with scenarios {
  setup = Setup { drift_ppm: "20", known: [("a0", 1200), ("b0", 5000)] }
  rows = """
    b0,b,0,83,904,128
    a0,a,0,20,176,768
    a1,a,1,20,186,928
    b0,b,0,83,904,128
    """
  stdout = [
    `{"timeline":[{"frame":"a0","recording":"a","position":0,"status":"known",`,
    `"times":[{"time":1200.000000,"earliest":1200.000000,"latest":1200.000000}]},{"frame":"a1",`,
    `"recording":"a","position":1,"status":"solved","times":[{"time":1210.000004,`,
    `"earliest":1209.812304,"latest":1210.187703}]},{"frame":"b0","recording":"b","position":0,`,
    `"status":"known","times":[{"time":5000.000000,"earliest":5000.000000,`,
    `"latest":5000.000000}]}],"ambiguous":[],"unplaced":[],"gaps":[{"after":"a1","before":"b0",`,
    `"from":1210.187703,"to":5000.000000,"ambiguous_frames":0}],"missing":[],"resets":[],`,
    `"breaks":[],"repeated_rows":1,"clock":[{"after":"a0","before":"b0","from":1200.000000,`,
    `"to":5000.000000,"least_gain":-0.076000,"most_gain":0.076000}]}`,
    "\n",
  ].join("")
  expect setup.run_json(rows) == CommandResult { stdout }
}

test "an ambiguous frame counts once, and its three rows add two" with scenarios {
  setup = Setup { search: (0, 21_600), longest_recording: 60, known: [("a0", 1200)] }
  rows = """
    x,loose,,83,904,128
    a0,a,0,20,176,768
    y,loose,,83,934,608
    x,loose,,83,904,128
    y,loose,,83,934,608
    x,loose,,83,904,128
    """
  stdout = """
    3 frames: 1 known, 0 solved, 0 doubtful, 2 ambiguous, 0 unplaced. Skipped 3 repeated rows. Times are in seconds.

    Timeline
           time       +/-  frame  recording  position  status
    1200.000000  0.000000  a0     a                 0  known

    Ambiguous
               time       +/-  frame  recording  position  status
        5000.031250  0.156250  x      loose             -  ambiguous
    or 20360.031250  0.156250
        5030.031250  0.156250  y      loose             -  ambiguous
    or 20390.031250  0.156250

    Unplaced: none

    Gaps: none

    Missing positions: none

    Resets: none

    Breaks: none

    """
  expect setup.run_text(rows) == CommandResult { stdout }
}

test "ids that differ in a capital are different frames, even at one position" with scenarios {
  setup = Setup { known: [("a0", 1200)] }
  rows = """
    a0,a,0,20,176,768
    a1,a,1,20,186,928
    A1,a,1,20,186,928
    a2,a,2,20,196,64
    """
  stdout = """
    4 frames: 1 known, 3 solved, 0 doubtful, 0 ambiguous, 0 unplaced. Times are in seconds.

    Timeline
           time       +/-  frame  recording  position  status
    1200.000000  0.000000  a0     a                 0  known
    1210.031250  0.156250  A1     a                 1  solved
    1210.031250  0.156250  a1     a                 1  solved
    1220.031250  0.156250  a2     a                 2  solved

    Ambiguous: none

    Unplaced: none

    Gaps: none

    Missing positions: none

    Resets: none

    Breaks: none

    """
  expect setup.run_text(rows) == CommandResult { stdout }
}

// Returns a simulated mission's setup, and a row for each of its frames.
fn written_out(playback: Playback, drift_ppm: Int) -> (Setup, List<Text>) {
  setup = Setup {
    search: (0, playback.search.last / toy.second),
    longest_recording: 100,
    drift_ppm: "{drift_ppm}",
    counters: [
      CounterSetup { name: "coarse", size: 65_536, per_seconds: 60 },
      CounterSetup { name: "medium", size: 4096, jitter: 1 },
      CounterSetup { name: "fine", size: 4096, rate: 64, jitter: 1 },
    ],
    known: playback.frames.filter_map(frame => {
      frame.known_time.map(time => (frame.id, Seconds.units(time)))
    }),
  }

  rows = playback.frames.map(frame => {
    position = frame.position.map(number => "{number}") else ""
    readings = frame.readings.map(reading => "{reading}").join(",")
    "{frame.id},{frame.recording},{position},{readings}"
  })

  (setup, rows)
}

test "copying rows to anywhere below the header changes only the count" (seed: u64) with scenarios {
  var rng = random.new(seed)
  var (setup, rows) = written_out(missions.troubled(edit rng), drift_ppm: rng.below(2))
  once = rows.join("\n")
  copies = rng.between(2, 100)
  for _ in 0..copies {
    row = copy rows[rng.below(rows.size)]
    rows.insert(rng.between(0, rows.size), row)
  }

  copied = rows.join("\n")
  for (result, original, count) in [
    (setup.run_text(copied), setup.run_text(once), " Skipped {copies} repeated rows."),
    (setup.run_json(copied), setup.run_json(once), ",\"repeated_rows\":{copies}"),
  ] {
    expect result.exit_code == 0 and result.stdout.count(count) == 1
    expect result.stdout.replace(count, "") == original.stdout
  }
}

test "two rows with one id and different readings are refused" with scenarios {
  setup = Setup { known: [("a0", 1200)] }
  rows = """
    a0,a,0,20,176,768
    a1,a,1,20,186,928
    a1,a,1,20,187,928
    """
  reason = "frame a1 is already on line 3, with a different recording, position or reading"
  expect setup.run_text(rows)
    == CommandResult { exit_code: 2, stderr: "unwrap: frames: line 4: {reason}\n" }
}

test "a frame that's listed twice as known is refused, though it came down twice" with scenarios {
  setup = Setup { known: [("a0", 1200), ("a0", 1200)] }
  rows = """
    a0,a,0,20,176,768
    a1,a,1,20,186,928
    a0,a,0,20,176,768
    """
  expect setup.run_text(rows)
    == CommandResult { exit_code: 2, stderr: "unwrap: setup: known frame a0 is listed twice\n" }
}

test "two files that are joined with both headers are refused, naming the second" with scenarios {
  setup = Setup { search: (0, 10_000), known: [("p0", 1000)] }
  rows = """
    p0,p,0,16,1000,640
    p1,p,1,16,1010,800
    frame,recording,position,coarse,medium,fine
    q0,q,0,50,952,896
    q1,q,1,50,962,32
    """
  expect setup.run_text(rows) == CommandResult {
    exit_code: 2,
    stderr: "unwrap: frames: line 4: this row repeats the header\n",
  }
}
