// These tests run the real main on a simulated machine.
import random
import server/scenarios { CommandResult, run_command, start_command, write_file }
import ./cases/setups { CounterSetup, Setup }
import ./input { Playback, Seconds }
import ./missions
import ./toy

// The counters repeat together every 60 seconds, and always agree on whether a second is even.
const small = Setup {
  search: (0, 79),
  step: (1, 3),
  counters: [CounterSetup { name: "x", size: 12 }, CounterSetup { name: "y", size: 10 }],
  known: [("start", 0)],
}

const small_rows = """
  late,c,0,11,7
  twice,b,0,1,3
  odd,d,0,1,2
  start,a,0,0,0
  """

fn with_tool(setup_json: Str, frames_csv: Str, scene: fn()) {
  scenarios.run(
    main,
    autostart: false,
    files: [("setup", setup_json), ("frames", frames_csv)],
    scene,
  )
}

// The files are named setup and frames.
pub fn run_with(arguments: Str, setup_json: Str, frames_csv: Str) -> CommandResult {
  var result = CommandResult {}
  with_tool(setup_json, frames_csv, () => { result = run_command(arguments) })
  result
}

test "prints each frame once, under what became of it" with scenarios {
  stdout = """
    4 frames: 1 known, 1 solved, 0 doubtful, 1 ambiguous, 1 unplaced. Times are in seconds.

    Timeline
         time       +/-  frame  recording  position  status
     0.000000  0.000000  start  a                 0  known
    47.500000  0.500000  late   c                 0  solved

    Ambiguous
            time       +/-  frame  recording  position  status
       13.500000  0.500000  twice  b                 0  ambiguous
    or 73.500000  0.500000

    Unplaced
    frame  recording  position  status
    odd    d                 0  unplaced: no time reproduces its counters

    Gaps
        from         to     length  after  before
    0.000000  47.000000  47.000000  start  late    may hold 1 ambiguous frame

    Missing positions: none

    Resets: none

    Breaks: none

    """
  expect small.run_text(small_rows) == CommandResult { stdout }
}

test "--json gives the same report, with each time's whole window" with scenarios {
  stdout = [
    `{"timeline":[{"frame":"start","recording":"a","position":0,"status":"known",`,
    `"times":[{"time":0.000000,"earliest":0.000000,"latest":0.000000}]},`,
    `{"frame":"late","recording":"c","position":0,"status":"solved",`,
    `"times":[{"time":47.500000,"earliest":47.000000,"latest":47.999999}]}],`,
    `"ambiguous":[{"frame":"twice","recording":"b","position":0,"status":"ambiguous",`,
    `"times":[{"time":13.500000,"earliest":13.000000,"latest":13.999999},`,
    `{"time":73.500000,"earliest":73.000000,"latest":73.999999}]}],`,
    `"unplaced":[{"frame":"odd","recording":"d","position":0,"status":"unplaced",`,
    `"concern":"no_solution","times":[]}],`,
    `"gaps":[{"after":"start","before":"late","from":0.000000,"to":47.000000,`,
    `"ambiguous_frames":1}],"missing":[],"resets":[],"breaks":[]}`,
    "\n",
  ].join("")
  expect small.run_json(small_rows) == CommandResult { stdout }
}

const demo_setup: [u8] = embed "../demo/setup.json"
const demo_frames: [u8] = embed "../demo/frames.csv"
const demo_report: [u8] = embed "../demo/report.txt"

test "the demo gives the report that's saved beside it" with scenarios {
  expect run_with("setup frames", demo_setup.utf8_lossy(), demo_frames.utf8_lossy())
    == CommandResult { stdout: demo_report.utf8_lossy() }
}

test "input that can't be read or used gives no report" with scenarios {
  with_tool(small.json(), small.csv(small_rows), () => {
    expect run_command("setup x")
      == CommandResult { exit_code: 2, stderr: "unwrap: \"x\": no such file or folder\n" }

    write_file("bad", small.csv(small_rows.replace("11,7", "12,7")))
    expect run_command("setup bad") == CommandResult {
      exit_code: 2,
      stderr: "unwrap: frames: line 2: x must be a whole number from 0 to 11\n",
    }

    expect run_command("setup").exit_code == 2
    expect run_command("--help").stdout.contains("usage")
  })
}

test "a reader that goes away ends the tool with 141" with scenarios {
  with_tool(small.json(), small.csv(small_rows), () => {
    process = start_command("setup frames")
    process.close_output()
    expect process.wait_for_exit(1m) == 141
  })
}

test "a recording that ends in a frame of zeros makes no reset" with scenarios {
  setup = Setup { known: [("a0", 1200)] }
  rows = """
    a0,a,0,20,176,768
    a1,a,1,20,186,928
    a2,a,2,20,196,64
    a3,a,3,0,0,0
    b0,b,0,83,904,128
    b1,b,1,83,914,288
    b2,b,2,83,924,448
    """
  stdout = """
    7 frames: 1 known, 5 solved, 0 doubtful, 0 ambiguous, 1 unplaced. Times are in seconds.

    Timeline
           time       +/-  frame  recording  position  status
    1200.000000  0.000000  a0     a                 0  known
    1210.031250  0.156250  a1     a                 1  solved
    1220.031250  0.156250  a2     a                 2  solved
    5000.031250  0.156250  b0     b                 0  solved
    5010.031250  0.156250  b1     b                 1  solved
    5020.031250  0.156250  b2     b                 2  solved

    Ambiguous: none

    Unplaced
    frame  recording  position  status
    a3     a                 3  unplaced: its stamp is damaged, or a counter reset beside it

    Gaps
           from           to       length  after  before
    1220.187499  4999.875000  3779.687501  a2     b0

    Missing positions: none

    Resets: none

    Breaks: none

    """
  expect setup.run_text(rows) == CommandResult { stdout }
}

test "the JSON says that an end frame may be damaged or beside a reset" with scenarios {
  setup = Setup { known: [("a0", 1200)] }
  rows = """
    a0,a,0,20,176,768
    a1,a,1,20,186,928
    a2,a,2,20,196,64
    a3,a,3,20,0,224
    b0,b,0,83,904,128
    b1,b,1,83,914,288
    b2,b,2,83,924,448
    """
  stdout = [
    `{"timeline":[{"frame":"a0","recording":"a","position":0,"status":"known",`,
    `"times":[{"time":1200.000000,"earliest":1200.000000,"latest":1200.000000}]},`,
    `{"frame":"a1","recording":"a","position":1,"status":"solved",`,
    `"times":[{"time":1210.031250,"earliest":1209.875000,"latest":1210.187499}]},`,
    `{"frame":"a2","recording":"a","position":2,"status":"solved",`,
    `"times":[{"time":1220.031250,"earliest":1219.875000,"latest":1220.187499}]},`,
    `{"frame":"b0","recording":"b","position":0,"status":"solved",`,
    `"times":[{"time":5000.031250,"earliest":4999.875000,"latest":5000.187499}]},`,
    `{"frame":"b1","recording":"b","position":1,"status":"solved",`,
    `"times":[{"time":5010.031250,"earliest":5009.875000,"latest":5010.187499}]},`,
    `{"frame":"b2","recording":"b","position":2,"status":"solved",`,
    `"times":[{"time":5020.031250,"earliest":5019.875000,"latest":5020.187499}]}],`,
    `"ambiguous":[],"unplaced":[{"frame":"a3","recording":"a","position":3,`,
    `"status":"unplaced","concern":"stray_or_reset","times":[]}],`,
    `"gaps":[{"after":"a2","before":"b0","from":1220.187499,"to":4999.875000,"ambiguous_frames":0}],`,
    `"missing":[],"resets":[],"breaks":[]}`,
    "\n",
  ].join("")
  expect setup.run_json(rows) == CommandResult { stdout }
}

test "a first frame is set aside even if a reset would explain it" with scenarios {
  setup = Setup { known: [("a2", 2063)] }
  rows = """
    b0,b,0,8,500,832
    b1,b,1,8,510,992
    b2,b,2,8,520,128
    a0,a,0,34,700,944
    a1,a,1,34,5,80
    a2,a,2,34,15,240
    a3,a,3,34,25,400
    """
  stdout = """
    7 frames: 1 known, 5 solved, 0 doubtful, 0 ambiguous, 1 unplaced. Times are in seconds.

    Timeline
           time       +/-  frame  recording  position  status
     500.031250  0.156250  b0     b                 0  solved
     510.031250  0.156250  b1     b                 1  solved
     520.031250  0.156250  b2     b                 2  solved
    2053.031250  0.156250  a1     a                 1  solved
    2063.000000  0.000000  a2     a                 2  known
    2073.031250  0.156250  a3     a                 3  solved

    Ambiguous: none

    Unplaced
    frame  recording  position  status
    a0     a                 0  unplaced: its stamp is damaged, or a counter reset beside it

    Gaps
          from           to       length  after  before
    520.187499  2052.875000  1532.687501  b2     a1

    Missing positions: none

    Resets: none

    Breaks: none

    """
  expect setup.run_text(rows) == CommandResult { stdout }
}

test "a real reset beside an end frame is listed where the timeline shows it" with scenarios {
  setup = Setup { known: [("a0", 1200), ("b2", 5020)] }
  rows = """
    a0,a,0,20,176,768
    a1,a,1,20,186,928
    a2,a,2,20,196,64
    a3,a,3,20,5,224
    b0,b,0,83,703,128
    b1,b,1,83,713,288
    b2,b,2,83,723,448
    """
  stdout = """
    7 frames: 2 known, 4 solved, 0 doubtful, 0 ambiguous, 1 unplaced. Times are in seconds.

    Timeline
           time       +/-  frame  recording  position  status
    1200.000000  0.000000  a0     a                 0  known
    1210.031250  0.156250  a1     a                 1  solved
    1220.031250  0.156250  a2     a                 2  solved
    5000.031250  0.156250  b0     b                 0  solved
    5010.031250  0.156250  b1     b                 1  solved
    5020.000000  0.000000  b2     b                 2  known

    Ambiguous: none

    Unplaced
    frame  recording  position  status
    a3     a                 3  unplaced: its stamp is damaged, or a counter reset beside it

    Gaps
           from           to       length  after  before
    1220.187499  4999.875000  3779.687501  a2     b0

    Missing positions: none

    Resets
           from           to  counter  after  before
    1219.875000  5000.187499  medium   a2     b0

    Breaks: none

    """
  expect setup.run_text(rows) == CommandResult { stdout }
}

test "a reset with two agreeing frames on each side sets nothing aside" with scenarios {
  setup = Setup { known: [("a0", 1200)] }
  rows = """
    a0,a,0,20,176,768
    a1,a,1,20,186,928
    a2,a,2,20,196,64
    a3,a,3,20,5,224
    a4,a,4,20,15,384
    b0,b,0,83,703,128
    b1,b,1,83,713,288
    b2,b,2,83,723,448
    """
  stdout = """
    8 frames: 1 known, 7 solved, 0 doubtful, 0 ambiguous, 0 unplaced. Times are in seconds.

    Timeline
           time       +/-  frame  recording  position  status
    1200.000000  0.000000  a0     a                 0  known
    1210.031250  0.156250  a1     a                 1  solved
    1220.031250  0.156250  a2     a                 2  solved
    1230.031250  0.156250  a3     a                 3  solved
    1240.031250  0.156250  a4     a                 4  solved
    5000.031250  0.156250  b0     b                 0  solved
    5010.031250  0.156250  b1     b                 1  solved
    5020.031250  0.156250  b2     b                 2  solved

    Ambiguous: none

    Unplaced: none

    Gaps
           from           to       length  after  before
    1240.187499  4999.875000  3759.687501  a4     b0

    Missing positions: none

    Resets
           from           to  counter  after  before
    1219.875000  1230.187499  medium   a2     a3

    Breaks: none

    """
  expect setup.run_text(rows) == CommandResult { stdout }
}

test "a known end frame is believed, and shows a reset" with scenarios {
  setup = Setup { known: [("a0", 1200), ("a3", 1230)] }
  rows = """
    a0,a,0,20,176,768
    a1,a,1,20,186,928
    a2,a,2,20,196,64
    a3,a,3,20,5,224
    b0,b,0,83,703,128
    b1,b,1,83,713,288
    b2,b,2,83,723,448
    """
  stdout = """
    7 frames: 2 known, 5 solved, 0 doubtful, 0 ambiguous, 0 unplaced. Times are in seconds.

    Timeline
           time       +/-  frame  recording  position  status
    1200.000000  0.000000  a0     a                 0  known
    1210.031250  0.156250  a1     a                 1  solved
    1220.031250  0.156250  a2     a                 2  solved
    1230.000000  0.000000  a3     a                 3  known
    5000.031250  0.156250  b0     b                 0  solved
    5010.031250  0.156250  b1     b                 1  solved
    5020.031250  0.156250  b2     b                 2  solved

    Ambiguous: none

    Unplaced: none

    Gaps
           from           to       length  after  before
    1230.000000  4999.875000  3769.875000  a3     b0

    Missing positions: none

    Resets
           from           to  counter  after  before
    1219.875000  1230.000000  medium   a2     a3

    Breaks: none

    """
  expect setup.run_text(rows) == CommandResult { stdout }
}

test "an end frame that no reset explains is just said to disagree" with scenarios {
  setup = Setup { known: [("a0", 1200)] }
  rows = """
    a0,a,0,20,176,768
    a1,a,1,20,186,928
    a2,a,2,20,196,64
    a3,a,3,20,700,224
    b0,b,0,83,904,128
    b1,b,1,83,914,288
    b2,b,2,83,924,448
    """
  stdout = """
    7 frames: 1 known, 5 solved, 0 doubtful, 0 ambiguous, 1 unplaced. Times are in seconds.

    Timeline
           time       +/-  frame  recording  position  status
    1200.000000  0.000000  a0     a                 0  known
    1210.031250  0.156250  a1     a                 1  solved
    1220.031250  0.156250  a2     a                 2  solved
    5000.031250  0.156250  b0     b                 0  solved
    5010.031250  0.156250  b1     b                 1  solved
    5020.031250  0.156250  b2     b                 2  solved

    Ambiguous: none

    Unplaced
    frame  recording  position  status
    a3     a                 3  unplaced: its stamp disagrees with its neighbors, which agree with each other

    Gaps
           from           to       length  after  before
    1220.187499  4999.875000  3779.687501  a2     b0

    Missing positions: none

    Resets: none

    Breaks: none

    """
  expect setup.run_text(rows) == CommandResult { stdout }
}

test "only a setup with drift gives a Clock section or key, even with nothing in it"
    with scenarios {
  zero = Setup { ..small, drift_ppm: "0" }
  expect zero.run_text(small_rows) == small.run_text(small_rows)
  expect zero.run_json(small_rows) == small.run_json(small_rows)

  least = Setup { ..small, drift_ppm: "0.000001" }
  expect least.run_text(small_rows).stdout.ends_with("\n\nBreaks: none\n\nClock: none\n")
  expect least.run_json(small_rows).stdout.ends_with(`"breaks":[],"clock":[]}` + "\n")
}

const seconds = CounterSetup { name: "seconds", size: 10_000 }
const micros = CounterSetup { name: "micros", size: 10_000_000, rate: 1_000_000 }
const drifting = Setup { drift_ppm: "1000", counters: [seconds, micros], known: [] }

test "too much drift is refused" with scenarios {
  setup = Setup {
    ..drifting,
    search: (0, 6000),
    drift_ppm: "1000.000001",
    known: [("a0", 0), ("e0", 4000)],
  }

  rows = """
    d0,d,0,3979,9200000
    a0,a,0,77,7250000
    f0,f,0,5079,9750000
    c0,c,0,2078,8250000
    e0,e,0,4079,9250000
    b0,b,0,177,7300000
    """
  result = setup.run_text(rows)
  expect result.exit_code == 2 and result.stdout == "" and result.stderr.contains("drift_ppm")
}

test "the JSON gives the least and the most that the clock can have gained" with scenarios {
  setup = Setup {
    ..drifting,
    search: (0, 6000),
    counters: [seconds],
    known: [("c0", 6000), ("a0", 0), ("b0", 5000)],
  }

  rows = """
    a0,a,0,7
    b0,b,0,5005
    c0,c,0,6006
    """
  stdout = [
    `{"timeline":[{"frame":"a0","recording":"a","position":0,"status":"known",`,
    `"times":[{"time":0.000000,"earliest":0.000000,"latest":0.000000}]},{"frame":"b0",`,
    `"recording":"b","position":0,"status":"known","times":[{"time":5000.000000,`,
    `"earliest":5000.000000,"latest":5000.000000}]},{"frame":"c0","recording":"c","position":0,`,
    `"status":"known","times":[{"time":6000.000000,"earliest":6000.000000,`,
    `"latest":6000.000000}]}],"ambiguous":[],"unplaced":[],"gaps":[{"after":"a0","before":"b0",`,
    `"from":0.000000,"to":5000.000000,"ambiguous_frames":0},{"after":"b0","before":"c0",`,
    `"from":5000.000000,"to":6000.000000,"ambiguous_frames":0}],"missing":[],"resets":[],`,
    `"breaks":[],"clock":[{"after":"a0","before":"b0","from":0.000000,"to":5000.000000,`,
    `"least_gain":-2.999999,"most_gain":-1.000001},{"after":"b0","before":"c0",`,
    `"from":5000.000000,"to":6000.000000,"least_gain":0.000001,"most_gain":1.000000}]}`,
    "\n",
  ].join("")
  expect setup.run_json(rows) == CommandResult { stdout }
}

test "known frames that drift can't explain show a reset, and have no row under Clock"
    with scenarios {
  setup = Setup { ..drifting, search: (0, 4000), known: [("a0", 0), ("b0", 2000), ("c0", 4000)] }
  rows = """
    a0,a,0,3,3250000
    b0,b,0,2002,2250000
    c0,c,0,600,1250000
    """
  stdout = """
    3 frames: 3 known, 0 solved, 0 doubtful, 0 ambiguous, 0 unplaced. Times are in seconds.

    Timeline
           time       +/-  frame  recording  position  status
       0.000000  0.000000  a0     a                 0  known
    2000.000000  0.000000  b0     b                 0  known
    4000.000000  0.000000  c0     c                 0  known

    Ambiguous: none

    Unplaced: none

    Gaps
           from           to       length  after  before
       0.000000  2000.000000  2000.000000  a0     b0
    2000.000000  4000.000000  2000.000000  b0     c0

    Missing positions: none

    Resets
           from           to  counter  after  before
    2000.000000  4000.000000  seconds  b0     c0

    Breaks: none

    Clock
        from           to       gain       +/-  after  before
    0.000000  2000.000000  -1.000000  0.000000  a0     b0

    """
  expect setup.run_text(rows) == CommandResult { stdout }
}

test "a margin grows with the distance from a known frame, and not from time zero" with scenarios {
  setup = Setup { ..drifting, search: (799998000, 800006000), known: [("k0", 800000000)] }
  rows = """
    far,far,0,8335,5750000
    k1,k,1,3343,3255000
    early,early,0,2332,2750000
    k0,k,0,3333,3250000
    """
  stdout = """
    4 frames: 1 known, 3 solved, 0 doubtful, 0 ambiguous, 0 unplaced. Times are in seconds.

    Timeline
                time       +/-  frame  recording  position  status
    799998999.499000  1.000502  early  early             0  solved
    800000000.000000  0.000000  k0     k                 0  known
    800000010.005010  0.010006  k1     k                 1  solved
    800005002.505003  5.002506  far    far               0  solved

    Ambiguous: none

    Unplaced: none

    Gaps
                from                to       length  after  before
    799999000.499501  800000000.000000   999.500499  early  k0
    800000010.015016  800004997.502497  4987.487481  k1     far

    Missing positions: none

    Resets: none

    Breaks: none

    Clock: none

    """
  expect setup.run_text(rows) == CommandResult { stdout }
}

test "a frame between known frames has to fit them both" with scenarios {
  setup = Setup { ..drifting, search: (0, 6000), known: [("a0", 0), ("e0", 4000)] }
  rows = """
    d0,d,0,3979,9200000
    a0,a,0,77,7250000
    f0,f,0,5079,9750000
    c0,c,0,2078,8250000
    e0,e,0,4079,9250000
    b0,b,0,177,7300000
    """
  stdout = """
    6 frames: 2 known, 4 solved, 0 doubtful, 0 ambiguous, 0 unplaced. Times are in seconds.

    Timeline
           time       +/-  frame  recording  position  status
       0.000000  0.000000  a0     a                 0  known
     100.050100  0.100051  b0     b                 0  solved
    2000.000000  0.999001  c0     c                 0  solved
    3899.949900  0.100051  d0     d                 0  solved
    4000.000000  0.000000  e0     e                 0  known
    5000.501001  1.000502  f0     f                 0  solved

    Ambiguous: none

    Unplaced: none

    Gaps
           from           to       length  after  before
       0.000000    99.950049    99.950049  a0     b0
     100.150151  1999.000999  1898.850848  b0     c0
    2000.999001  3899.849849  1898.850848  c0     d0
    3900.049951  4000.000000    99.950049  d0     e0
    4000.000000  4999.500499   999.500499  e0     f0

    Missing positions: none

    Resets: none

    Breaks: none

    Clock
        from           to      gain       +/-  after  before
    0.000000  4000.000000  2.000000  0.000000  a0     e0

    """
  expect setup.run_text(rows) == CommandResult { stdout }
}

test "counters of one rate tick together, and a second time that drift allows is kept"
    with scenarios {
  setup = Setup {
    ..drifting,
    search: (0, 10100),
    counters: [CounterSetup { name: "a", size: 100 }, CounterSetup { name: "b", size: 101 }],
    known: [("k0", 0)],
  }

  rows = """
    k0,k,0,0,0
    x0,x,0,0,51
    y0,y,0,5,5
    """
  stdout = """
    3 frames: 1 known, 1 solved, 0 doubtful, 1 ambiguous, 0 unplaced. Times are in seconds.

    Timeline
           time       +/-  frame  recording  position  status
       0.000000  0.000000  k0     k                 0  known
    5000.006001  6.000006  x0     x                 0  solved

    Ambiguous
               time       +/-  frame  recording  position  status
           5.001005  1.005001  y0     y                 0  ambiguous
    or 10096.953047  3.046953

    Unplaced: none

    Gaps
        from           to       length  after  before
    0.000000  4994.005995  4994.005995  k0     x0      may hold 1 ambiguous frame

    Missing positions: none

    Resets: none

    Breaks: none

    Clock: none

    """
  expect setup.run_text(rows) == CommandResult { stdout }
}

test "neighbors narrow the times that drift allows, and damage is still set aside" with scenarios {
  setup = Setup { ..drifting, search: (0, 6000), step: (100, 100), known: [("a0", 1000)] }
  rows = """
    a0,a,0,42,2500000
    a1,a,1,142,2550000
    a2,a,2,243,3100000
    a3,a,3,342,2650000
    a4,a,4,442,2700000
    """
  stdout = """
    5 frames: 1 known, 3 solved, 0 doubtful, 0 ambiguous, 1 unplaced. Times are in seconds.

    Timeline
           time       +/-  frame  recording  position  status
    1000.000000  0.000000  a0     a                 0  known
    1100.000000  0.000000  a1     a                 1  solved
    1300.000000  0.000000  a3     a                 3  solved
    1400.000000  0.000000  a4     a                 4  solved

    Ambiguous: none

    Unplaced
    frame  recording  position  status
    a2     a                 2  unplaced: its stamp disagrees with its neighbors, which agree with each other

    Gaps
           from           to      length  after  before
    1100.000000  1300.000000  200.000000  a1     a3

    Missing positions: none

    Resets: none

    Breaks: none

    Clock: none

    """
  expect setup.run_text(rows) == CommandResult { stdout }
}

test "with drift, the other counters still carry the time across a reset" with scenarios {
  setup = Setup { ..drifting, search: (0, 4000), known: [("a0", 0)] }
  rows = """
    a0,a,0,5007,7250000
    a1,a,1,5017,7255000
    a2,a,2,2,7260000
    a3,a,3,12,7265000
    b0,b,0,2983,8750000
    b1,b,1,2993,8755000
    """
  stdout = """
    6 frames: 1 known, 5 solved, 0 doubtful, 0 ambiguous, 0 unplaced. Times are in seconds.

    Timeline
           time       +/-  frame  recording  position  status
       0.000000  0.000000  a0     a                 0  known
      10.005010  0.010006  a1     a                 1  solved
      20.010020  0.020011  a2     a                 2  solved
      30.015030  0.030016  a3     a                 3  solved
    3001.503002  3.001504  b0     b                 0  solved
    3011.508012  3.011509  b1     b                 1  solved

    Ambiguous: none

    Unplaced: none

    Gaps
         from           to       length  after  before
    30.045046  2998.501498  2968.456452  a3     b0

    Missing positions: none

    Resets
        from         to  counter  after  before
    9.995004  20.030031  seconds  a1     a2

    Breaks: none

    Clock: none

    """
  expect setup.run_text(rows) == CommandResult { stdout }
}

test "a frame that came down twice is reported once" with scenarios {
  setup = Setup { known: [("a0", 1200)] }
  rows = """
    a0,a,0,20,176,768
    a1,a,1,20,186,928
    a2,a,2,20,196,64
    a1,a,1,20,186,928
    """
  stdout = """
    3 frames: 1 known, 2 solved, 0 doubtful, 0 ambiguous, 0 unplaced. Skipped 1 repeated row. Times are in seconds.

    Timeline
           time       +/-  frame  recording  position  status
    1200.000000  0.000000  a0     a                 0  known
    1210.031250  0.156250  a1     a                 1  solved
    1220.031250  0.156250  a2     a                 2  solved

    Ambiguous: none

    Unplaced: none

    Gaps: none

    Missing positions: none

    Resets: none

    Breaks: none

    """
  expect setup.run_text(rows) == CommandResult { stdout }
}

test "a file that's joined to itself still has its damaged end frame set aside" with scenarios {
  setup = Setup { known: [("a0", 1200)] }
  rows = """
    a0,a,0,20,176,768
    a1,a,1,20,186,928
    a2,a,2,20,196,64
    a3,a,3,0,0,0
    b0,b,0,83,904,128
    b1,b,1,83,914,288
    b2,b,2,83,924,448
    b2,b,2,83,924,448
    b1,b,1,83,914,288
    b0,b,0,83,904,128
    a3,a,3,0,0,0
    a2,a,2,20,196,64
    a1,a,1,20,186,928
    a0,a,0,20,176,768
    """
  stdout = """
    7 frames: 1 known, 5 solved, 0 doubtful, 0 ambiguous, 1 unplaced. Skipped 7 repeated rows. Times are in seconds.

    Timeline
           time       +/-  frame  recording  position  status
    1200.000000  0.000000  a0     a                 0  known
    1210.031250  0.156250  a1     a                 1  solved
    1220.031250  0.156250  a2     a                 2  solved
    5000.031250  0.156250  b0     b                 0  solved
    5010.031250  0.156250  b1     b                 1  solved
    5020.031250  0.156250  b2     b                 2  solved

    Ambiguous: none

    Unplaced
    frame  recording  position  status
    a3     a                 3  unplaced: its stamp is damaged, or a counter reset beside it

    Gaps
           from           to       length  after  before
    1220.187499  4999.875000  3779.687501  a2     b0

    Missing positions: none

    Resets: none

    Breaks: none

    """
  expect setup.run_text(rows) == CommandResult { stdout }
}

test "a repeat may differ in spaces and in ignored columns" with scenarios {
  setup = Setup { known: [("a0", 1200)] }
  rows = """
    frame,recording,position,coarse,medium,fine,station
    a1,a,1,20,186,928,north
    a0,a,0,20,176,768,north
     a1 ,a,1,20,186,928,south
    a1,a,1,20,186,928,east
    """
  stdout = [
    `{"timeline":[{"frame":"a0","recording":"a","position":0,"status":"known",`,
    `"times":[{"time":1200.000000,"earliest":1200.000000,"latest":1200.000000}]},{"frame":"a1",`,
    `"recording":"a","position":1,"status":"solved","times":[{"time":1210.031250,`,
    `"earliest":1209.875000,"latest":1210.187499}]}],"ambiguous":[],"unplaced":[],"gaps":[],`,
    `"missing":[],"resets":[],"breaks":[],"repeated_rows":2}`,
    "\n",
  ].join("")
  expect run_with("--json setup frames", setup.json(), "{rows}\n") == CommandResult { stdout }
}

test "the JSON counts skipped rows between the breaks and the clock" with scenarios {
  setup = Setup { drift_ppm: "20", known: [("a0", 1200), ("b0", 5000)] }
  rows = """
    b0,b,0,83,904,128
    a0,a,0,20,176,768
    a1,a,1,20,186,928
    b0,b,0,83,904,128
    """
  stdout = [
    `{"timeline":[{"frame":"a0","recording":"a","position":0,"status":"known",`,
    `"times":[{"time":1200.000000,"earliest":1200.000000,"latest":1200.000000}]},{"frame":"a1",`,
    `"recording":"a","position":1,"status":"solved","times":[{"time":1210.000004,`,
    `"earliest":1209.812304,"latest":1210.187703}]},{"frame":"b0","recording":"b","position":0,`,
    `"status":"known","times":[{"time":5000.000000,"earliest":5000.000000,`,
    `"latest":5000.000000}]}],"ambiguous":[],"unplaced":[],"gaps":[{"after":"a1","before":"b0",`,
    `"from":1210.187703,"to":5000.000000,"ambiguous_frames":0}],"missing":[],"resets":[],`,
    `"breaks":[],"repeated_rows":1,"clock":[{"after":"a0","before":"b0","from":1200.000000,`,
    `"to":5000.000000,"least_gain":-0.076000,"most_gain":0.076000}]}`,
    "\n",
  ].join("")
  expect setup.run_json(rows) == CommandResult { stdout }
}

test "an ambiguous frame counts once, and its three rows add two" with scenarios {
  setup = Setup { search: (0, 21_600), longest_recording: 60, known: [("a0", 1200)] }
  rows = """
    x,loose,,83,904,128
    a0,a,0,20,176,768
    y,loose,,83,934,608
    x,loose,,83,904,128
    y,loose,,83,934,608
    x,loose,,83,904,128
    """
  stdout = """
    3 frames: 1 known, 0 solved, 0 doubtful, 2 ambiguous, 0 unplaced. Skipped 3 repeated rows. Times are in seconds.

    Timeline
           time       +/-  frame  recording  position  status
    1200.000000  0.000000  a0     a                 0  known

    Ambiguous
               time       +/-  frame  recording  position  status
        5000.031250  0.156250  x      loose             -  ambiguous
    or 20360.031250  0.156250
        5030.031250  0.156250  y      loose             -  ambiguous
    or 20390.031250  0.156250

    Unplaced: none

    Gaps: none

    Missing positions: none

    Resets: none

    Breaks: none

    """
  expect setup.run_text(rows) == CommandResult { stdout }
}

test "ids that differ in a capital are different frames, even at one position" with scenarios {
  setup = Setup { known: [("a0", 1200)] }
  rows = """
    a0,a,0,20,176,768
    a1,a,1,20,186,928
    A1,a,1,20,186,928
    a2,a,2,20,196,64
    """
  stdout = """
    4 frames: 1 known, 3 solved, 0 doubtful, 0 ambiguous, 0 unplaced. Times are in seconds.

    Timeline
           time       +/-  frame  recording  position  status
    1200.000000  0.000000  a0     a                 0  known
    1210.031250  0.156250  A1     a                 1  solved
    1210.031250  0.156250  a1     a                 1  solved
    1220.031250  0.156250  a2     a                 2  solved

    Ambiguous: none

    Unplaced: none

    Gaps: none

    Missing positions: none

    Resets: none

    Breaks: none

    """
  expect setup.run_text(rows) == CommandResult { stdout }
}

test "a frame that's listed twice as known is refused, though it came down twice" with scenarios {
  setup = Setup { known: [("a0", 1200), ("a0", 1200)] }
  rows = """
    a0,a,0,20,176,768
    a1,a,1,20,186,928
    a0,a,0,20,176,768
    """
  expect setup.run_text(rows)
    == CommandResult { exit_code: 2, stderr: "unwrap: setup: known frame a0 is listed twice\n" }
}

test "a large count of skipped rows has commas in the text, but not in the JSON" with scenarios {
  rows = small_rows + "\nodd,d,0,1,2".repeat(1200)
  expect small.run_text(rows).stdout
    .contains("1 unplaced. Skipped 1,200 repeated rows. Times are in seconds.\n")
  expect small.run_json(rows).stdout.ends_with(`"breaks":[],"repeated_rows":1200}` + "\n")
}

// Returns a simulated mission's setup, and a row for each of its frames.
fn written_out(playback: Playback, drift_ppm: Int) -> (Setup, List<Text>) {
  setup = Setup {
    search: (0, playback.search.last / toy.second),
    longest_recording: 100,
    drift_ppm: "{drift_ppm}",
    counters: [
      CounterSetup { name: "coarse", size: 65_536, per_seconds: 60 },
      CounterSetup { name: "medium", size: 4096, jitter: 1 },
      CounterSetup { name: "fine", size: 4096, rate: 64, jitter: 1 },
    ],
    known: playback.frames.filter_map(frame => {
      frame.known_time.map(time => (frame.id, Seconds.units(time)))
    }),
  }

  rows = playback.frames.map(frame => {
    position = frame.position.map(number => "{number}") else ""
    readings = frame.readings.map(reading => "{reading}").join(",")
    "{frame.id},{frame.recording},{position},{readings}"
  })

  (setup, rows)
}

test "copying rows to anywhere below the header changes only the count" (seed: u64) with scenarios {
  var rng = random.new(seed)
  var (setup, rows) = written_out(missions.troubled(edit rng), drift_ppm: rng.below(2))
  once = rows.join("\n")
  copies = rng.between(2, 100)
  for _ in 0..copies {
    row = copy rows[rng.below(rows.size)]
    rows.insert(rng.between(0, rows.size), row)
  }

  copied = rows.join("\n")
  for (result, original, count) in [
    (setup.run_text(copied), setup.run_text(once), " Skipped {copies} repeated rows."),
    (setup.run_json(copied), setup.run_json(once), ",\"repeated_rows\":{copies}"),
  ] {
    expect result.exit_code == 0 and result.stdout.count(count) == 1
    expect result.stdout.replace(count, "") == original.stdout
  }
}

test "two blank stamps in a row are set aside, and make no reset" with scenarios {
  setup = Setup { search: (0, 10_000), known: [("p0", 1000)] }
  rows = """
    p0,p,0,16,1000,640
    p1,p,1,16,1010,800
    p2,p,2,0,0,0
    p3,p,3,0,0,0
    p4,p,4,17,16,256
    p5,p,5,17,26,416
    q0,q,0,50,952,896
    q1,q,1,50,962,32
    q2,q,2,50,972,192
    """
  stdout = """
    9 frames: 1 known, 6 solved, 0 doubtful, 0 ambiguous, 2 unplaced. Times are in seconds.

    Timeline
           time       +/-  frame  recording  position  status
    1000.000000  0.000000  p0     p                 0  known
    1010.031250  0.156250  p1     p                 1  solved
    1040.031250  0.156250  p4     p                 4  solved
    1050.031250  0.156250  p5     p                 5  solved
    3000.093750  0.093750  q0     q                 0  solved
    3010.031250  0.156250  q1     q                 1  solved
    3020.031250  0.156250  q2     q                 2  solved

    Ambiguous: none

    Unplaced
    frame  recording  position  status
    p2     p                 2  unplaced: its stamp disagrees with its neighbors, which agree with each other
    p3     p                 3  unplaced: its stamp disagrees with its neighbors, which agree with each other

    Gaps
           from           to       length  after  before
    1010.187499  1039.875000    29.687501  p1     p4
    1050.187499  3000.000000  1949.812501  p5     q0

    Missing positions: none

    Resets: none

    Breaks: none

    """
  expect setup.run_text(rows) == CommandResult { stdout }
}

test "with drift, blank stamps at the end of a recording are set aside" with scenarios {
  setup = Setup { search: (0, 10_000), drift_ppm: "50", known: [("p0", 1000)] }
  rows = """
    p0,p,0,16,1000,640
    p1,p,1,16,1010,800
    p2,p,2,17,1020,960
    p3,p,3,0,0,0
    p4,p,4,0,0,0
    p5,p,5,0,0,0
    q0,q,0,50,952,896
    q1,q,1,50,962,32
    """
  stdout = [
    `{"timeline":[{"frame":"p0","recording":"p","position":0,"status":"known",`,
    `"times":[{"time":1000.000000,"earliest":1000.000000,"latest":1000.000000}]},{"frame":"p1",`,
    `"recording":"p","position":1,"status":"solved","times":[{"time":1010.000010,`,
    `"earliest":1009.812010,"latest":1010.188009}]},{"frame":"p2","recording":"p","position":2,`,
    `"status":"solved","times":[{"time":1020.000010,"earliest":1019.811510,`,
    `"latest":1020.188509}]},{"frame":"q0","recording":"q","position":0,"status":"solved",`,
    `"times":[{"time":3000.000015,"earliest":2999.712515,"latest":3000.287514}]},{"frame":"q1",`,
    `"recording":"q","position":1,"status":"solved","times":[{"time":3010.000015,`,
    `"earliest":3009.712015,"latest":3010.288014}]}],"ambiguous":[],"unplaced":[{"frame":"p3",`,
    `"recording":"p","position":3,"status":"unplaced","concern":"stray_or_reset","times":[]},`,
    `{"frame":"p4","recording":"p","position":4,"status":"unplaced","concern":"stray_or_reset",`,
    `"times":[]},{"frame":"p5","recording":"p","position":5,"status":"unplaced",`,
    `"concern":"stray_or_reset","times":[]}],"gaps":[{"after":"p2","before":"q0",`,
    `"from":1020.188509,"to":2999.712515,"ambiguous_frames":0}],"missing":[],"resets":[],`,
    `"breaks":[],"clock":[]}`,
    "\n",
  ].join("")
  expect setup.run_json(rows) == CommandResult { stdout }
}

test "a blank stamp that came down under two ids is set aside" with scenarios {
  setup = Setup { search: (0, 10_000), known: [("p0", 1000)] }
  rows = """
    p0,p,0,16,1000,640
    p1,p,1,16,1010,800
    p2,p,2,0,0,0
    p3,p,3,17,6,96
    p4,p,4,17,16,256
    q0,q,0,50,952,896
    q1,q,1,50,962,32
    x2,p,2,0,0,0
    """
  stdout = """
    8 frames: 1 known, 5 solved, 0 doubtful, 0 ambiguous, 2 unplaced. Times are in seconds.

    Timeline
           time       +/-  frame  recording  position  status
    1000.000000  0.000000  p0     p                 0  known
    1010.031250  0.156250  p1     p                 1  solved
    1030.031250  0.156250  p3     p                 3  solved
    1040.031250  0.156250  p4     p                 4  solved
    3000.093750  0.093750  q0     q                 0  solved
    3010.031250  0.156250  q1     q                 1  solved

    Ambiguous: none

    Unplaced
    frame  recording  position  status
    p2     p                 2  unplaced: its stamp disagrees with its neighbors, which agree with each other
    x2     p                 2  unplaced: its stamp disagrees with its neighbors, which agree with each other

    Gaps
           from           to       length  after  before
    1010.187499  1029.875000    19.687501  p1     p3
    1040.187499  3000.000000  1959.812501  p4     q0

    Missing positions: none

    Resets: none

    Breaks: none

    """
  expect setup.run_text(rows) == CommandResult { stdout }
}

test "a sound frame between damaged ones is kept" with scenarios {
  setup = Setup { search: (0, 10_000), known: [("p0", 1000)] }
  rows = """
    p0,p,0,16,1000,640
    p1,p,1,16,1010,800
    p2,p,2,0,0,0
    p3,p,3,17,6,96
    p4,p,4,0,0,0
    p5,p,5,17,26,416
    p6,p,6,17,36,576
    q0,q,0,50,952,896
    q1,q,1,50,962,32
    q2,q,2,50,5,192
    q3,q,3,0,0,0
    q4,q,4,50,25,512
    q5,q,5,50,35,672
    """
  stdout = """
    13 frames: 1 known, 9 solved, 0 doubtful, 0 ambiguous, 3 unplaced. Times are in seconds.

    Timeline
           time       +/-  frame  recording  position  status
    1000.000000  0.000000  p0     p                 0  known
    1010.031250  0.156250  p1     p                 1  solved
    1030.031250  0.156250  p3     p                 3  solved
    1050.031250  0.156250  p5     p                 5  solved
    1060.031250  0.156250  p6     p                 6  solved
    3000.093750  0.093750  q0     q                 0  solved
    3010.031250  0.156250  q1     q                 1  solved
    3020.031250  0.156250  q2     q                 2  solved
    3040.031250  0.156250  q4     q                 4  solved
    3050.031250  0.156250  q5     q                 5  solved

    Ambiguous: none

    Unplaced
    frame  recording  position  status
    p2     p                 2  unplaced: its stamp disagrees with its neighbors, which agree with each other
    p4     p                 4  unplaced: its stamp disagrees with its neighbors, which agree with each other
    q3     q                 3  unplaced: its stamp disagrees with its neighbors, which agree with each other

    Gaps
           from           to       length  after  before
    1010.187499  1029.875000    19.687501  p1     p3
    1030.187499  1049.875000    19.687501  p3     p5
    1060.187499  3000.000000  1939.812501  p6     q0
    3020.187499  3039.875000    19.687501  q2     q4

    Missing positions: none

    Resets
           from           to  counter  after  before
    3009.875000  3020.187499  medium   q1     q2

    Breaks: none

    """
  expect setup.run_text(rows) == CommandResult { stdout }
}

test "a damaged stamp just before a reboot is set aside" with scenarios {
  setup = Setup { search: (0, 10_000), known: [("q4", 3015)] }
  rows = """
    p0,p,0,16,1000,640
    p1,p,1,16,1010,800
    q0,q,0,49,927,496
    q1,q,1,49,937,656
    q2,q,2,49,691,816
    q3,q,3,0,5,80
    q4,q,4,0,15,240
    """
  stdout = """
    7 frames: 1 known, 3 solved, 0 doubtful, 2 ambiguous, 1 unplaced. Times are in seconds.

    Timeline
           time       +/-  frame  recording  position  status
    2975.031250  2.281250  q0     q                 0  solved
    2985.031250  2.156250  q1     q                 1  solved
    3005.031250  0.156250  q3     q                 3  solved
    3015.000000  0.000000  q4     q                 4  known

    Ambiguous
              time       +/-  frame  recording  position  status
       1000.031250  2.281250  p0     p                 0  ambiguous
    or 4000.031250  0.156250
       1010.031250  2.281250  p1     p                 1  ambiguous
    or 4010.031250  0.156250

    Unplaced
    frame  recording  position  status
    q2     q                 2  unplaced: its stamp is damaged, or a counter reset beside it

    Gaps
           from           to     length  after  before
    2987.187499  3004.875000  17.687501  q1     q3

    Missing positions: none

    Resets
           from           to  counter                     after  before
    2982.875000  3005.187499  coarse and medium and fine  q1     q3

    Breaks: none

    """
  expect setup.run_text(rows) == CommandResult { stdout }
}

test "a sound frame between two resets is set aside too" with scenarios {
  setup = Setup { search: (0, 10_000), known: [("p0", 1500)] }
  rows = """
    p0,p,0,25,476,448
    p1,p,1,25,486,608
    p2,p,2,25,496,768
    p3,p,3,25,5,928
    p4,p,4,25,5,64
    p5,p,5,25,15,224
    p6,p,6,26,25,384
    q0,q,0,50,441,896
    q1,q,1,50,451,32
    """
  stdout = """
    9 frames: 1 known, 7 solved, 0 doubtful, 0 ambiguous, 1 unplaced. Times are in seconds.

    Timeline
           time       +/-  frame  recording  position  status
    1500.000000  0.000000  p0     p                 0  known
    1510.031250  0.156250  p1     p                 1  solved
    1520.031250  0.156250  p2     p                 2  solved
    1540.031250  0.156250  p4     p                 4  solved
    1550.031250  0.156250  p5     p                 5  solved
    1560.093750  0.093750  p6     p                 6  solved
    3000.093750  0.093750  q0     q                 0  solved
    3010.031250  0.156250  q1     q                 1  solved

    Ambiguous: none

    Unplaced
    frame  recording  position  status
    p3     p                 3  unplaced: its stamp is damaged, or a counter reset beside it

    Gaps
           from           to       length  after  before
    1520.187499  1539.875000    19.687501  p2     p4
    1560.187499  3000.000000  1439.812501  p6     q0

    Missing positions: none

    Resets
           from           to  counter  after  before
    1519.875000  1540.187499  medium   p2     p4

    Breaks: none

    """
  expect setup.run_text(rows) == CommandResult { stdout }
}

// Its steps never vary, and one counter ticks every microsecond.
const precise = Setup {
  step: (10, 10),
  counters: [
    CounterSetup { name: "a", size: 65_521 },
    CounterSetup { name: "b", size: 1 << 32, rate: 1_000_000 },
    CounterSetup { name: "c", size: 65_536, rate: 64 },
  ],
  known: [],
}

test "one reboot isn't taken for another" with scenarios {
  setup = Setup { ..precise, search: (0, 8100), known: [("r0", 8000), ("r3", 8030)] }
  rows = """
    p0,p,0,900,700000000,63700
    p1,p,1,910,710000000,64340
    p2,p,2,5,5000000,320
    p3,p,3,15,15000000,960
    q0,q,0,1985,1985000000,61504
    q1,q,1,1995,1995000000,62144
    q2,q,2,2005,2005000000,320
    q3,q,3,2015,2015000000,960
    r0,r,0,6985,2690032704,56896
    r1,r,1,6995,2700032704,57536
    r2,r,2,5,5000000,320
    r3,r,3,15,15000000,960
    """
  stdout = """
    12 frames: 2 known, 10 solved, 0 doubtful, 0 ambiguous, 0 unplaced. Times are in seconds.

    Timeline
           time       +/-  frame  recording  position  status
    1000.000000  0.000000  p0     p                 0  solved
    1010.000000  0.000000  p1     p                 1  solved
    1020.000000  0.000000  p2     p                 2  solved
    1030.000000  0.000000  p3     p                 3  solved
    3000.000000  0.000000  q0     q                 0  solved
    3010.000000  0.000000  q1     q                 1  solved
    3020.000000  0.000000  q2     q                 2  solved
    3030.000000  0.000000  q3     q                 3  solved
    8000.000000  0.000000  r0     r                 0  known
    8010.000000  0.000000  r1     r                 1  solved
    8020.000000  0.000000  r2     r                 2  solved
    8030.000000  0.000000  r3     r                 3  known

    Ambiguous: none

    Unplaced: none

    Gaps
           from           to       length  after  before
    1030.000000  3000.000000  1970.000000  p3     q0
    3030.000000  8000.000000  4970.000000  q3     r0

    Missing positions: none

    Resets
           from           to  counter        after  before
    1010.000000  1020.000000  a and b and c  p1     p2
    3010.000000  3020.000000  c              q1     q2
    8010.000000  8020.000000  a and b and c  r1     r2

    Breaks: none

    """
  expect setup.run_text(rows) == CommandResult { stdout }
}

test "two files that are joined with both headers are refused, naming the second" with scenarios {
  setup = Setup { search: (0, 10_000), known: [("p0", 1000)] }
  rows = """
    p0,p,0,16,1000,640
    p1,p,1,16,1010,800
    frame,recording,position,coarse,medium,fine
    q0,q,0,50,952,896
    q1,q,1,50,962,32
    """
  expect setup.run_text(rows) == CommandResult {
    exit_code: 2,
    stderr: "unwrap: frames: line 4: this row repeats the header\n",
  }
}

test "a pause is a break, and the frames beyond it are doubtful" with scenarios {
  setup = Setup { known: [("a0", 1200)] }
  rows = """
    a0,a,0,20,176,768
    a1,a,1,20,186,928
    a4,a,4,20,216,384
    a5,a,5,21,276,320
    a6,a,6,21,286,480
    b0,b,0,83,904,640
    """
  stdout = """
    6 frames: 1 known, 2 solved, 2 doubtful, 0 ambiguous, 1 unplaced. Times are in seconds.

    Timeline
           time       +/-  frame  recording  position  status
    1200.000000  0.000000  a0     a                 0  known
    1210.031250  0.156250  a1     a                 1  solved
    1240.031250  0.156250  a4     a                 4  solved
    1300.031250  0.156250  a5     a                 5  doubtful: its recording's frames don't all fit together
    1310.031250  0.156250  a6     a                 6  doubtful: its recording's frames don't all fit together

    Ambiguous: none

    Unplaced
    frame  recording  position  status
    b0     b                 0  unplaced: no time reproduces its counters

    Gaps
           from           to     length  after  before
    1210.187499  1239.875000  29.687501  a1     a4
    1240.187499  1299.875000  59.687501  a4     a5

    Missing positions
    recording  first  last  after  before
    a              2     3  a1     a4

    Resets: none

    Breaks
    after  before
    a4     a5

    """
  expect setup.run_text(rows) == CommandResult { stdout }
}

test "the JSON has breaks, missing positions and a reset with no time" with scenarios {
  setup = Setup { search: (0, 21_600), known: [("a0", 1200)] }
  rows = """
    a0,a,0,20,176,768
    a3,a,3,20,206,224
    a4,a,4,21,276,320
    a5,a,5,21,286,480
    b0,b,0,83,904,128
    b1,b,1,83,914,288
    b2,b,2,83,5,448
    b3,b,3,83,15,608
    """
  stdout = [
    `{"timeline":[{"frame":"a0","recording":"a","position":0,"status":"known",`,
    `"times":[{"time":1200.000000,"earliest":1200.000000,"latest":1200.000000}]},{"frame":"a3",`,
    `"recording":"a","position":3,"status":"solved","times":[{"time":1230.031250,`,
    `"earliest":1229.875000,"latest":1230.187499}]}],"ambiguous":[{"frame":"a4","recording":"a",`,
    `"position":4,"status":"ambiguous","concern":"conflict","times":[{"time":1300.031250,`,
    `"earliest":1299.875000,"latest":1300.187499},{"time":16660.031250,"earliest":16659.875000,`,
    `"latest":16660.187499}]},{"frame":"a5","recording":"a","position":5,"status":"ambiguous",`,
    `"concern":"conflict","times":[{"time":1310.031250,"earliest":1309.875000,`,
    `"latest":1310.187499},{"time":16670.031250,"earliest":16669.875000,"latest":16670.187499}]},`,
    `{"frame":"b0","recording":"b","position":0,"status":"ambiguous","times":[{"time":5000.031250,`,
    `"earliest":4999.875000,"latest":5000.187499},{"time":20360.031250,"earliest":20359.875000,`,
    `"latest":20360.187499}]},{"frame":"b1","recording":"b","position":1,"status":"ambiguous",`,
    `"times":[{"time":5010.031250,"earliest":5009.875000,"latest":5010.187499},`,
    `{"time":20370.031250,"earliest":20369.875000,"latest":20370.187499}]},{"frame":"b2",`,
    `"recording":"b","position":2,"status":"ambiguous","times":[{"time":5020.031250,`,
    `"earliest":5019.875000,"latest":5020.187499},{"time":20380.031250,"earliest":20379.875000,`,
    `"latest":20380.187499}]},{"frame":"b3","recording":"b","position":3,"status":"ambiguous",`,
    `"times":[{"time":5030.031250,"earliest":5029.875000,"latest":5030.187499},`,
    `{"time":20390.031250,"earliest":20389.875000,"latest":20390.187499}]}],"unplaced":[],`,
    `"gaps":[{"after":"a0","before":"a3","from":1200.000000,"to":1229.875000,`,
    `"ambiguous_frames":0}],"missing":[{"recording":"a","first_position":1,"last_position":2,`,
    `"after":"a0","before":"a3"}],"resets":[{"counters":[["medium"]],"after":"b1","before":"b2"}],`,
    `"breaks":[{"after":"a3","before":"a4"}]}`,
    "\n",
  ].join("")
  expect setup.run_json(rows) == CommandResult { stdout }
}

test "a reset that can't be placed puts frames beyond the known ones in doubt" with scenarios {
  setup = Setup { known: [("a0", 1200), ("c0", 3000)] }
  rows = """
    a0,a,0,20,176,768
    b0,b,0,33,976,256
    c0,c,0,50,952,896
    d0,d,0,58,428,704
    e0,e,0,116,856,736
    e1,e,1,116,866,896
    e2,e,2,117,5,32
    e3,e,3,117,15,192
    """
  stdout = """
    8 frames: 2 known, 1 solved, 1 doubtful, 0 ambiguous, 4 unplaced. Times are in seconds.

    Timeline
           time       +/-  frame  recording  position  status
    1200.000000  0.000000  a0     a                 0  known
    2000.031250  0.156250  b0     b                 0  solved
    3000.000000  0.000000  c0     c                 0  known
    3500.031250  0.156250  d0     d                 0  doubtful: it may depend on a reset that can't be placed

    Ambiguous: none

    Unplaced
    frame  recording  position  status
    e0     e                 0  unplaced: no time reproduces its counters
    e1     e                 1  unplaced: no time reproduces its counters
    e2     e                 2  unplaced: no time reproduces its counters
    e3     e                 3  unplaced: no time reproduces its counters

    Gaps
           from           to      length  after  before
    1200.000000  1999.875000  799.875000  a0     b0
    2000.187499  3000.000000  999.812501  b0     c0
    3000.000000  3499.875000  499.875000  c0     d0

    Missing positions: none

    Resets
    from  to  counter  after  before
       ?   ?  medium   e1     e2

    Breaks: none

    """
  expect setup.run_text(rows) == CommandResult { stdout }
}

test "with drift, a reset lists each counter that could be to blame" with scenarios {
  setup = Setup {
    ..drifting,
    search: (0, 3000),
    counters: [CounterSetup { name: "long", size: 100 }, CounterSetup { name: "short", size: 50 }],
    known: [("a0", 0), ("b0", 3000)],
  }

  rows = """
    a0,a,0,0,0
    b0,b,0,2,48
    """
  stdout = """
    2 frames: 2 known, 0 solved, 0 doubtful, 0 ambiguous, 0 unplaced. Times are in seconds.

    Timeline
           time       +/-  frame  recording  position  status
       0.000000  0.000000  a0     a                 0  known
    3000.000000  0.000000  b0     b                 0  known

    Ambiguous: none

    Unplaced: none

    Gaps
        from           to       length  after  before
    0.000000  3000.000000  3000.000000  a0     b0

    Missing positions: none

    Resets
        from           to  counter         after  before
    0.000000  3000.000000  short, or long  a0     b0

    Breaks: none

    Clock: none

    """
  expect setup.run_text(rows) == CommandResult { stdout }
}

test "a recording that fits two reboots keeps both times" with scenarios {
  setup = Setup { ..precise, search: (0, 6100), known: [("p0", 6040), ("p3", 6070)] }
  rows = """
    p0,p,0,5025,730032704,59456
    p1,p,1,5035,740032704,60096
    p2,p,2,5,5000000,320
    p3,p,3,15,15000000,960
    q0,q,0,5027,732032704,59584
    q1,q,1,5037,742032704,60224
    q2,q,2,7,7000000,448
    q3,q,3,17,17000000,1088
    """
  stdout = """
    8 frames: 2 known, 2 solved, 0 doubtful, 4 ambiguous, 0 unplaced. Times are in seconds.

    Timeline
           time       +/-  frame  recording  position  status
    6040.000000  0.000000  p0     p                 0  known
    6050.000000  0.000000  p1     p                 1  solved
    6060.000000  0.000000  p2     p                 2  solved
    6070.000000  0.000000  p3     p                 3  known

    Ambiguous
              time       +/-  frame  recording  position  status
       1002.000000  0.000000  q0     q                 0  ambiguous
    or 6042.000000  0.000000
       1012.000000  0.000000  q1     q                 1  ambiguous
    or 6052.000000  0.000000
       1022.000000  0.000000  q2     q                 2  ambiguous
    or 6062.000000  0.000000
       1032.000000  0.000000  q3     q                 3  ambiguous
    or 6072.000000  0.000000

    Unplaced: none

    Gaps: none

    Missing positions: none

    Resets
           from           to  counter        after  before
    6050.000000  6060.000000  a and b and c  p1     p2
              ?            ?  a and b and c  q1     q2

    Breaks: none

    """
  expect setup.run_text(rows) == CommandResult { stdout }
}

test "blanks at the start of a recording and beside a reset are set aside" with scenarios {
  setup = Setup { known: [("p2", 1220)] }
  rows = """
    p0,p,0,0,0,0
    p1,p,1,0,0,0
    p2,p,2,20,196,64
    p3,p,3,20,206,224
    p4,p,4,0,0,0
    p5,p,5,0,0,0
    p6,p,6,21,15,704
    p7,p,7,21,25,864
    """
  stdout = """
    8 frames: 1 known, 3 solved, 0 doubtful, 0 ambiguous, 4 unplaced. Times are in seconds.

    Timeline
           time       +/-  frame  recording  position  status
    1220.000000  0.000000  p2     p                 2  known
    1230.031250  0.156250  p3     p                 3  solved
    1260.093750  0.093750  p6     p                 6  solved
    1270.031250  0.156250  p7     p                 7  solved

    Ambiguous: none

    Unplaced
    frame  recording  position  status
    p0     p                 0  unplaced: its stamp disagrees with its neighbors, which agree with each other
    p1     p                 1  unplaced: its stamp disagrees with its neighbors, which agree with each other
    p4     p                 4  unplaced: its stamp is damaged, or a counter reset beside it
    p5     p                 5  unplaced: its stamp is damaged, or a counter reset beside it

    Gaps
           from           to     length  after  before
    1230.187499  1260.000000  29.812501  p3     p6

    Missing positions: none

    Resets
           from           to  counter  after  before
    1229.875000  1260.187499  medium   p3     p6

    Breaks: none

    """
  expect setup.run_text(rows) == CommandResult { stdout }
}

test "two rows with one id and different readings are refused" with scenarios {
  setup = Setup { known: [("a0", 1200)] }
  rows = """
    a0,a,0,20,176,768
    a1,a,1,20,186,928
    a1,a,1,20,187,928
    """
  reason = "frame a1 is already on line 3, with a different recording, position or reading"
  expect setup.run_text(rows)
    == CommandResult { exit_code: 2, stderr: "unwrap: frames: line 4: {reason}\n" }
}

test "known frames that no reset can reconcile are refused" with scenarios {
  setup = Setup { known: [("a0", 1200), ("b0", 1300)] }
  rows = """
    a0,a,0,20,176,768
    b0,b,0,23,376,896
    """
  reason = "known frames a0 and b0 disagree about coarse, and no reset explains it"
  expect setup.run_text(rows) == CommandResult { exit_code: 2, stderr: "unwrap: {reason}\n" }
}
