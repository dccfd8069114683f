// A clock that drifts.
import server/scenarios { CommandResult }
import ./setups { CounterSetup, Setup }

const seconds = CounterSetup { name: "seconds", size: 10_000 }
const micros = CounterSetup { name: "micros", size: 10_000_000, rate: 1_000_000 }
const drifting = Setup { drift_ppm: "1000", counters: [seconds, micros], known: [] }

test "a margin grows with the distance from a known frame, and not from time zero" with scenarios {
  setup = Setup { ..drifting, search: (799998000, 800006000), known: [("k0", 800000000)] }
  rows = """
    far,far,0,8335,5750000
    k1,k,1,3343,3255000
    early,early,0,2332,2750000
    k0,k,0,3333,3250000
    """
  stdout = """
    4 frames: 1 known, 3 solved, 0 doubtful, 0 ambiguous, 0 unplaced. Times are in seconds.

    Timeline
                time       +/-  frame  recording  position  status
    799998999.499000  1.000502  early  early             0  solved
    800000000.000000  0.000000  k0     k                 0  known
    800000010.005010  0.010006  k1     k                 1  solved
    800005002.505003  5.002506  far    far               0  solved

    Ambiguous: none

    Unplaced: none

    Gaps
                from                to       length  after  before
    799999000.499501  800000000.000000   999.500499  early  k0
    800000010.015016  800004997.502497  4987.487481  k1     far

    Missing positions: none

    Resets: none

    Breaks: none

    Clock: none

    """
  expect setup.run_text(rows) == CommandResult { stdout }
}

test "a frame between known frames has to fit them both" with scenarios {
  setup = Setup { ..drifting, search: (0, 6000), known: [("a0", 0), ("e0", 4000)] }
  rows = """
    d0,d,0,3979,9200000
    a0,a,0,77,7250000
    f0,f,0,5079,9750000
    c0,c,0,2078,8250000
    e0,e,0,4079,9250000
    b0,b,0,177,7300000
    """
  stdout = """
    6 frames: 2 known, 4 solved, 0 doubtful, 0 ambiguous, 0 unplaced. Times are in seconds.

    Timeline
           time       +/-  frame  recording  position  status
       0.000000  0.000000  a0     a                 0  known
     100.050100  0.100051  b0     b                 0  solved
    2000.000000  0.999001  c0     c                 0  solved
    3899.949900  0.100051  d0     d                 0  solved
    4000.000000  0.000000  e0     e                 0  known
    5000.501001  1.000502  f0     f                 0  solved

    Ambiguous: none

    Unplaced: none

    Gaps
           from           to       length  after  before
       0.000000    99.950049    99.950049  a0     b0
     100.150151  1999.000999  1898.850848  b0     c0
    2000.999001  3899.849849  1898.850848  c0     d0
    3900.049951  4000.000000    99.950049  d0     e0
    4000.000000  4999.500499   999.500499  e0     f0

    Missing positions: none

    Resets: none

    Breaks: none

    Clock
        from           to      gain       +/-  after  before
    0.000000  4000.000000  2.000000  0.000000  a0     e0

    """
  expect setup.run_text(rows) == CommandResult { stdout }
}

test "counters of one rate tick together, and a second time that drift allows is kept"
    with scenarios {
  setup = Setup {
    ..drifting,
    search: (0, 10100),
    counters: [CounterSetup { name: "a", size: 100 }, CounterSetup { name: "b", size: 101 }],
    known: [("k0", 0)],
  }

  rows = """
    k0,k,0,0,0
    x0,x,0,0,51
    y0,y,0,5,5
    """
  stdout = """
    3 frames: 1 known, 1 solved, 0 doubtful, 1 ambiguous, 0 unplaced. Times are in seconds.

    Timeline
           time       +/-  frame  recording  position  status
       0.000000  0.000000  k0     k                 0  known
    5000.006001  6.000006  x0     x                 0  solved

    Ambiguous
               time       +/-  frame  recording  position  status
           5.001005  1.005001  y0     y                 0  ambiguous
    or 10096.953047  3.046953

    Unplaced: none

    Gaps
        from           to       length  after  before
    0.000000  4994.005995  4994.005995  k0     x0      may hold 1 ambiguous frame

    Missing positions: none

    Resets: none

    Breaks: none

    Clock: none

    """
  expect setup.run_text(rows) == CommandResult { stdout }
}

test "neighbors narrow the times that drift allows, and damage is still set aside" with scenarios {
  setup = Setup { ..drifting, search: (0, 6000), step: (100, 100), known: [("a0", 1000)] }
  rows = """
    a0,a,0,42,2500000
    a1,a,1,142,2550000
    a2,a,2,243,3100000
    a3,a,3,342,2650000
    a4,a,4,442,2700000
    """
  stdout = """
    5 frames: 1 known, 3 solved, 0 doubtful, 0 ambiguous, 1 unplaced. Times are in seconds.

    Timeline
           time       +/-  frame  recording  position  status
    1000.000000  0.000000  a0     a                 0  known
    1100.000000  0.000000  a1     a                 1  solved
    1300.000000  0.000000  a3     a                 3  solved
    1400.000000  0.000000  a4     a                 4  solved

    Ambiguous: none

    Unplaced
    frame  recording  position  status
    a2     a                 2  unplaced: its stamp disagrees with its neighbors, which agree with each other

    Gaps
           from           to      length  after  before
    1100.000000  1300.000000  200.000000  a1     a3

    Missing positions: none

    Resets: none

    Breaks: none

    Clock: none

    """
  expect setup.run_text(rows) == CommandResult { stdout }
}

test "the JSON gives the least and the most that the clock can have gained" with scenarios {
  setup = Setup {
    ..drifting,
    search: (0, 6000),
    counters: [seconds],
    known: [("c0", 6000), ("a0", 0), ("b0", 5000)],
  }

  rows = """
    a0,a,0,7
    b0,b,0,5005
    c0,c,0,6006
    """
  stdout = [
    `{"timeline":[{"frame":"a0","recording":"a","position":0,"status":"known",`,
    `"times":[{"time":0.000000,"earliest":0.000000,"latest":0.000000}]},{"frame":"b0",`,
    `"recording":"b","position":0,"status":"known","times":[{"time":5000.000000,`,
    `"earliest":5000.000000,"latest":5000.000000}]},{"frame":"c0","recording":"c","position":0,`,
    `"status":"known","times":[{"time":6000.000000,"earliest":6000.000000,`,
    `"latest":6000.000000}]}],"ambiguous":[],"unplaced":[],"gaps":[{"after":"a0","before":"b0",`,
    `"from":0.000000,"to":5000.000000,"ambiguous_frames":0},{"after":"b0","before":"c0",`,
    `"from":5000.000000,"to":6000.000000,"ambiguous_frames":0}],"missing":[],"resets":[],`,
    `"breaks":[],"clock":[{"after":"a0","before":"b0","from":0.000000,"to":5000.000000,`,
    `"least_gain":-2.999999,"most_gain":-1.000001},{"after":"b0","before":"c0",`,
    `"from":5000.000000,"to":6000.000000,"least_gain":0.000001,"most_gain":1.000000}]}`,
    "\n",
  ].join("")
  expect setup.run_json(rows) == CommandResult { stdout }
}

test "known frames that drift can't explain show a reset, and have no row under Clock"
    with scenarios {
  setup = Setup { ..drifting, search: (0, 4000), known: [("a0", 0), ("b0", 2000), ("c0", 4000)] }
  rows = """
    a0,a,0,3,3250000
    b0,b,0,2002,2250000
    c0,c,0,600,1250000
    """
  stdout = """
    3 frames: 3 known, 0 solved, 0 doubtful, 0 ambiguous, 0 unplaced. Times are in seconds.

    Timeline
           time       +/-  frame  recording  position  status
       0.000000  0.000000  a0     a                 0  known
    2000.000000  0.000000  b0     b                 0  known
    4000.000000  0.000000  c0     c                 0  known

    Ambiguous: none

    Unplaced: none

    Gaps
           from           to       length  after  before
       0.000000  2000.000000  2000.000000  a0     b0
    2000.000000  4000.000000  2000.000000  b0     c0

    Missing positions: none

    Resets
           from           to  counter  after  before
    2000.000000  4000.000000  seconds  b0     c0

    Breaks: none

    Clock
        from           to       gain       +/-  after  before
    0.000000  2000.000000  -1.000000  0.000000  a0     b0

    """
  expect setup.run_text(rows) == CommandResult { stdout }
}

test "with drift, the other counters still carry the time across a reset" with scenarios {
  setup = Setup { ..drifting, search: (0, 4000), known: [("a0", 0)] }
  rows = """
    a0,a,0,5007,7250000
    a1,a,1,5017,7255000
    a2,a,2,2,7260000
    a3,a,3,12,7265000
    b0,b,0,2983,8750000
    b1,b,1,2993,8755000
    """
  stdout = """
    6 frames: 1 known, 5 solved, 0 doubtful, 0 ambiguous, 0 unplaced. Times are in seconds.

    Timeline
           time       +/-  frame  recording  position  status
       0.000000  0.000000  a0     a                 0  known
      10.005010  0.010006  a1     a                 1  solved
      20.010020  0.020011  a2     a                 2  solved
      30.015030  0.030016  a3     a                 3  solved
    3001.503002  3.001504  b0     b                 0  solved
    3011.508012  3.011509  b1     b                 1  solved

    Ambiguous: none

    Unplaced: none

    Gaps
         from           to       length  after  before
    30.045046  2998.501498  2968.456452  a3     b0

    Missing positions: none

    Resets
        from         to  counter  after  before
    9.995004  20.030031  seconds  a1     a2

    Breaks: none

    Clock: none

    """
  expect setup.run_text(rows) == CommandResult { stdout }
}

test "with drift, a reset lists each counter that could be to blame" with scenarios {
  setup = Setup {
    ..drifting,
    search: (0, 3000),
    counters: [CounterSetup { name: "long", size: 100 }, CounterSetup { name: "short", size: 50 }],
    known: [("a0", 0), ("b0", 3000)],
  }

  rows = """
    a0,a,0,0,0
    b0,b,0,2,48
    """
  stdout = """
    2 frames: 2 known, 0 solved, 0 doubtful, 0 ambiguous, 0 unplaced. Times are in seconds.

    Timeline
           time       +/-  frame  recording  position  status
       0.000000  0.000000  a0     a                 0  known
    3000.000000  0.000000  b0     b                 0  known

    Ambiguous: none

    Unplaced: none

    Gaps
        from           to       length  after  before
    0.000000  3000.000000  3000.000000  a0     b0

    Missing positions: none

    Resets
        from           to  counter         after  before
    0.000000  3000.000000  short, or long  a0     b0

    Breaks: none

    Clock: none

    """
  expect setup.run_text(rows) == CommandResult { stdout }
}

test "too much drift is refused" with scenarios {
  setup = Setup {
    ..drifting,
    search: (0, 6000),
    drift_ppm: "1000.000001",
    known: [("a0", 0), ("e0", 4000)],
  }

  rows = """
    d0,d,0,3979,9200000
    a0,a,0,77,7250000
    f0,f,0,5079,9750000
    c0,c,0,2078,8250000
    e0,e,0,4079,9250000
    b0,b,0,177,7300000
    """
  result = setup.run_text(rows)
  expect result.exit_code == 2 and result.stdout == "" and result.stderr.contains("drift_ppm")
}
