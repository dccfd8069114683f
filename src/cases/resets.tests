// Resets, reboots and breaks.
import server/scenarios { CommandResult }
import ./setups { CounterSetup, Setup }

test "a reset with two agreeing frames on each side sets nothing aside" with scenarios {
  setup = Setup { known: [("a0", 1200)] }
  rows = """
    a0,a,0,20,176,768
    a1,a,1,20,186,928
    a2,a,2,20,196,64
    a3,a,3,20,5,224
    a4,a,4,20,15,384
    b0,b,0,83,703,128
    b1,b,1,83,713,288
    b2,b,2,83,723,448
    """
  stdout = """
    8 frames: 1 known, 7 solved, 0 doubtful, 0 ambiguous, 0 unplaced. Times are in seconds.

    Timeline
           time       +/-  frame  recording  position  status
    1200.000000  0.000000  a0     a                 0  known
    1210.031250  0.156250  a1     a                 1  solved
    1220.031250  0.156250  a2     a                 2  solved
    1230.031250  0.156250  a3     a                 3  solved
    1240.031250  0.156250  a4     a                 4  solved
    5000.031250  0.156250  b0     b                 0  solved
    5010.031250  0.156250  b1     b                 1  solved
    5020.031250  0.156250  b2     b                 2  solved

    Ambiguous: none

    Unplaced: none

    Gaps
           from           to       length  after  before
    1240.187499  4999.875000  3759.687501  a4     b0

    Missing positions: none

    Resets
           from           to  counter  after  before
    1219.875000  1230.187499  medium   a2     a3

    Breaks: none

    """
  expect setup.run_text(rows) == CommandResult { stdout }
}

test "a known end frame is believed, and shows a reset" with scenarios {
  setup = Setup { known: [("a0", 1200), ("a3", 1230)] }
  rows = """
    a0,a,0,20,176,768
    a1,a,1,20,186,928
    a2,a,2,20,196,64
    a3,a,3,20,5,224
    b0,b,0,83,703,128
    b1,b,1,83,713,288
    b2,b,2,83,723,448
    """
  stdout = """
    7 frames: 2 known, 5 solved, 0 doubtful, 0 ambiguous, 0 unplaced. Times are in seconds.

    Timeline
           time       +/-  frame  recording  position  status
    1200.000000  0.000000  a0     a                 0  known
    1210.031250  0.156250  a1     a                 1  solved
    1220.031250  0.156250  a2     a                 2  solved
    1230.000000  0.000000  a3     a                 3  known
    5000.031250  0.156250  b0     b                 0  solved
    5010.031250  0.156250  b1     b                 1  solved
    5020.031250  0.156250  b2     b                 2  solved

    Ambiguous: none

    Unplaced: none

    Gaps
           from           to       length  after  before
    1230.000000  4999.875000  3769.875000  a3     b0

    Missing positions: none

    Resets
           from           to  counter  after  before
    1219.875000  1230.000000  medium   a2     a3

    Breaks: none

    """
  expect setup.run_text(rows) == CommandResult { stdout }
}

test "a real reset beside an end frame is listed where the timeline shows it" with scenarios {
  setup = Setup { known: [("a0", 1200), ("b2", 5020)] }
  rows = """
    a0,a,0,20,176,768
    a1,a,1,20,186,928
    a2,a,2,20,196,64
    a3,a,3,20,5,224
    b0,b,0,83,703,128
    b1,b,1,83,713,288
    b2,b,2,83,723,448
    """
  stdout = """
    7 frames: 2 known, 4 solved, 0 doubtful, 0 ambiguous, 1 unplaced. Times are in seconds.

    Timeline
           time       +/-  frame  recording  position  status
    1200.000000  0.000000  a0     a                 0  known
    1210.031250  0.156250  a1     a                 1  solved
    1220.031250  0.156250  a2     a                 2  solved
    5000.031250  0.156250  b0     b                 0  solved
    5010.031250  0.156250  b1     b                 1  solved
    5020.000000  0.000000  b2     b                 2  known

    Ambiguous: none

    Unplaced
    frame  recording  position  status
    a3     a                 3  unplaced: its stamp is damaged, or a counter reset beside it

    Gaps
           from           to       length  after  before
    1220.187499  4999.875000  3779.687501  a2     b0

    Missing positions: none

    Resets
           from           to  counter  after  before
    1219.875000  5000.187499  medium   a2     b0

    Breaks: none

    """
  expect setup.run_text(rows) == CommandResult { stdout }
}

test "a reset that can't be placed puts frames beyond the known ones in doubt" with scenarios {
  setup = Setup { known: [("a0", 1200), ("c0", 3000)] }
  rows = """
    a0,a,0,20,176,768
    b0,b,0,33,976,256
    c0,c,0,50,952,896
    d0,d,0,58,428,704
    e0,e,0,116,856,736
    e1,e,1,116,866,896
    e2,e,2,117,5,32
    e3,e,3,117,15,192
    """
  stdout = """
    8 frames: 2 known, 1 solved, 1 doubtful, 0 ambiguous, 4 unplaced. Times are in seconds.

    Timeline
           time       +/-  frame  recording  position  status
    1200.000000  0.000000  a0     a                 0  known
    2000.031250  0.156250  b0     b                 0  solved
    3000.000000  0.000000  c0     c                 0  known
    3500.031250  0.156250  d0     d                 0  doubtful: it may depend on a reset that can't be placed

    Ambiguous: none

    Unplaced
    frame  recording  position  status
    e0     e                 0  unplaced: no time reproduces its counters
    e1     e                 1  unplaced: no time reproduces its counters
    e2     e                 2  unplaced: no time reproduces its counters
    e3     e                 3  unplaced: no time reproduces its counters

    Gaps
           from           to      length  after  before
    1200.000000  1999.875000  799.875000  a0     b0
    2000.187499  3000.000000  999.812501  b0     c0
    3000.000000  3499.875000  499.875000  c0     d0

    Missing positions: none

    Resets
    from  to  counter  after  before
       ?   ?  medium   e1     e2

    Breaks: none

    """
  expect setup.run_text(rows) == CommandResult { stdout }
}

test "known frames that no reset can reconcile are refused" with scenarios {
  setup = Setup { known: [("a0", 1200), ("b0", 1300)] }
  rows = """
    a0,a,0,20,176,768
    b0,b,0,23,376,896
    """
  reason = "known frames a0 and b0 disagree about coarse, and no reset explains it"
  expect setup.run_text(rows) == CommandResult { exit_code: 2, stderr: "unwrap: {reason}\n" }
}

// Its steps never vary, and one counter ticks every microsecond.
const precise = Setup {
  step: (10, 10),
  counters: [
    CounterSetup { name: "a", size: 65_521 },
    CounterSetup { name: "b", size: 1 << 32, rate: 1_000_000 },
    CounterSetup { name: "c", size: 65_536, rate: 64 },
  ],
  known: [],
}

test "one reboot isn't taken for another" with scenarios {
  setup = Setup { ..precise, search: (0, 8100), known: [("r0", 8000), ("r3", 8030)] }
  rows = """
    p0,p,0,900,700000000,63700
    p1,p,1,910,710000000,64340
    p2,p,2,5,5000000,320
    p3,p,3,15,15000000,960
    q0,q,0,1985,1985000000,61504
    q1,q,1,1995,1995000000,62144
    q2,q,2,2005,2005000000,320
    q3,q,3,2015,2015000000,960
    r0,r,0,6985,2690032704,56896
    r1,r,1,6995,2700032704,57536
    r2,r,2,5,5000000,320
    r3,r,3,15,15000000,960
    """
  stdout = """
    12 frames: 2 known, 10 solved, 0 doubtful, 0 ambiguous, 0 unplaced. Times are in seconds.

    Timeline
           time       +/-  frame  recording  position  status
    1000.000000  0.000000  p0     p                 0  solved
    1010.000000  0.000000  p1     p                 1  solved
    1020.000000  0.000000  p2     p                 2  solved
    1030.000000  0.000000  p3     p                 3  solved
    3000.000000  0.000000  q0     q                 0  solved
    3010.000000  0.000000  q1     q                 1  solved
    3020.000000  0.000000  q2     q                 2  solved
    3030.000000  0.000000  q3     q                 3  solved
    8000.000000  0.000000  r0     r                 0  known
    8010.000000  0.000000  r1     r                 1  solved
    8020.000000  0.000000  r2     r                 2  solved
    8030.000000  0.000000  r3     r                 3  known

    Ambiguous: none

    Unplaced: none

    Gaps
           from           to       length  after  before
    1030.000000  3000.000000  1970.000000  p3     q0
    3030.000000  8000.000000  4970.000000  q3     r0

    Missing positions: none

    Resets
           from           to  counter        after  before
    1010.000000  1020.000000  a and b and c  p1     p2
    3010.000000  3020.000000  c              q1     q2
    8010.000000  8020.000000  a and b and c  r1     r2

    Breaks: none

    """
  expect setup.run_text(rows) == CommandResult { stdout }
}

test "a recording that fits two reboots keeps both times" with scenarios {
  setup = Setup { ..precise, search: (0, 6100), known: [("p0", 6040), ("p3", 6070)] }
  rows = """
    p0,p,0,5025,730032704,59456
    p1,p,1,5035,740032704,60096
    p2,p,2,5,5000000,320
    p3,p,3,15,15000000,960
    q0,q,0,5027,732032704,59584
    q1,q,1,5037,742032704,60224
    q2,q,2,7,7000000,448
    q3,q,3,17,17000000,1088
    """
  stdout = """
    8 frames: 2 known, 2 solved, 0 doubtful, 4 ambiguous, 0 unplaced. Times are in seconds.

    Timeline
           time       +/-  frame  recording  position  status
    6040.000000  0.000000  p0     p                 0  known
    6050.000000  0.000000  p1     p                 1  solved
    6060.000000  0.000000  p2     p                 2  solved
    6070.000000  0.000000  p3     p                 3  known

    Ambiguous
              time       +/-  frame  recording  position  status
       1002.000000  0.000000  q0     q                 0  ambiguous
    or 6042.000000  0.000000
       1012.000000  0.000000  q1     q                 1  ambiguous
    or 6052.000000  0.000000
       1022.000000  0.000000  q2     q                 2  ambiguous
    or 6062.000000  0.000000
       1032.000000  0.000000  q3     q                 3  ambiguous
    or 6072.000000  0.000000

    Unplaced: none

    Gaps: none

    Missing positions: none

    Resets
           from           to  counter        after  before
    6050.000000  6060.000000  a and b and c  p1     p2
              ?            ?  a and b and c  q1     q2

    Breaks: none

    """
  expect setup.run_text(rows) == CommandResult { stdout }
}

test "a pause is a break, and the frames beyond it are doubtful" with scenarios {
  setup = Setup { known: [("a0", 1200)] }
  rows = """
    a0,a,0,20,176,768
    a1,a,1,20,186,928
    a4,a,4,20,216,384
    a5,a,5,21,276,320
    a6,a,6,21,286,480
    b0,b,0,83,904,640
    """
  stdout = """
    6 frames: 1 known, 2 solved, 2 doubtful, 0 ambiguous, 1 unplaced. Times are in seconds.

    Timeline
           time       +/-  frame  recording  position  status
    1200.000000  0.000000  a0     a                 0  known
    1210.031250  0.156250  a1     a                 1  solved
    1240.031250  0.156250  a4     a                 4  solved
    1300.031250  0.156250  a5     a                 5  doubtful: its recording's frames don't all fit together
    1310.031250  0.156250  a6     a                 6  doubtful: its recording's frames don't all fit together

    Ambiguous: none

    Unplaced
    frame  recording  position  status
    b0     b                 0  unplaced: no time reproduces its counters

    Gaps
           from           to     length  after  before
    1210.187499  1239.875000  29.687501  a1     a4
    1240.187499  1299.875000  59.687501  a4     a5

    Missing positions
    recording  first  last  after  before
    a              2     3  a1     a4

    Resets: none

    Breaks
    after  before
    a4     a5

    """
  expect setup.run_text(rows) == CommandResult { stdout }
}

test "the JSON has breaks, missing positions and a reset with no time" with scenarios {
  setup = Setup { search: (0, 21_600), known: [("a0", 1200)] }
  rows = """
    a0,a,0,20,176,768
    a3,a,3,20,206,224
    a4,a,4,21,276,320
    a5,a,5,21,286,480
    b0,b,0,83,904,128
    b1,b,1,83,914,288
    b2,b,2,83,5,448
    b3,b,3,83,15,608
    """
  stdout = [
    `{"timeline":[{"frame":"a0","recording":"a","position":0,"status":"known",`,
    `"times":[{"time":1200.000000,"earliest":1200.000000,"latest":1200.000000}]},{"frame":"a3",`,
    `"recording":"a","position":3,"status":"solved","times":[{"time":1230.031250,`,
    `"earliest":1229.875000,"latest":1230.187499}]}],"ambiguous":[{"frame":"a4","recording":"a",`,
    `"position":4,"status":"ambiguous","concern":"conflict","times":[{"time":1300.031250,`,
    `"earliest":1299.875000,"latest":1300.187499},{"time":16660.031250,"earliest":16659.875000,`,
    `"latest":16660.187499}]},{"frame":"a5","recording":"a","position":5,"status":"ambiguous",`,
    `"concern":"conflict","times":[{"time":1310.031250,"earliest":1309.875000,`,
    `"latest":1310.187499},{"time":16670.031250,"earliest":16669.875000,"latest":16670.187499}]},`,
    `{"frame":"b0","recording":"b","position":0,"status":"ambiguous","times":[{"time":5000.031250,`,
    `"earliest":4999.875000,"latest":5000.187499},{"time":20360.031250,"earliest":20359.875000,`,
    `"latest":20360.187499}]},{"frame":"b1","recording":"b","position":1,"status":"ambiguous",`,
    `"times":[{"time":5010.031250,"earliest":5009.875000,"latest":5010.187499},`,
    `{"time":20370.031250,"earliest":20369.875000,"latest":20370.187499}]},{"frame":"b2",`,
    `"recording":"b","position":2,"status":"ambiguous","times":[{"time":5020.031250,`,
    `"earliest":5019.875000,"latest":5020.187499},{"time":20380.031250,"earliest":20379.875000,`,
    `"latest":20380.187499}]},{"frame":"b3","recording":"b","position":3,"status":"ambiguous",`,
    `"times":[{"time":5030.031250,"earliest":5029.875000,"latest":5030.187499},`,
    `{"time":20390.031250,"earliest":20389.875000,"latest":20390.187499}]}],"unplaced":[],`,
    `"gaps":[{"after":"a0","before":"a3","from":1200.000000,"to":1229.875000,`,
    `"ambiguous_frames":0}],"missing":[{"recording":"a","first_position":1,"last_position":2,`,
    `"after":"a0","before":"a3"}],"resets":[{"counters":[["medium"]],"after":"b1","before":"b2"}],`,
    `"breaks":[{"after":"a3","before":"a4"}]}`,
    "\n",
  ].join("")
  expect setup.run_json(rows) == CommandResult { stdout }
}
