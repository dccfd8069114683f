// Damaged stamps: inside a recording, then at its ends, then beside a reset.
import server/scenarios { CommandResult }
import ./setups { Setup }

test "two blank stamps in a row are set aside, and make no reset" with scenarios {
  setup = Setup { search: (0, 10_000), known: [("p0", 1000)] }
  rows = """
    p0,p,0,16,1000,640
    p1,p,1,16,1010,800
    p2,p,2,0,0,0
    p3,p,3,0,0,0
    p4,p,4,17,16,256
    p5,p,5,17,26,416
    q0,q,0,50,952,896
    q1,q,1,50,962,32
    q2,q,2,50,972,192
    """
  stdout = """
    9 frames: 1 known, 6 solved, 0 doubtful, 0 ambiguous, 2 unplaced. Times are in seconds.

    Timeline
           time       +/-  frame  recording  position  status
    1000.000000  0.000000  p0     p                 0  known
    1010.031250  0.156250  p1     p                 1  solved
    1040.031250  0.156250  p4     p                 4  solved
    1050.031250  0.156250  p5     p                 5  solved
    3000.093750  0.093750  q0     q                 0  solved
    3010.031250  0.156250  q1     q                 1  solved
    3020.031250  0.156250  q2     q                 2  solved

    Ambiguous: none

    Unplaced
    frame  recording  position  status
    p2     p                 2  unplaced: its stamp disagrees with its neighbors, which agree with each other
    p3     p                 3  unplaced: its stamp disagrees with its neighbors, which agree with each other

    Gaps
           from           to       length  after  before
    1010.187499  1039.875000    29.687501  p1     p4
    1050.187499  3000.000000  1949.812501  p5     q0

    Missing positions: none

    Resets: none

    Breaks: none

    """
  expect setup.run_text(rows) == CommandResult { stdout }
}

test "a blank stamp that came down under two ids is set aside" with scenarios {
  setup = Setup { search: (0, 10_000), known: [("p0", 1000)] }
  rows = """
    p0,p,0,16,1000,640
    p1,p,1,16,1010,800
    p2,p,2,0,0,0
    p3,p,3,17,6,96
    p4,p,4,17,16,256
    q0,q,0,50,952,896
    q1,q,1,50,962,32
    x2,p,2,0,0,0
    """
  stdout = """
    8 frames: 1 known, 5 solved, 0 doubtful, 0 ambiguous, 2 unplaced. Times are in seconds.

    Timeline
           time       +/-  frame  recording  position  status
    1000.000000  0.000000  p0     p                 0  known
    1010.031250  0.156250  p1     p                 1  solved
    1030.031250  0.156250  p3     p                 3  solved
    1040.031250  0.156250  p4     p                 4  solved
    3000.093750  0.093750  q0     q                 0  solved
    3010.031250  0.156250  q1     q                 1  solved

    Ambiguous: none

    Unplaced
    frame  recording  position  status
    p2     p                 2  unplaced: its stamp disagrees with its neighbors, which agree with each other
    x2     p                 2  unplaced: its stamp disagrees with its neighbors, which agree with each other

    Gaps
           from           to       length  after  before
    1010.187499  1029.875000    19.687501  p1     p3
    1040.187499  3000.000000  1959.812501  p4     q0

    Missing positions: none

    Resets: none

    Breaks: none

    """
  expect setup.run_text(rows) == CommandResult { stdout }
}

test "a sound frame between damaged ones is kept" with scenarios {
  setup = Setup { search: (0, 10_000), known: [("p0", 1000)] }
  rows = """
    p0,p,0,16,1000,640
    p1,p,1,16,1010,800
    p2,p,2,0,0,0
    p3,p,3,17,6,96
    p4,p,4,0,0,0
    p5,p,5,17,26,416
    p6,p,6,17,36,576
    q0,q,0,50,952,896
    q1,q,1,50,962,32
    q2,q,2,50,5,192
    q3,q,3,0,0,0
    q4,q,4,50,25,512
    q5,q,5,50,35,672
    """
  stdout = """
    13 frames: 1 known, 9 solved, 0 doubtful, 0 ambiguous, 3 unplaced. Times are in seconds.

    Timeline
           time       +/-  frame  recording  position  status
    1000.000000  0.000000  p0     p                 0  known
    1010.031250  0.156250  p1     p                 1  solved
    1030.031250  0.156250  p3     p                 3  solved
    1050.031250  0.156250  p5     p                 5  solved
    1060.031250  0.156250  p6     p                 6  solved
    3000.093750  0.093750  q0     q                 0  solved
    3010.031250  0.156250  q1     q                 1  solved
    3020.031250  0.156250  q2     q                 2  solved
    3040.031250  0.156250  q4     q                 4  solved
    3050.031250  0.156250  q5     q                 5  solved

    Ambiguous: none

    Unplaced
    frame  recording  position  status
    p2     p                 2  unplaced: its stamp disagrees with its neighbors, which agree with each other
    p4     p                 4  unplaced: its stamp disagrees with its neighbors, which agree with each other
    q3     q                 3  unplaced: its stamp disagrees with its neighbors, which agree with each other

    Gaps
           from           to       length  after  before
    1010.187499  1029.875000    19.687501  p1     p3
    1030.187499  1049.875000    19.687501  p3     p5
    1060.187499  3000.000000  1939.812501  p6     q0
    3020.187499  3039.875000    19.687501  q2     q4

    Missing positions: none

    Resets
           from           to  counter  after  before
    3009.875000  3020.187499  medium   q1     q2

    Breaks: none

    """
  expect setup.run_text(rows) == CommandResult { stdout }
}

test "a recording that ends in a frame of zeros makes no reset" with scenarios {
  setup = Setup { known: [("a0", 1200)] }
  rows = """
    a0,a,0,20,176,768
    a1,a,1,20,186,928
    a2,a,2,20,196,64
    a3,a,3,0,0,0
    b0,b,0,83,904,128
    b1,b,1,83,914,288
    b2,b,2,83,924,448
    """
  stdout = """
    7 frames: 1 known, 5 solved, 0 doubtful, 0 ambiguous, 1 unplaced. Times are in seconds.

    Timeline
           time       +/-  frame  recording  position  status
    1200.000000  0.000000  a0     a                 0  known
    1210.031250  0.156250  a1     a                 1  solved
    1220.031250  0.156250  a2     a                 2  solved
    5000.031250  0.156250  b0     b                 0  solved
    5010.031250  0.156250  b1     b                 1  solved
    5020.031250  0.156250  b2     b                 2  solved

    Ambiguous: none

    Unplaced
    frame  recording  position  status
    a3     a                 3  unplaced: its stamp is damaged, or a counter reset beside it

    Gaps
           from           to       length  after  before
    1220.187499  4999.875000  3779.687501  a2     b0

    Missing positions: none

    Resets: none

    Breaks: none

    """
  expect setup.run_text(rows) == CommandResult { stdout }
}

test "the JSON says that an end frame may be damaged or beside a reset" with scenarios {
  setup = Setup { known: [("a0", 1200)] }
  rows = """
    a0,a,0,20,176,768
    a1,a,1,20,186,928
    a2,a,2,20,196,64
    a3,a,3,20,0,224
    b0,b,0,83,904,128
    b1,b,1,83,914,288
    b2,b,2,83,924,448
    """
  stdout = [
    `{"timeline":[{"frame":"a0","recording":"a","position":0,"status":"known",`,
    `"times":[{"time":1200.000000,"earliest":1200.000000,"latest":1200.000000}]},`,
    `{"frame":"a1","recording":"a","position":1,"status":"solved",`,
    `"times":[{"time":1210.031250,"earliest":1209.875000,"latest":1210.187499}]},`,
    `{"frame":"a2","recording":"a","position":2,"status":"solved",`,
    `"times":[{"time":1220.031250,"earliest":1219.875000,"latest":1220.187499}]},`,
    `{"frame":"b0","recording":"b","position":0,"status":"solved",`,
    `"times":[{"time":5000.031250,"earliest":4999.875000,"latest":5000.187499}]},`,
    `{"frame":"b1","recording":"b","position":1,"status":"solved",`,
    `"times":[{"time":5010.031250,"earliest":5009.875000,"latest":5010.187499}]},`,
    `{"frame":"b2","recording":"b","position":2,"status":"solved",`,
    `"times":[{"time":5020.031250,"earliest":5019.875000,"latest":5020.187499}]}],`,
    `"ambiguous":[],"unplaced":[{"frame":"a3","recording":"a","position":3,`,
    `"status":"unplaced","concern":"stray_or_reset","times":[]}],`,
    `"gaps":[{"after":"a2","before":"b0","from":1220.187499,"to":4999.875000,"ambiguous_frames":0}],`,
    `"missing":[],"resets":[],"breaks":[]}`,
    "\n",
  ].join("")
  expect setup.run_json(rows) == CommandResult { stdout }
}

test "an end frame that no reset explains is just said to disagree" with scenarios {
  setup = Setup { known: [("a0", 1200)] }
  rows = """
    a0,a,0,20,176,768
    a1,a,1,20,186,928
    a2,a,2,20,196,64
    a3,a,3,20,700,224
    b0,b,0,83,904,128
    b1,b,1,83,914,288
    b2,b,2,83,924,448
    """
  stdout = """
    7 frames: 1 known, 5 solved, 0 doubtful, 0 ambiguous, 1 unplaced. Times are in seconds.

    Timeline
           time       +/-  frame  recording  position  status
    1200.000000  0.000000  a0     a                 0  known
    1210.031250  0.156250  a1     a                 1  solved
    1220.031250  0.156250  a2     a                 2  solved
    5000.031250  0.156250  b0     b                 0  solved
    5010.031250  0.156250  b1     b                 1  solved
    5020.031250  0.156250  b2     b                 2  solved

    Ambiguous: none

    Unplaced
    frame  recording  position  status
    a3     a                 3  unplaced: its stamp disagrees with its neighbors, which agree with each other

    Gaps
           from           to       length  after  before
    1220.187499  4999.875000  3779.687501  a2     b0

    Missing positions: none

    Resets: none

    Breaks: none

    """
  expect setup.run_text(rows) == CommandResult { stdout }
}

test "a first frame is set aside even if a reset would explain it" with scenarios {
  setup = Setup { known: [("a2", 2063)] }
  rows = """
    b0,b,0,8,500,832
    b1,b,1,8,510,992
    b2,b,2,8,520,128
    a0,a,0,34,700,944
    a1,a,1,34,5,80
    a2,a,2,34,15,240
    a3,a,3,34,25,400
    """
  stdout = """
    7 frames: 1 known, 5 solved, 0 doubtful, 0 ambiguous, 1 unplaced. Times are in seconds.

    Timeline
           time       +/-  frame  recording  position  status
     500.031250  0.156250  b0     b                 0  solved
     510.031250  0.156250  b1     b                 1  solved
     520.031250  0.156250  b2     b                 2  solved
    2053.031250  0.156250  a1     a                 1  solved
    2063.000000  0.000000  a2     a                 2  known
    2073.031250  0.156250  a3     a                 3  solved

    Ambiguous: none

    Unplaced
    frame  recording  position  status
    a0     a                 0  unplaced: its stamp is damaged, or a counter reset beside it

    Gaps
          from           to       length  after  before
    520.187499  2052.875000  1532.687501  b2     a1

    Missing positions: none

    Resets: none

    Breaks: none

    """
  expect setup.run_text(rows) == CommandResult { stdout }
}

test "with drift, blank stamps at the end of a recording are set aside" with scenarios {
  setup = Setup { search: (0, 10_000), drift_ppm: "50", known: [("p0", 1000)] }
  rows = """
    p0,p,0,16,1000,640
    p1,p,1,16,1010,800
    p2,p,2,17,1020,960
    p3,p,3,0,0,0
    p4,p,4,0,0,0
    p5,p,5,0,0,0
    q0,q,0,50,952,896
    q1,q,1,50,962,32
    """
  stdout = [
    `{"timeline":[{"frame":"p0","recording":"p","position":0,"status":"known",`,
    `"times":[{"time":1000.000000,"earliest":1000.000000,"latest":1000.000000}]},{"frame":"p1",`,
    `"recording":"p","position":1,"status":"solved","times":[{"time":1010.000010,`,
    `"earliest":1009.812010,"latest":1010.188009}]},{"frame":"p2","recording":"p","position":2,`,
    `"status":"solved","times":[{"time":1020.000010,"earliest":1019.811510,`,
    `"latest":1020.188509}]},{"frame":"q0","recording":"q","position":0,"status":"solved",`,
    `"times":[{"time":3000.000015,"earliest":2999.712515,"latest":3000.287514}]},{"frame":"q1",`,
    `"recording":"q","position":1,"status":"solved","times":[{"time":3010.000015,`,
    `"earliest":3009.712015,"latest":3010.288014}]}],"ambiguous":[],"unplaced":[{"frame":"p3",`,
    `"recording":"p","position":3,"status":"unplaced","concern":"stray_or_reset","times":[]},`,
    `{"frame":"p4","recording":"p","position":4,"status":"unplaced","concern":"stray_or_reset",`,
    `"times":[]},{"frame":"p5","recording":"p","position":5,"status":"unplaced",`,
    `"concern":"stray_or_reset","times":[]}],"gaps":[{"after":"p2","before":"q0",`,
    `"from":1020.188509,"to":2999.712515,"ambiguous_frames":0}],"missing":[],"resets":[],`,
    `"breaks":[],"clock":[]}`,
    "\n",
  ].join("")
  expect setup.run_json(rows) == CommandResult { stdout }
}

test "blanks at the start of a recording and beside a reset are set aside" with scenarios {
  setup = Setup { known: [("p2", 1220)] }
  rows = """
    p0,p,0,0,0,0
    p1,p,1,0,0,0
    p2,p,2,20,196,64
    p3,p,3,20,206,224
    p4,p,4,0,0,0
    p5,p,5,0,0,0
    p6,p,6,21,15,704
    p7,p,7,21,25,864
    """
  stdout = """
    8 frames: 1 known, 3 solved, 0 doubtful, 0 ambiguous, 4 unplaced. Times are in seconds.

    Timeline
           time       +/-  frame  recording  position  status
    1220.000000  0.000000  p2     p                 2  known
    1230.031250  0.156250  p3     p                 3  solved
    1260.093750  0.093750  p6     p                 6  solved
    1270.031250  0.156250  p7     p                 7  solved

    Ambiguous: none

    Unplaced
    frame  recording  position  status
    p0     p                 0  unplaced: its stamp disagrees with its neighbors, which agree with each other
    p1     p                 1  unplaced: its stamp disagrees with its neighbors, which agree with each other
    p4     p                 4  unplaced: its stamp is damaged, or a counter reset beside it
    p5     p                 5  unplaced: its stamp is damaged, or a counter reset beside it

    Gaps
           from           to     length  after  before
    1230.187499  1260.000000  29.812501  p3     p6

    Missing positions: none

    Resets
           from           to  counter  after  before
    1229.875000  1260.187499  medium   p3     p6

    Breaks: none

    """
  expect setup.run_text(rows) == CommandResult { stdout }
}

test "a damaged stamp just before a reboot is set aside" with scenarios {
  setup = Setup { search: (0, 10_000), known: [("q4", 3015)] }
  rows = """
    p0,p,0,16,1000,640
    p1,p,1,16,1010,800
    q0,q,0,49,927,496
    q1,q,1,49,937,656
    q2,q,2,49,691,816
    q3,q,3,0,5,80
    q4,q,4,0,15,240
    """
  stdout = """
    7 frames: 1 known, 3 solved, 0 doubtful, 2 ambiguous, 1 unplaced. Times are in seconds.

    Timeline
           time       +/-  frame  recording  position  status
    2975.031250  2.281250  q0     q                 0  solved
    2985.031250  2.156250  q1     q                 1  solved
    3005.031250  0.156250  q3     q                 3  solved
    3015.000000  0.000000  q4     q                 4  known

    Ambiguous
              time       +/-  frame  recording  position  status
       1000.031250  2.281250  p0     p                 0  ambiguous
    or 4000.031250  0.156250
       1010.031250  2.281250  p1     p                 1  ambiguous
    or 4010.031250  0.156250

    Unplaced
    frame  recording  position  status
    q2     q                 2  unplaced: its stamp is damaged, or a counter reset beside it

    Gaps
           from           to     length  after  before
    2987.187499  3004.875000  17.687501  q1     q3

    Missing positions: none

    Resets
           from           to  counter                     after  before
    2982.875000  3005.187499  coarse and medium and fine  q1     q3

    Breaks: none

    """
  expect setup.run_text(rows) == CommandResult { stdout }
}

test "a sound frame between two resets is set aside too" with scenarios {
  setup = Setup { search: (0, 10_000), known: [("p0", 1500)] }
  rows = """
    p0,p,0,25,476,448
    p1,p,1,25,486,608
    p2,p,2,25,496,768
    p3,p,3,25,5,928
    p4,p,4,25,5,64
    p5,p,5,25,15,224
    p6,p,6,26,25,384
    q0,q,0,50,441,896
    q1,q,1,50,451,32
    """
  stdout = """
    9 frames: 1 known, 7 solved, 0 doubtful, 0 ambiguous, 1 unplaced. Times are in seconds.

    Timeline
           time       +/-  frame  recording  position  status
    1500.000000  0.000000  p0     p                 0  known
    1510.031250  0.156250  p1     p                 1  solved
    1520.031250  0.156250  p2     p                 2  solved
    1540.031250  0.156250  p4     p                 4  solved
    1550.031250  0.156250  p5     p                 5  solved
    1560.093750  0.093750  p6     p                 6  solved
    3000.093750  0.093750  q0     q                 0  solved
    3010.031250  0.156250  q1     q                 1  solved

    Ambiguous: none

    Unplaced
    frame  recording  position  status
    p3     p                 3  unplaced: its stamp is damaged, or a counter reset beside it

    Gaps
           from           to       length  after  before
    1520.187499  1539.875000    19.687501  p2     p4
    1560.187499  3000.000000  1439.812501  p6     q0

    Missing positions: none

    Resets
           from           to  counter  after  before
    1519.875000  1540.187499  medium   p2     p4

    Breaks: none

    """
  expect setup.run_text(rows) == CommandResult { stdout }
}
