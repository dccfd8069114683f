const setup = """
  \{
    "search": \{"from": -5, "to": 1000.5},
    "frame_step": \{"min": 9, "max": 11},
    "counters": [
      \{"name": "fine", "size": 256, "rate": 64, "jitter": 1},
      \{"name": "slow", "size": 10, "rate": 1, "per_seconds": 3, "jitter": 0}
    ],
    "known": [\{"frame": "b", "time": 12.000001}]
  }
  """

const header = "frame,recording,position,fine,slow\n"
const two_frames = header + "a,r,0,255,9\nb,r,1,0,0\n"

fn refusal(setup_json: Str, frames_csv: Str) -> Text {
  _ = parse(setup_json, frames_csv) catch e { return e.message }
  "accepted"
}

test "reads exact rates and times, and finds columns by name" {
  playback = parse(setup, "note, slow,fine,position,recording,frame\r\nhi, 9 ,255,7,r,b\r\n")
  expect playback.search == Window { first: -5_000_000, last: 1_000_500_000 }
  expect playback.counters == [
    Counter { name: "slow", size: 10, jitter: 0, microsecond: 1, tick: 3_000_000 },
    Counter { name: "fine", size: 256, jitter: 1, microsecond: 1, tick: 15_625 },
  ]
  expect playback.frames
    == [Frame { id: "b", recording: "r", position: 7, readings: [9, 255], known_time: 12_000_001 }]
}

test "a mistake in the setup is named" {
  for (right, wrong, message) in [
    (`"from": -5`, `"from": 2000`, "from is after to"),
    (`"min": 9`, `"min": 12`, "min is above max"),
    (`"rate": 64`, `"rate": 0`, "counters[0].rate"),
    (`"rate": 64`, `"rate": 64.0000001`, "counters[0].rate"),
    (`"size": 256`, `"size": 1`, "counters[0].size"),
    (`"jitter": 1`, `"jiter": 1`, "jiter"),
    (`"jitter": 1`, `"jitter": 64`, "fine wraps at 256, so its jitter can be at most 63"),
    (`"per_seconds": 3`, `"per_seconds": 0.0000001`, "counters[1].per_seconds"),
    (`"rate": 64`, `"rate": 2, "per_seconds": 0.000001`, "fine ticks more than once a microsecond"),
    (`"slow"`, `"fine"`, "two columns would be named fine"),
    (`"slow"`, `"position"`, "two columns would be named position"),
    (`"b"`, `"z"`, "known frame z isn't among the frames"),
    ("12.000001", "1001", "known frame b is outside the search"),
    ("12.000001}", `12}, {"frame": "b", "time": 12}`, "known frame b is listed twice"),
    (`{"frame": "b", "time": 12.000001}`, "", "at least one known frame is needed"),
  ] {
    expect refusal(setup.replace(right, wrong), two_frames).contains(message)
  }
}

test "a mistake in the frames is named, with its line" {
  expect refusal(setup, two_frames) == "accepted"
  expect refusal(setup, "frame,recording,position,fine\n") == "frames: there's no column named slow"
  expect refusal(setup, header + " ,r,0,0,0") == "frames: line 2: frame can't be blank"
  expect refusal(setup, header + "b,r,0,{each("256", "-1", "1.5", "")},0")
    == "frames: line 2: fine must be a whole number from 0 to 255"
  expect refusal(setup, header + "b,r,0,0")
    == "frames: a row has a different number of cells than the header, on line 2"
}

test "a row that repeats a frame is skipped and counted, however it's written" {
  once = parse(setup, two_frames)
  expect once.repeated_rows == 0

  again = each("a,r,0,255,9", " a , r ,00,+255, 9", `"a","r","0","255","9"`, "b,r,1,0,0")
  expect parse(setup, two_frames + again) == Playback { ..once, repeated_rows: 1 }
  expect parse(setup, two_frames + "{again}\n\n{again}") == Playback { ..once, repeated_rows: 2 }
}

test "rows with one id that differ are refused, whichever comes first" {
  other =
    each("a,s,0,255,9", "a,R,0,255,9", "a,r,2,255,9", "a,r,,255,9", "a,r,0,254,9", "a,r,0,255,8")
  reason = "frame a is already on line 2, with a different recording, position or reading"
  expect refusal(setup, two_frames + other) == "frames: line 4: {reason}"
  expect refusal(setup, two_frames.replace(header, "{header}{other}\n"))
    == "frames: line 3: {reason}"
  expect refusal(setup, two_frames + "a,r,0,255,9\n{other}") == "frames: line 5: {reason}"
}

test "a mistake in a row with a repeated id is still named" {
  for (row, message) in [
    ("a,r,0,256,9", "frames: line 4: fine must be a whole number from 0 to 255"),
    ("a, ,0,255,9", "frames: line 4: recording can't be blank"),
    ("a,r,-1,255,9", "frames: line 4: position must be a whole number from 0 to {Int.max_value()}"),
    ("a,r,0,255", "frames: a row has a different number of cells than the header, on line 4"),
  ] {
    expect refusal(setup, two_frames + row) == message
  }
}

test "a recording may lack positions altogether, if the setup bounds its length" {
  bounded = setup.replace(`"counters"`, `"longest_recording": 60, "counters"`)
  expect parse(bounded, "frame,recording,fine,slow\nb,r,0,0").frames[0].position is none
  expect parse(bounded, two_frames + "c,s,,0,0").longest_recording == 60_000_000
  expect refusal(bounded, two_frames + "c,r,,0,0")
    == "frames: only some frames of recording r have a position"
  expect refusal(setup, two_frames + "c,s,,0,0")
    == "setup: longest_recording is needed, as frame c has no position"
}

fn with_drift(ppm: Str) -> Text {
  setup.replace(`"counters"`, "\"drift_ppm\": {ppm}, \"counters\"")
}

test "drift is from 0 to 1000 parts per million, with up to six places" {
  expect parse(setup, two_frames).drift.is_zero()
  expect parse(with_drift("0"), two_frames) == parse(setup, two_frames)
  expect parse(with_drift("0.000001"), two_frames).drift.parts == 1
  expect parse(with_drift("1000"), two_frames).drift.parts == 1_000_000_000

  wrong = each("1000.000001", "-0.000001", "0.0000001", "1e30", "null", "true", `"fast"`, "[]")
  expect refusal(with_drift(wrong), two_frames).contains("drift_ppm")
}

test "a second header is named as one, however its file wrote it" {
  bounded = setup.replace(`"counters"`, `"longest_recording": 60, "counters"`)
  (first, second) = each(
    (two_frames, header),
    (two_frames, " frame , recording,position,fine , slow\r\n"),
    (two_frames, `"frame","recording","position","fine","slow"`),
    (two_frames, "slow,fine,position,recording,frame"),
    ("frame,recording,fine,slow\na,r,0,0\nb,r,0,0\n", "frame,recording,fine,slow"),
    (",slow,fine,frame,recording\n1,0,0,a,r\n2,0,0,b,r\n", ",slow,fine,frame,recording"),
    ("frame,recording,fine,slow,north\na,r,0,0,\nb,r,0,0,\n", "frame,recording,fine,slow,south"),
  )
  mark = if second.starts_with(`"`) { "" } else { each("", "\u{feff}") }
  expect refusal(bounded, first + mark + second) == "frames: line 4: this row repeats the header"
}

test "a row that only shares some names with the header is read as a frame" {
  expect refusal(setup, two_frames + "frame,recording,0,0,0") == "accepted"
  expect refusal(setup, two_frames + "frame,recording,0,fine,0")
    == "frames: line 4: fine must be a whole number from 0 to 255"
}
