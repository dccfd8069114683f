# unwrap

A spacecraft's recorder plays its frames back out of order, each stamped only with a few short
counters that wrap to zero. `unwrap` works out when each frame was recorded. You give it the
counters' sizes and rates, and the true time of at least one frame. It prints a timeline, the gaps
in it, and the places where a counter must have reset.

## An example
The setup, in demo/setup.json, says that there are three counters, that every frame was recorded in
the first six hours, and that a recording has a frame every 9 to 11 seconds. Two frames have known
times.

```json
{
  "search": {"from": 0, "to": 21600},
  "frame_step": {"min": 9, "max": 11},
  "counters": [
    {"name": "coarse", "size": 256, "rate": 1, "per_seconds": 60, "jitter": 0},
    {"name": "medium", "size": 1024, "rate": 1, "jitter": 1},
    {"name": "fine", "size": 1024, "rate": 16, "jitter": 1}
  ],
  "known": [
    {"frame": "crater-1", "time": 1210.25},
    {"frame": "pole-2", "time": 12020.5}
  ]
}
```

The frames, in demo/frames.csv, each have an id, a recording, a position in that recording, and a
reading of each counter. A frame's readings are its *stamp*.

```csv
frame,recording,position,coarse,medium,fine
storm-3,storm,3,171,16,99
pole-2,pole,2,21,32,317
limb-0,limb,0,160,179,628
storm-1,storm,1,171,829,798
crater-4,crater,4,97,516,898
storm-0,storm,0,171,820,639
crater-1,crater,1,97,485,409
storm-2,storm,2,171,6,962
pole-1,pole,1,21,421,158
crater-0,crater,0,97,475,250
pole-0,pole,0,21,11,1014
```

Build the program and run it, from the top of this project:

```sh
stet release -o out/unwrap
out/unwrap demo/setup.json demo/frames.csv
```

It prints this report:

```text
11 frames: 2 known, 7 solved, 0 doubtful, 1 ambiguous, 1 unplaced. Times are in seconds.

Timeline
        time       +/-  frame     recording  position  status
 1200.343750  0.156250  crater-0  crater            0  solved
 1210.250000  0.000000  crater-1  crater            1  known
 1240.843750  0.156250  crater-4  crater            4  solved
12000.125000  0.125000  pole-0    pole              0  solved
12020.500000  0.000000  pole-2    pole              2  known
21000.656250  0.156250  storm-0   storm             0  solved
21010.593750  0.156250  storm-1   storm             1  solved
21020.843750  0.156250  storm-2   storm             2  solved
21030.906250  0.156250  storm-3   storm             3  solved

Ambiguous
           time       +/-  frame   recording  position  status
    4999.968750  0.156250  limb-0  limb              0  ambiguous
or 20359.968750  0.156250

Unplaced
frame   recording  position  status
pole-1  pole              1  unplaced: its stamp disagrees with its neighbors, which agree with each other

Gaps
        from            to        length  after     before
 1210.250000   1240.687500     30.437500  crater-1  crater-4
 1240.999999  12000.000000  10759.000001  crater-4  pole-0    may hold 1 ambiguous frame
12000.249999  12020.500000     20.250001  pole-0    pole-2
12020.500000  21000.500000   8980.000000  pole-2    storm-0   may hold 1 ambiguous frame

Missing positions
recording  first  last  after     before
crater         2     3  crater-1  crater-4

Resets
        from            to  counter  after    before
21010.437500  21020.999999  medium   storm-1  storm-2

Breaks: none
```

## Reading the report
Each possible time is a window, which is printed as its middle and a margin. So crater-0 was
recorded at about 1200.34 s, give or take 0.16 s. Every frame is listed once, with one of these
statuses:

| Status | Meaning |
|-|-|
| known | You gave its time. |
| solved | It has one possible time. |
| doubtful | It has one, but its recording doesn't fit together, or a reset couldn't be placed. |
| ambiguous | It has two or more, which are all listed. The counters repeat every 15,360 s in the example, so limb-0 fits twice. |
| unplaced | No time reproduces its counters, or it's set aside because its stamp looks damaged, as pole-1 is. |

A solved frame can still be wrong if the data hides a reset or damage, so read [Limits](#limits)
before you rely on one. The report's other sections are these:

- **Gaps** are times between frames that are longer than a step, and that no frame of the timeline
  can be in.
- **Missing positions** weren't played back, though positions on both sides were.
- **Resets** name a counter, and the two frames between which it must have gone back to zero. In the
  example, `medium` drops from 829 to 6 while the others carry on. Neighbors with positions can show
  a reset by themselves, and other resets show where frames of the timeline disagree. A reset has a
  time only if both of its frames are known or solved. A *reboot* resets every counter at once.
- **Breaks** are neighbors whose times aren't an allowed step apart.
- **Clock** is only there with drift. It has a row for each two known frames that are next to each
  other in time, and fit each other. The row gives the least to the most that the clock can have
  gained between them, going by those two frames and the drift alone. A loss is negative.

The first line also counts any rows that were skipped as repeats. Add `--json` to get the same
report as JSON. The exit code is 0 once a report is written, 2 if the input can't be read or used,
and 3 if output was lost, or 141 to a closed pipe.

## Writing the input
Times in the setup are in seconds from any zero that you choose, with up to six places.

| Field | Meaning |
|-|-|
| `search` | Every frame was recorded between `from` and `to`. |
| `frame_step` | One position in a recording comes between `min` and `max` seconds after the last. |
| `counters` | Each has a `name`, and wraps to 0 at `size`. It ticks `rate` times every `per_seconds`, which is 1 if it's left out. A reading may be off by `jitter` ticks either way. |
| `known` | Each entry gives a `frame` and its exact `time`. There has to be at least one. |
| `longest_recording` | A recording with no positions spans at most this long. Only those need it. |
| `drift_ppm` | The clock gains or loses at most this many parts per million. If it's 0 or left out, tick rates are exact. |

**With exact rates,** a counter's true count at time t is `floor(t × rate / per_seconds) − phase`,
modulo its size. The phase is a whole number that's found from the known frames, and that only a
reset changes. If a counter's ticks don't line up with your time zero, give it one more tick of
jitter.

**With drift,** one clock drives all of the counters, and its rate may wander within `drift_ppm`.
Every time in the setup and the report is still true time. A time *fits* a known frame if the clock
can have advanced, in between, by an amount that takes every counter from the one's reading to the
other's. Frames are fitted to the nearest known frames, so margins grow with the distance from
those.

**The frames** may be in any order. Leave `position` out, or blank for a whole recording, if it
isn't known. Other columns, such as a station's name, are ignored.

**A frame may come down more than once,** so you can join files under one header. The first row with
an id is used, and the later ones are skipped. If rows with one id differ in their recording,
position or readings, the input is refused, naming both lines, and you should delete the row that
you don't believe. Any other mistake is refused too, such as a second header.

## Damaged stamps
In a recording with positions, two frames *agree* if an allowed step takes the one's readings to the
other's with no reset. A *run* is any number of frames in a row, none known, of which none agrees
with a neighbor at another position, or with a frame around the run. A run is set aside as damaged
if the frames around it agree, or if it's between sound frames and a reset or an end of its
recording. The other frames then fare just as if it hadn't been played back.

## Limits
### Wrong times with no flag
**A reset can go unseen.** Neighbors don't show one that falls between recordings or in a recording
with no positions, or that moves its counter by less than the others can measure. Nor do they show
one beside a recording's first or last frame, once that frame is set aside. Unless known frames show
the reset, the frames beyond it are unplaced, or fit at a wrong time.

That fit may be by chance, but **counters that started together fit again after every reboot.**
Frames from 2,000 s after an unseen reboot are then solved at 2,000 s after the start.

Known frames show such a reset if they're on both sides of it, unless it's too small, or the counter
resets more than once between them. So have them near both ends of the search, and often. Frames
beyond the outermost known frames get no flag, since an unseen reboot can also put frames between
known ones.

**A second reboot can be taken for the first.** The frames after any reboot read alike, so two
recordings are only taken to have seen the same one if they fit together on both sides of it. Where
the data can't tell which reboot a recording saw, its frames keep each possible time, or are
doubtful. But a second reboot after just as long running, with no known frame after it, is taken for
the first.

**A reset that is listed can be placed by a chance fit.** That takes a counter whose new phase is
close to one that it has at another time, so it's likelier with several resets, and with counters
that wrap after only a few ticks.

**If just some of the counters reset together,** one that was about to wrap can seem to have run on.
Later times can then be off by as much as `frame_step` varies. A reboot is allowed for.

**With drift, a reset or damage that's small enough to pass for drift goes unseen.** The frames near
it are then unplaced or wrong. The further apart the known frames are, the more can pass.

**A `drift_ppm` that's too small gives false resets and wrong times,** or has the input refused
because known frames disagree. Start with a generous one, and see from the Clock section what the
clock needs.

**Some damage is missed.** It can then pass for a reset, and leave other recordings unplaced or
wrong. These are the cases:
- A run has too little beside it, as in a recording of two frames, or one that has just one sound
  frame, or none. A frame that came down under two ids counts as two, except against damage that
  did too.
- The two frames around a run neither agree nor are explained by a reset, as across a pause.
- Damaged stamps agree with each other, as when one bit is stuck. At an end or beside a reset, they
  needn't be neighbors.
- A stamp agrees by chance with a frame around its run. That's likely once a run is over a thousand
  frames long, since the counters may have wrapped by then.
- A run of over ten frames is between two sound ones that have no sound neighbor, and ten or more
  other damaged stamps come before them.
- The stamp is a known frame's. Those are always believed, so check them.
- The recording has no positions.

**A damaged stamp that's close enough to agree with a neighbor** is missed too.
- It can pass for a sound stamp. Its own time may then be wrong, and it may trim a neighbor's window
  so that it just misses the true time.
- It can pass for a reset, if that counter was near zero. The reset is then listed, and the frames
  beyond it can be off by about as much as `frame_step` varies.
- It can have a sound neighbor set aside in its place.

In 900 simulated missions with one flipped bit each, away from the ends of its recording, 5 listed
such a reset, and 3 gave a sound frame a wrong time with no flag.

### Lost times and unclear resets
**A sound frame can be set aside,** where damage can't be told from a reset. That happens to one
that's alone between a real reset and an end of its recording, or between two real resets. Those two
are then listed as one.

**One reset may be listed twice.** It can be listed by its neighbors and by the timeline, if the
neighbors give it no time, or by each recording that was running when it happened. With drift, known
frames may not show which counter reset, and then each choice is listed.

**The text shows a control character in an id as U+FFFD,** so use the JSON for exact ids.

### Sizes and speed
Times have to be within 100,000,000,000 s of zero. A counter's `size` can be up to 2^48, its
`jitter` up to (`size` - 2) / 4, and it can tick at most once a microsecond. `drift_ppm` can be up
to 1000, with up to six places.

A million frames take about 10 s and 800 MB. Time and memory also grow with how often the slowest
counter wraps within `search`, so keep that to millions at most. Resets with no known frame between
them are placed one at a time, which is slow if there are many: one recording of 20,000 frames takes
3 s with 200 of them, and 16 s with 400.

A reset in a recording with no known frame may fit at every repeat of the counters. Twice the search
then takes about twice as long, and the demo with four years takes under a second. With drift, it
can take four times as long if the counters often come close to repeating, but never do exactly.

With drift and 2,000 known frames, a million frames take about 1.2 times as long, or up to about
twice as long if recordings have only a frame or two. Placing many resets one at a time takes about
six times as long.

## What's proved
The proofs begin with the input as it was read, and hold whenever the program finishes. They don't
rule out a crash, or bound the time that it takes.

**With no reset and no damage,** and a setup that's right, input that has been read is never
refused. Every frame's true time is among its windows, no frame is doubtful or unplaced, and no
reset or break is listed. With drift, that holds however the clock wanders within it.

**As each row's frame is added,** it's kept if its id is new. If it's the same as an earlier frame,
it adds one to the count of skipped rows and changes no frame. It's refused just if it differs from
an earlier frame with its id.

**For any input that gives a report:**
- Every input frame has exactly one entry, and no two have the same id.
- Every time that a frame is given reproduces its counters, within the jitter.
  - With exact rates, it does so with phases that the program found. If no reset is listed, those
    phases also reproduce every known frame, for each counter that the known frames agree on.
  - With drift, the time fits the nearest known frame on each side, or one of them where several
    share a time. That's proved only if no reset is listed and the known frames all fit each other.
- Neighbors never rule out a possible time: if all of a recording's frames can be given times that
  suit their counters and each other, each frame keeps its time. That leaves out frames that were
  set aside as damaged.
- A frame is only set aside if it isn't known, and it disagrees with another frame of its recording.
- A frame that's given two separate times is marked ambiguous.
- A gap is longer than a step, and no frame of the timeline can lie within it.
- A reset is only listed between two frames of a recording that disagree, or where the known and
  solved frames can't all have their reported times without one.
- A first or last frame that isn't known never makes a reset by disagreeing with its neighbor, if
  its recording has two or more other frames, and they all agree. That leaves out an end frame that
  shares its position with another.
- There's a Clock section just if there's drift. Each row's range has every gain that fits its two
  frames.

**Once a counter has reset, the times aren't proved to be true.** The program has to work out when
the reset was and how the counter ran on each side of it, and the rules above take its answer as
right. If it's wrong, frames can be called solved at wrong times, and those times can make false
resets and gaps.

**In what's printed:**
- The JSON reads back with each entry once, with its id, its status and all of its windows. It has
  the count of skipped rows, unless that's 0.
- The text's tables are given each entry once, with a row for each window. A row's middle and margin
  cover the window, and at most a microsecond more.

## What's only tested
The tests compare the solver with models that try every microsecond of small worlds, with and
without drift, and read the text and the JSON back. They check simulated missions with resets,
damage or a wandering clock against their true times, up to 200,000 frames through the built
program. These parts rest on the tests alone:

- The files are turned into the right frames and counters, and the command itself works.
- A mission that has resets or damage keeps its true times, and the right frames are doubted.
- The right frames are set aside, with the right reason, and no run is left which should be. The
  others then fare as if those hadn't been played back.
- One reboot isn't taken for another, and a reset keeps all of its possible places.
- With drift, a time fits all of the nearest known frames where several share a time, and fits the
  right frames where there's a reset.
- Every gap is listed, and so is every reset that shows. A reset between neighbors, or with drift,
  names the right counters.
- The right known frames have a Clock row, and its range is no wider than it need be.
- The timeline is in order, and the order of playback makes no difference.
- Copying rows changes nothing in the report but the count, which the text gives rightly.
- Neighbors rule out every time that they can.
- Missing positions, breaks and a reset's time are right. They're printed rightly, and so are gaps,
  resets and the clock's gains.
- The text has the right statuses, numbers and layout.

`stet prove` checks the proofs, and `stet test --scripts` runs the tests. [NOTES.md](NOTES.md) has
the finer rules, and [AGENTS.md](AGENTS.md) has a map of the code.
