# unwrap

Recovers the true order and times of recorded frames from several short counters that wrap at
different sizes and rates. It solves each frame's remainder equations, narrows the answers by the
frame's neighbors, and prints a timeline, the gaps, and the places where a counter must have reset.

    stet release -o out/unwrap
    out/unwrap demo/setup.json demo/frames.csv
    out/unwrap --json demo/setup.json demo/frames.csv

[demo/report.txt](demo/report.txt) is what the demo prints. The exit code is 0 once a report is
written, 2 if the input can't be read or used, and 3 if output was lost, or 141 to a closed pipe.

## Input
**The setup** is JSON, as in [demo/setup.json](demo/setup.json). Times are in seconds from any zero
that you choose, with up to six places, and within 100,000,000,000 of it.

| Field | Meaning |
|-|-|
| `search` | Every frame was recorded between `from` and `to`. |
| `frame_step` | The `min` and `max` time from one position in a recording to the next. |
| `longest_recording` | The most time that a recording with no positions spans. Needed only for those. |
| `drift_ppm` | The most that the clock gains or loses, in parts per million: 0 to 1000, with up to six places. If it's 0 or left out, tick rates are exact. |
| `counters` | Each has a `name`, and wraps to 0 at `size` (up to 2^48). It ticks `rate` times every `per_seconds` (1 if left out), at most once a microsecond. A reading may be off by `jitter` ticks either way, up to (`size` - 2) / 4. |
| `known` | At least one `frame`, with its exact `time`. |

With exact rates, a counter's true count at time t is `floor(t × rate / per_seconds) − phase`,
modulo its size. The phase is a whole number that's found from the known frames, and that only a
reset changes. If a counter's ticks don't line up with your time zero, give it one more tick of
jitter.

**With drift,** one clock drives all of the counters. Over any stretch of true time it gains or
loses at most `drift_ppm` millionths of the stretch, rounded up to a microsecond, and within that
its rate may wander. Ticks are evenly spaced on that clock, and needn't line up with time zero.
Counters of one rate tick at the same instants. Every time in the setup and the report is true time.

A time *fits* a known frame if, in the time between them, the clock can advance by an amount that
takes every counter from the one frame's reading to the other's, within the jitter. With no reset, a
frame keeps the times that fit the nearest known frame on each side, and its neighbors narrow those.
So margins grow with the distance from known frames. Readings that drift can explain make no reset,
break, damaged stamp or refusal.

**The frames** are CSV, in any order, as in [demo/frames.csv](demo/frames.csv). The columns are
`frame` (its id), `recording`, `position` (the frame's number in its recording) and one for each
counter. Leave `position` out, or blank for a whole recording, if it isn't known.

**A frame may come down more than once,** so you can join files under one header without weeding out
the repeats. The first row with an id is used and the later ones are skipped, so the frame counts
once everywhere, whatever its status.
- Spaces around an id don't count, and capitals do. Frames with different ids are different frames,
  even at one position.
- Other columns, such as a station's name, are ignored, and may differ between a frame's rows.
- **Rows with one id must have the same recording, position and readings.** If they don't, the run
  is refused, naming both lines, since the report would depend on which came first. Delete the row
  that you don't believe.
- Any other mistake is refused, in a skipped row too. So is a second header, by its line, and a
  frame that the setup lists twice as known.

## The report
Each possible time is a window, printed as its middle and a margin. Each frame has one status:

| Status | Meaning |
|-|-|
| known | Its time was given. |
| solved | It has one possible time. |
| doubtful | It has one, but its recording doesn't fit together, or a reset couldn't be placed. |
| ambiguous | It has two or more, which are all listed. |
| unplaced | No time reproduces its counters, or it's set aside because its stamp looks damaged. |

- **Skipped rows** are counted, if there are any. A frame that has three rows adds two. The text's
  first line then says "Skipped 2 repeated rows.", and the JSON has `repeated_rows` after `breaks`.
- **Gaps** are times between frames that are longer than a step, and that no frame of the timeline
  can be in.
- **Missing positions** weren't played back, though positions on both sides were.
- **Resets** name a counter, and the two frames between which it must have reset. Neighbors with
  positions can show one by themselves. Others show where no one phase fits a stretch of the
  timeline, as between known frames that disagree. A reset has a time only if both of its frames are
  known or solved. One reset may be listed twice: by its neighbors and by the timeline, if the
  neighbors give it no time, or by each recording that was running when it happened. With drift,
  known frames may not show which counter reset, and then each choice is listed.
- **Breaks** are neighbors whose times aren't an allowed step apart.
- **Clock** is only there with drift. It has a row for each two known frames that are next to each
  other in time, and fit each other. The gain is the least to the most that the clock can have
  gained between them, in seconds, going by those two frames and the drift alone. A loss is
  negative. In the JSON it's the list `clock`, whose rows have `least_gain` and `most_gain`.

## Damaged stamps
In a recording with positions, two frames *agree* if an allowed step takes the one's readings to the
other's with no reset. A *run* is any number of frames in a row, none known, of which none agrees
with a neighbor at another position, or with a frame around the run. A run is set aside:

| If | Its frames' status | In the JSON |
|-|-|-|
| The two frames around it agree. | its stamp disagrees with its neighbors, which agree with each other | `stray` |
| A reset explains the two frames around it, and each of those is known or agrees with the next frame out. | its stamp is damaged, or a counter reset beside it | `stray_or_reset` |
| It's at an end of its recording, and its neighbor agrees with the next frame in. | The second, for a frame that a reset would explain, and otherwise the first. | |

A sound frame between damaged ones is kept, and the other frames fare just as if those that are set
aside hadn't been played back.

**A sound frame can lose its time** by the last two rules, since there damage can't be told from a
reset:
- One that's alone between two real resets is set aside, and the two are listed as one.
- So is one that's alone between a real reset and an end of its recording. That reset is then like
  one between recordings: unless known frames show it, the frames beyond it are unplaced, or wrong
  with no flag.

**These rules miss some damage,** which can then pass for a reset, and leave other recordings
unplaced, or wrong with no flag:
- A run with too little beside it, as in a recording of two frames, or one that has just one sound
  frame, or none. A frame that came down under two ids counts as two, except against damage that
  did too.
- A run between two frames that neither agree nor are explained by a reset, as across a pause.
- Damaged stamps that agree with each other, as when one bit is stuck. At an end or beside a reset,
  they needn't be neighbors.
- A stamp that agrees by chance with a frame around its run. That's likely once a run is over a
  thousand frames long, since the counters may have wrapped by then.
- A run of over ten frames between two sound ones that have no sound neighbor, if ten or more other
  damaged stamps come before them.
- A known frame's stamp, which is always believed, so check those.
- Any damage in a recording with no positions.

**A damaged stamp that's close enough to agree with a neighbor** is missed too, and can mislead with
no flag:
- It can pass for a sound stamp. Its own time may then be wrong, and it may trim a neighbor's window
  so that it just misses the true time.
- It can pass for a reset, if that counter was near zero. The reset is then listed, and the frames
  beyond it can be off by about as much as `frame_step` varies.
- It can have a sound neighbor set aside in its place.

In 900 simulated missions with one flipped bit each, away from the ends of its recording, 5 listed
such a reset, and 3 gave a sound frame a wrong time with no flag.

## What the data can't show
**A reset** that neighbors don't show isn't listed unless known frames do. The frames beyond it are
then unplaced, or fit by chance at a wrong time with no flag. Neighbors don't show one that falls
between recordings or in a recording with no positions, or that moves its counter by less than the
others can measure. Known frames make up for the first two, if there's one on each side and the
counter resets only once between them. So have them near both ends of the search, and often. Frames
beyond the outermost known frames get no flag, since an unseen reboot can also put frames between
known ones.

**The frames after any reboot read alike.** So two recordings are only taken to have seen the same
reset if their frames fit together on both sides of it. Where the data can't tell which reboot a
recording saw, its frames keep each possible time, or are doubtful. But if it fits another
recording's reboot on both sides, no later reboot is supposed for it. So a second reboot after just
as long running, with no known frame after it, is taken for the first, with no flag.

**A reset that is listed** can still be placed by a chance fit, which gives wrong times with no
flag. That takes a counter whose new phase is close to one that it has at another time, so it's
likelier with several resets, and with counters that wrap after only a few ticks.

**Counters that reset together** are allowed for if it's all of them. If it's just some, one that
was about to wrap can seem to have run on. Later times can then be a little off, with no flag, by up
to as much as `frame_step` varies.

**With drift, a reset or damage that's small enough to pass for drift goes unseen.** The frames near
it are then unplaced, or wrong with no flag. The further apart the known frames are, the more can
pass.

**A `drift_ppm` that's too small gives false resets and wrong times,** or has the run refused
because known frames disagree. Start with a generous one, and see from the Clock section what the
clock needs.

## Speed
A million frames take about 10 s and 800 MB. Time and memory also grow with how often the slowest
counter wraps within `search`, so keep that to millions at most. Resets with no known frame between
them are placed one at a time, which is slow if there are many: one recording of 20,000 frames takes
3 s with 200 of them, and 16 s with 400.

A reset in a recording with no known frame may fit at every repeat of the counters. Twice the search
then takes about twice as long, and the demo with four years takes under a second. With drift, it
can take four times as long if the counters often come close to repeating, but never do exactly.

With drift and 2,000 known frames, a million frames take about 1.2 times as long, or up to about
twice as long if recordings have only a frame or two. Placing many resets one at a time takes about
six times as long.

## What's proved
The proofs begin with the input as it was read, and cover every run that ends. They don't rule out a
crash, or bound the time that a run takes.

**With no reset and no damage,** and a setup that's right, the run is never refused once its input
is read. Every frame's true time is among its windows, no frame is doubtful or unplaced, and no
reset or break is listed. With drift, that holds however the clock wanders within it.

**As each row's frame is added,** it's kept if its id is new. If it's the same as an earlier frame,
it adds one to the count of skipped rows and changes no frame. It's refused just if it differs from
an earlier frame with its id.

**For any input that gives a report:**
- Every input frame has exactly one entry, and no two have the same id.
- Every time that a frame is given reproduces its counters, within the jitter.
  - With exact rates, it does so with phases that the program found. If no reset is listed, those
    phases also reproduce every known frame, for each counter that the known frames agree on.
  - With drift, the time fits the nearest known frame on each side, or one of them where several
    share a time. That's proved only if no reset is listed and the known frames all fit each other.
- Neighbors never rule out a possible time: if all of a recording's frames can be given times that
  suit their counters and each other, each frame keeps its time. That leaves out frames that were
  set aside as damaged.
- A frame is only set aside if it isn't known, and it disagrees with another frame of its recording.
- A frame that's given two separate times is marked ambiguous.
- A gap is longer than a step, and no frame of the timeline can lie within it.
- A reset is only listed between two frames of a recording that disagree, or where the known and
  solved frames can't all have their reported times without one.
- A first or last frame that isn't known never makes a reset by disagreeing with its neighbor, if
  its recording has two or more other frames, and they all agree. That leaves out an end frame that
  shares its position with another.
- There's a Clock section just if there's drift. Each row's range has every gain that fits its two
  frames.

**Once a counter has reset, the times aren't proved to be true.** The program has to work out when
the reset was and how the counter ran on each side of it, and the rules above take its answer as
right. If it's wrong, frames can be called solved at wrong times, and those times can make false
resets and gaps.

**In what's printed:**
- The JSON reads back with each entry once, with its id, its status and all of its windows. It has
  the count of skipped rows, unless that's 0.
- The text's tables are given each entry once, with a row for each window. A row's middle and margin
  cover the window, and at most a microsecond more. The text shows a control character in an id as
  U+FFFD, so use the JSON for exact ids.

## What's only tested
- Turning the files into frames and counters, and the command itself.
- The true times of a mission that has resets or damage, and which frames are doubted.
- Which frames are set aside, that no run is left which should be, and the reason that's given. That
  the others then fare as if those hadn't been played back.
- That one reboot isn't taken for another, and that a reset keeps all of its possible places.
- With drift, that a time fits all of the nearest known frames where several share a time, and which
  frames it has to fit where there's a reset.
- That every gap is listed, and every reset that shows. Which counters a reset names, between
  neighbors or with drift.
- Which known frames have a Clock row, and that its range is no wider than it need be.
- That the order of playback makes no difference, and the order of the timeline.
- That copying rows changes nothing in the report but the count, and how the text gives that count.
- That neighbors rule out every time that they can.
- Missing positions, breaks and a reset's time, and how those, gaps, resets and the clock's gains
  are printed.
- The text's statuses, how it writes numbers, and how it lays the tables out.

The tests compare the solver with models that try every microsecond of small worlds, with and
without drift, and read the text and the JSON back. They check simulated missions with resets,
damage or a wandering clock against their true times, up to 200,000 frames through the built
program.
