# Notes

## Rules that must always hold
1. Every time that a frame is given reproduces all of its counters, within the permitted jitter.
   With drift, it does so at one and the same reading of the clock, which the drift allows then.
2. A frame's true time is never thrown away. A frame with two possible times is marked ambiguous,
   and keeps both.
3. Every input frame appears exactly once in the report, however many rows it has. One that's set
   aside has the reason.
4. A reset is reported only where the counter can't have run steadily.
5. The order of the rows makes no difference to the report. Copying any of them, any number of
   times, changes only the count of skipped rows.
6. In a recording of three or more frames that's otherwise sound, an end frame that isn't known
   never makes a reset by disagreeing with its neighbor.
7. When frames are set aside, every other frame has the times and status that it would have had if
   they had not been played back.
8. If the clock keeps within its drift, however it wanders, and nothing is reset or damaged, then
   every frame's true time is among its windows, and there's no reset, break, doubt or refusal.
9. Two recordings are only taken to have seen the same reset if their frames fit together on both
   sides of it. Where the data can't tell which reboot a recording saw, its frames keep each
   possible time, or are doubtful. So one that fits both another recording's reboot and the reboot
   that began an earlier phase keeps both times. But a second reboot after just as long running,
   which nothing shows, isn't supposed, and gets no flag.

Rule 2 has two exceptions, which the owner accepts. A sound frame may be set aside, with any run
that it's in, if it's between a real reset and an end of its recording, or between two real resets.
Rules 2 and 4 assume that the setup is right, and that the data shows each damaged stamp. Rule 2
also assumes that it shows each reset, and that none is placed by a chance fit. README.md says where
those fail.

## Other rules
### Input
- A mistake is refused even in a row that would be skipped. So are known frames that disagree in a
  way that no reset explains, a frame that's listed twice as known, and an unknown field in the
  setup.
- The setup's decimals may be written in quotes.
- Rows are compared as they're read, so `020` repeats `20`. Spaces around an id don't count, and
  capitals do.
- A frame that has three rows adds two to the count of skipped rows. The JSON has that count as
  `repeated_rows`, after `breaks`.
- A row is taken for a second header if it isn't a frame, and names every column that's needed.

### Times
- With positions, a frame's neighbors are the frames just before and after it in its recording, and
  each missing position allows one more `frame_step`. Without positions, they're all of the
  recording's other frames.
- Two frames with different ids at one position of a recording are the same moment played back
  twice, and each is reported.
- A known frame's time is exact, but its readings are as jittery as any other's. So with exact
  rates, known frames only fix a counter's phase within a range, and a time reproduces a reading if
  some phase in that range does. A reset doesn't move the ticks, which stay evenly spaced from time
  zero.
- If a recording has a break, or a frame with no solution, then only the parts of it that have a
  known frame are trusted.
- The timeline is in order of each window's middle. Ties go by recording, position and id.
- An ambiguous frame doesn't close a gap.

### Damage
- A run, as README.md defines it, is set aside in three cases. A sound frame between two is kept.
  - The two frames around it agree. The reason is "its stamp disagrees with its neighbors, which
    agree with each other", or `stray` in the JSON.
  - A reset explains the two frames around it, and each of those is known or agrees with the next
    frame out. The reason is "its stamp is damaged, or a counter reset beside it", or
    `stray_or_reset`.
  - It's at an end of its recording, and its neighbor agrees with the next frame in. A frame that a
    reset would explain gets the second reason, and any other gets the first.
- Runs are set aside until none is left, so a frame that was set aside is nobody's neighbor or "next
  frame in".
- A frame is *firm* if it's known or agrees with a neighbor at another position, or if it agrees
  with a firm neighbor at its own. Where runs overlap, they're set aside in this order:
  1. Those between two frames that agree, of which one is firm.
  2. Those between two other frames that agree. Inside a run of the next kind, that's only if it has
     ten frames at most, since among many damaged stamps some two agree by chance.
  3. Those that reach from a firm frame to an end of the recording, or across a reset to another.
  4. The same, where a frame beside the run only agrees with one at its own position. Such a run
     can't hold another pair of that kind, since either pair could be the damaged one.
- A wrong rate or jitter mustn't take time that grows with the square of a recording's length. So a
  run of the second kind with over ten frames is only looked for from the first ten frames that
  match no later one, counting from the last firm frame.

### Resets
- We expect one counter to reset, or all of them together. Two neighbors are explained by the fewest
  counters that would have to reset. If several choices tie, the report lists them all.
- After a reset, the other counters carry the time across, and the new phase is learned from that.
  Times are then only as close as those counters allow, until a known frame fixes the phase.
- If every counter may have been zeroed at one instant, only `frame_step` carries the time across.
  The reset still names just the counters that must have reset.
- A reset that neighbors show can be placed between known frames that agree, if it's small enough
  that both sides fit them.
- A reset isn't placed where the frames on its other side would contradict a known frame, or a frame
  beside a reset that's placed.
- A reset that's placed by one side alone keeps that place only if no other turns up once the rest
  are placed.
- If a reset between neighbors can't be placed, or several can't be pinned down, then only times
  between known frames that agree are trusted. The same goes if there are over 1,000 such resets,
  which usually means a wrong rate or jitter.
- A reset that only the timeline shows is reported if it still shows without the two frames that
  bound it, so that one damaged stamp can't make one. Known frames are never left out.
- Doubtful and ambiguous frames are no evidence of where a reset was, and no reset is guessed from
  frames that fit no time.

### With drift
- Over any stretch of true time the clock gains or loses at most `drift_ppm` millionths of the
  stretch, rounded up to a microsecond. Readings that this can explain make no reset, break, damaged
  stamp or refusal.
- The clock reads whole microseconds. Ticks are evenly spaced on it, and needn't line up with time
  zero. Counters of one rate tick at the same instants, however that rate is written. Nothing is
  assumed of how the ticks of different rates line up.
- A frame's time is fitted to the nearest known frame on each side separately, within the jitter.
  Where several known frames share that time, it has to fit them all.
- Neighbors agree if the clock can advance, over some allowed step, by an amount that takes every
  counter from the one's reading to the other's.
- Known frames that don't fit each other are explained as neighbors are. If several choices tie, one
  reset lists them all. If there's one choice, each of its counters has its own reset.
- A known frame is also compared with earlier ones than the nearest, so that a counter can't creep
  further than its jitter and the drift allow. Other frames of the timeline are only compared with
  the one before.
- Between known frames that don't fit each other, a counter that reset has to fit one of them, and
  the others have to fit both. If every counter may have been zeroed at one instant, a frame may
  also fit just one of the two.
- Once a reset between neighbors is placed, frames are fitted to the neighbor on their side of it,
  and to the nearest known frames by the counters that haven't reset since. So a counter's phase is
  learned once, and isn't blurred by other counters' resets.
- In the JSON, the Clock section is the list `clock`, whose rows have `least_gain` and `most_gain`.
- A million frames, 2,000 of them known, take at most twice as long as without drift.
