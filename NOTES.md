# Notes

## Open questions
- Runs of damaged stamps can overlap, and the ticket doesn't say which one is then set aside. The
  order under "Other rules" is our choice. Where it leaves a run in place, README.md says so.
- The ticket sets no limit on a run's length, and there's none beside a firm frame. Between two
  others there's one, given under "Other rules", since without it a wrong rate would take hours.
- Should two recordings that fit together on both sides of a reboot be doubted, if the search has
  room for a second reboot after just as long running? Rule 13 could be read that way. But nothing
  in the data shows that reboot, so like any unseen one it gets no flag.

## Rules that must always hold
1. Every time that a frame is given reproduces all of its counters, within the permitted jitter.
   With drift, it does so at one and the same reading of the clock, which the drift allows then.
2. A frame's true time is never thrown away. A frame with two possible times is marked ambiguous,
   and keeps both.
3. Every input frame appears exactly once in the report, however many rows it has. One that's set
   aside has the reason.
4. A reset is reported only where the counter can't have run steadily.
5. The order in which frames were played back makes no difference to the report.
6. In a recording of three or more frames that's otherwise sound, an end frame that isn't known
   never makes a reset by disagreeing with its neighbor.
7. When frames are set aside, every other frame has the times and status that it would have had if
   they had not been played back.
8. If the clock keeps within its drift, however it wanders, and nothing is reset or damaged, then
   every frame's true time is among its windows, and there's no reset, break, doubt or refusal.
9. With `drift_ppm` left out or 0, tick rates are exact, the report has no Clock section or key, and
   allowing for drift costs no time.
10. If no id is repeated, the report says nothing of skipped rows, and allowing for repeats costs no
    time.
11. Copying any of a file's rows, any number of times, to anywhere below the header, changes nothing
    in the report but the count of skipped rows.
12. Two recordings are only taken to have seen the same reset if their frames fit together on both
    sides of it.
13. Where the data can't tell which reboot a recording saw, its frames keep each possible time, or
    are doubtful.
14. If nothing is damaged or reset, allowing for those changes nothing and costs no time.

Rule 2 has two exceptions, which the owner accepts. A sound frame may be set aside, with any run
that it's in, if it's between a real reset and an end of its recording, or between two real resets.
Rules 2 and 4 assume that the setup is right, and that the data shows each damaged stamp. Rule 2
also assumes that it shows each reset, and that none is placed by a chance fit. README.md says where
those fail.

## Other rules
- Any mistake in the input, such as a reading that's too large or a frame that's listed twice as
  known, refuses the whole run, even in a row that would be skipped. So do known frames that disagree
  in a way that no reset explains.
- A row that repeats an earlier row's frame is skipped, and the report counts those rows. Rows are
  compared as they're read, so `020` repeats `20`.
- Rows with one id that differ in recording, position or readings are refused, as the owner wants.
- A row that isn't a frame, and names every column that's needed, is refused as a second header.
- Other CSV columns are ignored, but an unknown field in the setup is refused.
- With positions, a frame's neighbors are the frames just before and after it in its recording.
  Without them, they're all of the recording's other frames.
- A known frame's time is exact, but its readings are as jittery as any other's. So without drift,
  known frames only fix a counter's phase within a range, and a time reproduces a reading if some
  phase in that range does.
- Without drift, a counter's ticks are evenly spaced from time zero, even after a reset.
- Two frames with different ids at one position of a recording are the same moment played back
  twice, and each is reported.
- Each missing position allows one more `frame_step`.
- README.md says which runs of stamps are set aside as damaged. That goes on until none is left, so
  a frame that was set aside is nobody's neighbor or "next frame in".
- A frame is *firm* if it's known or agrees with a neighbor at another position, or if it agrees
  with a firm neighbor at its own. Where runs overlap, they're set aside in this order:
  1. Those between two frames that agree, of which one is firm.
  2. Those between two other frames that agree. Inside a run of the next kind, that's only if it has
     ten frames at most, since among many damaged stamps some two agree by chance.
  3. Those that reach from a firm frame to an end of the recording, or across a reset to another.
  4. The same, where a frame beside the run only agrees with one at its own position. Such a run
     can't hold another pair of that kind, since either pair could be the damaged one.
- A wrong rate or jitter mustn't take time that grows with the square of a recording's length. So a
  run of the second kind with over ten frames is only looked for from the first ten frames that
  match no later one, counting from the last firm frame.
- We expect one counter to reset, or all of them together. Two neighbors are explained by the fewest
  counters that would have to reset. If several choices tie, the report lists them all.
- After a reset, the other counters carry the time across, and the new phase is learned from that.
  Times are then only as close as those counters allow, until a known frame fixes the phase.
- If every counter may have been zeroed at one instant, only `frame_step` carries the time across.
  The reset still names just the counters that must have reset.
- A reset that neighbors show can be placed between known frames that agree, if it's small enough
  that both sides fit them.
- A reset isn't placed where the frames on its other side would contradict a known frame, or a frame
  beside a reset that's placed.
- A reset that's placed by one side alone keeps that place only if no other turns up once the rest
  are placed.
- Two recordings that fit together on both sides of a reboot are taken to have seen the same one.
  One that would also fit the reboot that began an earlier phase keeps that time too. No later
  reboot is supposed for it, since nothing would show that there was one.
- If a recording has a break, or a frame with no solution, then only the parts of it that have a
  known frame are trusted.
- If a reset between neighbors can't be placed, or several can't be pinned down, then only times
  between known frames that agree are trusted. The same goes if there are over 1,000 such resets,
  which usually means a wrong rate or jitter.
- No reset is guessed from frames that fit no time. They're left unplaced.
- A reset that only the timeline shows is reported if it still shows without the two frames that
  bound it, so that one damaged stamp can't make one. Known frames are never left out.
- Doubtful and ambiguous frames are no evidence of where a reset was. An ambiguous frame doesn't
  close a gap.
- The timeline is in order of each window's middle. Ties go by recording, position and id.

## Other rules, with drift
- Like the setup's other decimals, `drift_ppm` may be written in quotes.
- The clock reads whole microseconds. Counters of one rate tick at the same instants, however that
  rate is written. Nothing is assumed of how the ticks of different rates line up.
- A frame's time is fitted to the nearest known frame on each side separately. Where several known
  frames share that time, it has to fit them all.
- Neighbors agree if the clock can advance, over some allowed step, by an amount that takes every
  counter from the one's reading to the other's.
- Known frames that don't fit each other are explained as neighbors are, by the fewest counters that
  would have to reset. If several choices tie, one reset lists them all. If there's one choice, each
  of its counters has its own reset.
- A known frame is also compared with earlier ones than the nearest, so that a counter can't creep
  further than its jitter and the drift allow. Other frames of the timeline are only compared with
  the one before.
- Between known frames that don't fit each other, a counter that reset has to fit one of them, and
  the others have to fit both. If every counter may have been zeroed at one instant, a frame may
  also fit just one of the two.
- Once a reset between neighbors is placed, frames are fitted to the neighbor on their side of it,
  and to the nearest known frames by the counters that haven't reset since. So a counter's phase is
  learned once, and isn't blurred by other counters' resets.
- With drift, a million frames, 2,000 of them known, take at most twice as long as without it.
