# Notes

## Open questions about the spec
- **What are a frame's neighbors, if frames come back out of order?** We take it that each frame
  names its recording, and may give its position in it. With positions, the neighbors are the frames
  just before and after. Without them, they're all of the recording's other frames.
- **Does the team supply more than rates, jitter and known times?** Counters repeat forever, so we
  also ask for the period to search. Neighbors say little without a bound on how far apart they
  are, so we ask for that too.
- **Are the known frames' counters exact?** We take their times as exact, and their counters as
  jittery like any other's. So they only fix a counter's phase within a range, and a time
  "reproduces" a reading if some phase in that range does.
- **When does a counter tick?** We take it that all counters are divided down from one clock, so
  their ticks are evenly spaced from time zero, even after a reset. A counter that ticks at other
  instants needs one more tick of jitter.

## Rules that must always hold
1. Every time that a frame is given reproduces all of its counters, within the permitted jitter.
2. A frame's true time is never thrown away. A frame with two possible times is marked ambiguous,
   and keeps both.
3. Every input frame appears exactly once in the report.
4. A reset is reported only where the counter can't have run steadily.
5. The order in which frames were played back makes no difference to the report.
