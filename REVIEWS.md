# Reviews

## 2027-01-07, of 61ad3b3
Two bugs. Tried, through the built program:
- About 65,000 simulated missions, checked against their true times: with and without drift or
  positions, with up to three resets or reboots, a damaged stamp, and recordings that overlap.
  Shuffling and copying rows changed nothing but the count in 24,000 of them.
- 1,994 missions with an end frame set aside, against the same without that frame. All matched.
- 30,000 setups at the limits of size, rate, jitter, time and position. None panicked. Five were
  slow, which led to bug 2.
- Up to 100,000 frames, all frames known, 200 resets, a wrong rate or jitter, and searches of years.
- Files with a byte-order mark, CRLF, blank lines, stray quotes or repeated columns, files cut short
  or joined twice, input from a pipe, and output to a full disk.

### Bug 1: one reboot is taken for another, and its frames are "solved" two hours late
The recorder reboots (every counter is zeroed) at 1015 s, `c` alone resets at 3015 s, and it reboots
again at 8015 s. Each is in the middle of a recording, where neighbors show it. No stamp is damaged
or jittered. The true times are 1000 to 1030 for p, 3000 to 3030 for q and 8000 to 8030 for r, in
steps of 10.

```json
{
  "search": {"from": 0, "to": 8100},
  "frame_step": {"min": 9, "max": 11},
  "counters": [
    {"name": "a", "size": 65521, "rate": 1, "jitter": 1},
    {"name": "b", "size": 65519, "rate": 2, "jitter": 1},
    {"name": "c", "size": 65536, "rate": 64, "jitter": 2}
  ],
  "known": [{"frame": "r0", "time": 8000}, {"frame": "r3", "time": 8030}]
}
```
```csv
frame,recording,position,a,b,c
p0,p,0,900,1800,63700
p1,p,1,910,1820,64340
p2,p,2,5,10,320
p3,p,3,15,30,960
q0,q,0,1985,3970,61504
q1,q,1,1995,3990,62144
q2,q,2,2005,4010,320
q3,q,3,2015,4030,960
r0,r,0,6985,13970,56896
r1,r,1,6995,13990,57536
r2,r,2,5,10,320
r3,r,3,15,30,960
```

**Right:** p0 to p3 keep 1000 to 1030 among their times, and there are three resets (NOTES.md, rules
2 and 4). r0 fixes q's times, and q0's readings put the first reboot at 1015 s. At the least, p
mustn't be called solved at another time. README.md's exception for a chance fit needs a new phase
that's close to one the counter has at another time, but these reboots are 7,000 s apart.

**It did:** exit 0, with "2 known, 10 solved" and no flag. All of p is 7,000 s late, so the timeline
is in the wrong order. p0, whose `a` reads 900, is put at 8000.57 ± 0.57 s, while `a` reads 6985 in
the known frame at 8000 s and 6995 in r1. It also lists three resets that never happened, of `a`,
`b` and `c` between r0 and p1.

With these counters it went wrong in 238 of 240 missions of this shape, with random times, any
counter as the middle reset, and `drift_ppm` 0 or 50. With the demo's counters, it was 149 of 240.

### Bug 2: 11 frames take minutes, if a recording with no known frame has a reset
Use demo/frames.csv, and demo/setup.json with the changes below. The last column is the same run
without the rows storm-2 and storm-3, so with no reset.

| Change to the setup | Wraps of the slowest counter | It took | With no reset |
|-|-|-|-|
| `drift_ppm` 50, `to` 15552000 (180 days), no `coarse` | 15,000 | 148 s | 0.2 s |
| `drift_ppm` 50, `to` 252288000 (8 years) | 16,000 | 158 s | 0.2 s |
| `to` 126144000 (4 years), no `coarse` | 123,000 | 84 s | 0.4 s |

**Right:** a second or so. README.md allows a search in which the slowest counter wraps millions of
times, and warns only of many resets. Here there's one. **It did:** twice the search takes three to
four times as long. With the demo's counters and drift, 1, 2 and 4 years took 5, 16 and 65 s.

### For the owner to decide
README.md or NOTES.md names each of these gaps. I tried them, and they can hurt. The examples use
the demo's counters and steps, and one known frame at the start unless they say otherwise.
- **A reboot between recordings, with no known frame after it.** With a reboot at 3000 s, frames
  from 5000 s were "solved" at 2000 s, with no flag and no reset. README.md calls that a fit by
  chance, but counters that started together fit again after every reboot. Should frames beyond the
  outermost known frames be flagged?
- **A reboot just before a recording's last frame** does the same. That frame is set aside, and the
  next recording was "solved" 1,025 s early.
- **A small reset or a little damage** gives wrong times with no flag. A reset that moved `fine` by
  12 ticks made later frames 0.7 s early, and one flipped bit made a frame 0.5 s late.
- **With drift, a reset can pass for drift.** At 200 ppm, with known frames 8,000 s apart, one made
  frames 0.5 s early, outside their windows, and the Clock section gave it as a loss of 1 s. In 3 of
  1,800 missions such a reset was even listed, from a further known frame, while frames inside its
  span stayed "solved" and up to 1 s wrong.
- **One damaged stamp in a recording of two frames** was listed as a reset, and left the next
  recording unplaced.
- **Two rows with one id and different readings refuse the whole run,** though TICKET.md says to use
  the first. This is NOTES.md's open question. One misheard bit means editing the file by hand.
