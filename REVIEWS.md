# Reviews

## 2027-01-07, of 61ad3b3
Two bugs. Tried, through the built program:
- About 65,000 simulated missions, checked against their true times: with and without drift or
  positions, with up to three resets or reboots, a damaged stamp, and recordings that overlap.
  Shuffling and copying rows changed nothing but the count in 24,000 of them.
- 1,994 missions with an end frame set aside, against the same without that frame. All matched.
- 30,000 setups at the limits of size, rate, jitter, time and position. None panicked. Five were
  slow, which led to bug 2.
- Up to 100,000 frames, all frames known, 200 resets, a wrong rate or jitter, and searches of years.
- Files with a byte-order mark, CRLF, blank lines, stray quotes or repeated columns, files cut short
  or joined twice, input from a pipe, and output to a full disk.

### Bug 1: one reboot is taken for another, and its frames are "solved" two hours late
The recorder reboots (every counter is zeroed) at 1015 s, `c` alone resets at 3015 s, and it reboots
again at 8015 s. Each is in the middle of a recording, where neighbors show it. No stamp is damaged
or jittered. The true times are 1000 to 1030 for p, 3000 to 3030 for q and 8000 to 8030 for r, in
steps of 10.

```json
{
  "search": {"from": 0, "to": 8100},
  "frame_step": {"min": 9, "max": 11},
  "counters": [
    {"name": "a", "size": 65521, "rate": 1, "jitter": 1},
    {"name": "b", "size": 65519, "rate": 2, "jitter": 1},
    {"name": "c", "size": 65536, "rate": 64, "jitter": 2}
  ],
  "known": [{"frame": "r0", "time": 8000}, {"frame": "r3", "time": 8030}]
}
```
```csv
frame,recording,position,a,b,c
p0,p,0,900,1800,63700
p1,p,1,910,1820,64340
p2,p,2,5,10,320
p3,p,3,15,30,960
q0,q,0,1985,3970,61504
q1,q,1,1995,3990,62144
q2,q,2,2005,4010,320
q3,q,3,2015,4030,960
r0,r,0,6985,13970,56896
r1,r,1,6995,13990,57536
r2,r,2,5,10,320
r3,r,3,15,30,960
```

**Right:** p0 to p3 keep 1000 to 1030 among their times, and there are three resets (NOTES.md, rules
2 and 4). r0 fixes q's times, and q0's readings put the first reboot at 1015 s. At the least, p
mustn't be called solved at another time. README.md's exception for a chance fit needs a new phase
that's close to one the counter has at another time, but these reboots are 7,000 s apart.

**It did:** exit 0, with "2 known, 10 solved" and no flag. All of p is 7,000 s late, so the timeline
is in the wrong order. p0, whose `a` reads 900, is put at 8000.57 ± 0.57 s, while `a` reads 6985 in
the known frame at 8000 s and 6995 in r1. It also lists three resets that never happened, of `a`,
`b` and `c` between r0 and p1.

With these counters it went wrong in 238 of 240 missions of this shape, with random times, any
counter as the middle reset, and `drift_ppm` 0 or 50. With the demo's counters, it was 149 of 240.

### Bug 2: 11 frames take minutes, if a recording with no known frame has a reset
Use demo/frames.csv, and demo/setup.json with the changes below. The last column is the same run
without the rows storm-2 and storm-3, so with no reset.

| Change to the setup | Wraps of the slowest counter | It took | With no reset |
|-|-|-|-|
| `drift_ppm` 50, `to` 15552000 (180 days), no `coarse` | 15,000 | 148 s | 0.2 s |
| `drift_ppm` 50, `to` 252288000 (8 years) | 16,000 | 158 s | 0.2 s |
| `to` 126144000 (4 years), no `coarse` | 123,000 | 84 s | 0.4 s |

**Right:** a second or so. README.md allows a search in which the slowest counter wraps millions of
times, and warns only of many resets. Here there's one. **It did:** twice the search takes three to
four times as long. With the demo's counters and drift, 1, 2 and 4 years took 5, 16 and 65 s.

### For the owner to decide
README.md or NOTES.md names each of these gaps. I tried them, and they can hurt. The examples use
the demo's counters and steps, and one known frame at the start unless they say otherwise.
- **A reboot between recordings, with no known frame after it.** With a reboot at 3000 s, frames
  from 5000 s were "solved" at 2000 s, with no flag and no reset. README.md calls that a fit by
  chance, but counters that started together fit again after every reboot. Should frames beyond the
  outermost known frames be flagged?
- **A reboot just before a recording's last frame** does the same. That frame is set aside, and the
  next recording was "solved" 1,025 s early.
- **A small reset or a little damage** gives wrong times with no flag. A reset that moved `fine` by
  12 ticks made later frames 0.7 s early, and one flipped bit made a frame 0.5 s late.
- **With drift, a reset can pass for drift.** At 200 ppm, with known frames 8,000 s apart, one made
  frames 0.5 s early, outside their windows, and the Clock section gave it as a loss of 1 s. In 3 of
  1,800 missions such a reset was even listed, from a further known frame, while frames inside its
  span stayed "solved" and up to 1 s wrong.
- **One damaged stamp in a recording of two frames** was listed as a reset, and left the next
  recording unplaced.
- **Two rows with one id and different readings refuse the whole run,** though TICKET.md says to use
  the first. This is NOTES.md's open question. One misheard bit means editing the file by hand.

## 2027-01-07, a second review, of 9d80848
Two more bugs, both from damage that isn't alone. The code hasn't changed, so bugs 1 and 2 stand.
Tried, through the built program, where the first review didn't look:
- 60,000 simulated missions with eight sets of counters, some started together. Most had a reset or
  a reboot, and one other trouble: two damaged stamps in a row, damage beside the reset, a frame
  under two ids, a stuck stamp, swapped positions, a pause, or a long run of missing positions.
- 40,000 missions with up to three resets, in and between recordings, sorted by their order among
  the known frames. Another 9,000 were aimed at the bugs and gaps below.
- A million frames, with and without drift or positions. Solving them all took 3 to 7 s and under
  900 MB. With all of them ambiguous, it took up to 17 s and 2.4 GB.
- Resets among 10,000 missing positions, and 75,000 unplaced frames in a year's search. None was
  slow.
- Numbers written in other ways, repeated JSON keys, ragged rows, Latin-1, a newline in an id, a
  link, and a report as input. Each was read rightly, or refused with a plain message.

Both bugs use this setup, which has the demo's counters, and give it one known frame. The counters
started together at time 0, and no reading is jittered.

```json
{
  "search": {"from": 0, "to": 10000},
  "frame_step": {"min": 9, "max": 11},
  "counters": [
    {"name": "coarse", "size": 256, "rate": 1, "per_seconds": 60, "jitter": 0},
    {"name": "medium", "size": 1024, "rate": 1, "jitter": 1},
    {"name": "fine", "size": 1024, "rate": 16, "jitter": 1}
  ],
  "known": [{"frame": "p0", "time": 1000}]
}
```

### Bug 3: two blank stamps in a row pass for reboots, and the next recording is "solved" 1,030 s late
Nothing resets. p is recorded from 1000 s and q from 3000 s, in steps of 10. The stamps of p2 and p3
came down as zeros, in the middle of their recording.

```csv
frame,recording,position,coarse,medium,fine
p0,p,0,16,1000,640
p1,p,1,16,1010,800
p2,p,2,0,0,0
p3,p,3,0,0,0
p4,p,4,17,16,256
p5,p,5,17,26,416
q0,q,0,50,952,896
q1,q,1,50,962,32
q2,q,2,50,972,192
```

**Right:** p4, p5 and q keep 1040, 1050 and 3000 to 3020 among their times (NOTES.md, rule 2), and
no reboot is taken as fact. At the least, q mustn't be called solved at another time. The data shows
the damage: p4 and p5 carry on exactly from p1, and no reset leads from p3 to p4. README.md warns of
a stamp that agrees with a neighbor, or is at a recording's end, but each of these disagrees with
both neighbors. With only p2 blank, the report is right.

**It did:** exit 0, with q "solved" at 4030 to 4050 s and no flag. p4 and p5 are doubtful, at 2070
and 2080 s only. It lists two resets that never happened, with times, and a break.

Of 500 such missions, half with drift, all listed a false reset, 280 had frames solved at wrong
times, and 220 left sound frames unplaced. If the counters hadn't started together, 499 left sound
frames unplaced. One blank stamp that came down under two ids does the same (276 and 224). A known
frame after the blanks nearly always saves the times, but the false resets are still listed.

Each further blank adds a reset, so a long run is slow too. With `drift_ppm` 50 and `to` 15000, one
recording of 10 sound frames, 900 blank ones and 10 sound ones **took 135 s**, and listed 900
resets. It took 12 s with no drift, and under 0.1 s with 1,100 blanks.

### Bug 4: one flipped bit just before a reboot has an earlier recording "solved" 3,000 s late
Make the known frame `{"frame": "q4", "time": 3015}`. p is recorded from 1000 s and q from 2975 s,
in steps of 10. The recorder reboots at 3000 s, where neighbors show it. One bit of q2's `medium` is
flipped, so that it reads 691 for 947.

```csv
frame,recording,position,coarse,medium,fine
p0,p,0,16,1000,640
p1,p,1,16,1010,800
q0,q,0,49,927,496
q1,q,1,49,937,656
q2,q,2,49,691,816
q3,q,3,0,5,80
q4,q,4,0,15,240
```

**Right:** p0, p1, q0 and q1 keep 1000, 1010, 2975 and 2985 among their times (rule 2), or at the
least p isn't called solved at another time. With 947 there, q is solved and p is ambiguous, at 1000
or 4000 s. README.md's exceptions don't fit: q2 disagrees with both neighbors and isn't an end
frame, and the reboot is listed at its true time.

**It did:** exit 0, with p0 and p1 "solved" at 4000 and 4010 s and no flag, so after a reboot that
they came before. The damaged q2 is "solved" too. The sound q0 and q1 are doubtful, at 5975 and
5985 s only, though they come before q4 in its own recording.

Of 500 such missions, with any one bit of that stamp flipped and half with drift, 87 had frames
solved over 3 s from their true times, and 277 left sound frames unplaced. With the bit left alone,
or that row deleted, none of the 500 went wrong.

### More for the owner to decide
README.md names these gaps, and the first review didn't list them. Each was tried in 500 missions
with the demo's counters, and known frames at both ends unless it says otherwise.
- **Two reboots between known frames, both between recordings.** In 60, frames were "solved" at a
  wrong time with no flag, by up to 8,000 s.
- **A `drift_ppm` that's too small,** 20 for a clock that gains 100. All listed false resets, and 93
  had frames "solved" up to 1.1 s wrong.
- **Two of the three counters resetting together,** with no known frame after. In 13, later frames
  were "solved" up to 1.1 s wrong.
- **A mistake in a known frame is reported as a reset.** A time that was 100 s late was refused in
  200, and listed as a reset and a break in the other 300. A flipped bit in its stamp was listed as
  a reset in all 500.
