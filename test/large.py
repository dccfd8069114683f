#!/usr/bin/env python3
# Plays a simulated month back through the built program, $PROGRAM, and checks the report against
# what really happened. An argument sets the number of recordings, each of which has 500 positions.
import json
import os
import random
import subprocess
import sys
import time
from decimal import Decimal

SECOND = 1_000_000
RECORDINGS = int(sys.argv[1]) if len(sys.argv) > 1 else 400
SLOT = 6500 * SECOND  # Each recording starts this long after the one before.
COUNTERS = [
    {"name": "a", "size": 65521, "rate": 1, "jitter": 1},
    {"name": "b", "size": 65519, "rate": 2, "jitter": 1},
    {"name": "c", "size": 65536, "rate": 64, "jitter": 2},
]

rng = random.Random(1)
phases = [rng.randrange(counter["size"]) for counter in COUNTERS]
truth, rows, resets, lost, cut_short = {}, [], [], 0, []
for recording in range(RECORDINGS):
    now, previous = recording * SLOT, None
    has_positions = recording % 10 != 5
    for position in range(500):
        now += rng.randint(9 * SECOND, 11 * SECOND)
        if position % 100 == 50:
            lost += has_positions
            continue

        frame = f"{recording}-{position}"
        ticks = [now * counter["rate"] // SECOND for counter in COUNTERS]
        if recording % 20 == 7 and position == 200:
            index = len(resets) % 3
            phases[index] = ticks[index]
            resets.append(([[COUNTERS[index]["name"]]], previous, frame))

        readings = [
            (count - phase + rng.randint(-counter["jitter"], counter["jitter"])) % counter["size"]
            for count, phase, counter in zip(ticks, phases, COUNTERS)
        ]
        rows.append([frame, recording, position if has_positions else "", *readings])
        truth[frame], previous = now, frame

    if recording % 10 == 3:
        cut_short.append(f"{recording}-500")
        rows.append([cut_short[-1], recording, 500, 0, 0, 0])

# One known frame for about every three resets.
known = [f"{recording}-0" for recording in range(0, RECORDINGS, 60)]
with open("setup.json", "w") as file:
    json.dump({
        "search": {"from": 0, "to": RECORDINGS * SLOT // SECOND},
        "frame_step": {"min": 9, "max": 11},
        "longest_recording": 5500,
        "counters": COUNTERS,
        "known": [{"frame": frame, "time": truth[frame] / SECOND} for frame in known],
    }, file)

rng.shuffle(rows)
with open("frames.csv", "w") as file:
    file.write("frame,recording,position,a,b,c\n")
    file.writelines(",".join(map(str, row)) + "\n" for row in rows)

command = [os.environ["PROGRAM"], "setup.json", "frames.csv"]
started = time.monotonic()
output = subprocess.run(command + ["--json"], stdout=subprocess.PIPE, check=True).stdout
print(f"{len(rows)} frames in {time.monotonic() - started:.1f} s")

report = json.loads(output, parse_float=Decimal)
assert report["ambiguous"] == report["breaks"] == []
assert [(entry["frame"], entry["concern"]) for entry in report["unplaced"]] == [
    (frame, "stray_or_reset") for frame in sorted(cut_short)
]
assert [entry["frame"] for entry in report["timeline"]] == sorted(truth, key=truth.get)
for entry in report["timeline"]:
    [window] = entry["times"]
    assert entry["status"] in ("known", "solved"), entry
    assert window["earliest"] * SECOND <= truth[entry["frame"]] <= window["latest"] * SECOND, entry

assert [(reset["counters"], reset["after"], reset["before"]) for reset in report["resets"]] == resets
assert len(report["missing"]) == lost
assert len(report["gaps"]) == RECORDINGS * 5 + RECORDINGS - 1

text = subprocess.run(command, stdout=subprocess.PIPE, check=True, text=True).stdout
timeline = text.split("\n\n")[1].splitlines()[2:]
assert [line.split()[2] for line in timeline] == [entry["frame"] for entry in report["timeline"]]

# The same month as if several stations had heard parts of it.
joined = rows + rng.choices(rows, k=len(rows))
rng.shuffle(joined)
with open("frames.csv", "w") as file:
    file.write("frame,recording,position,a,b,c\n")
    file.writelines(",".join(map(str, row)) + "\n" for row in joined)

again = subprocess.run(command, stdout=subprocess.PIPE, check=True, text=True).stdout
assert again == text.replace("Times are", f"Skipped {len(rows):,} repeated rows. Times are", 1)
