#!/usr/bin/env python3
# Plays a simulated month with a wandering clock back through the built program, $PROGRAM, and checks
# the report against what really happened. An argument sets the number of recordings, each of which
# has 500 frames, and on average one known frame.
import json
import os
import random
import subprocess
import sys
import time
from decimal import Decimal

SECOND = 1_000_000
RECORDINGS = int(sys.argv[1]) if len(sys.argv) > 1 else 400
SLOT = 6500 * SECOND  # Each recording starts this long after the one before.
DRIFT_PPM = 50
COUNTERS = [
    {"name": "a", "size": 65521, "rate": 1, "jitter": 1},
    {"name": "b", "size": 65519, "rate": 2, "jitter": 1},
    {"name": "c", "size": 65536, "rate": 64, "jitter": 2},
]

rng = random.Random(1)
phases = [rng.randrange(counter["size"]) for counter in COUNTERS]
offsets = [rng.randrange(SECOND) for _ in COUNTERS]
truth, clock, rows, resets = {}, {}, [], []
latest, gained = 0, 0  # The gain is in millionths of a microsecond.
for recording in range(RECORDINGS):
    now = recording * SLOT
    has_positions = recording % 10 != 5
    for position in range(500):
        if position % 250 == 0:
            error_ppm = rng.choice([-DRIFT_PPM, DRIFT_PPM, rng.randint(-DRIFT_PPM, DRIFT_PPM)])

        now += rng.randint(9 * SECOND, 11 * SECOND)
        gained += (now - latest) * error_ppm
        latest = now
        frame = f"{recording}-{position}"
        truth[frame], clock[frame] = now, now + gained // SECOND
        ticks = [
            (clock[frame] + offset) * counter["rate"] // SECOND
            for offset, counter in zip(offsets, COUNTERS)
        ]

        # A counter that's zeroed when it reads about zero anyway passes for drift or jitter.
        index = len(resets) % 3
        is_far_from_zero = 1000 < (ticks[index] - phases[index]) % COUNTERS[index]["size"] < 64000
        if has_positions and position == 200 and is_far_from_zero and rng.random() < 0.05:
            phases[index] = ticks[index]
            resets.append(([[COUNTERS[index]["name"]]], f"{recording}-199", frame))

        readings = [
            (count - phase + rng.randint(-counter["jitter"], counter["jitter"])) % counter["size"]
            for count, phase, counter in zip(ticks, phases, COUNTERS)
        ]
        rows.append([frame, recording, position if has_positions else "", *readings])

known = sorted(rng.sample(list(truth), RECORDINGS), key=truth.get)
with open("setup.json", "w") as file:
    json.dump({
        "search": {"from": 0, "to": RECORDINGS * SLOT // SECOND},
        "frame_step": {"min": 9, "max": 11},
        "longest_recording": 5500,
        "drift_ppm": DRIFT_PPM,
        "counters": COUNTERS,
        "known": [{"frame": frame, "time": truth[frame] / SECOND} for frame in known],
    }, file)

rng.shuffle(rows)
with open("frames.csv", "w") as file:
    file.write("frame,recording,position,a,b,c\n")
    file.writelines(",".join(map(str, row)) + "\n" for row in rows)

command = [os.environ["PROGRAM"], "--json", "setup.json", "frames.csv"]
started = time.monotonic()
output = subprocess.run(command, stdout=subprocess.PIPE, check=True).stdout
print(f"{len(rows)} frames in {time.monotonic() - started:.1f} s")

report = json.loads(output, parse_float=Decimal)
assert report["ambiguous"] == report["unplaced"] == report["breaks"] == []
assert [entry["frame"] for entry in report["timeline"]] == sorted(truth, key=truth.get)
for entry in report["timeline"]:
    [window] = entry["times"]
    assert entry["status"] in ("known", "solved"), entry
    assert window["earliest"] * SECOND <= truth[entry["frame"]] <= window["latest"] * SECOND, entry

assert [(reset["counters"], reset["after"], reset["before"]) for reset in report["resets"]] == resets

steady = [
    (after, before) for after, before in zip(known, known[1:])
    if not any(truth[after] < truth[frame] <= truth[before] for _, _, frame in resets)
]
assert [(row["after"], row["before"]) for row in report["clock"]] == steady
for row in report["clock"]:
    gain = clock[row["before"]] - clock[row["after"]] - (truth[row["before"]] - truth[row["after"]])
    assert row["least_gain"] * SECOND <= gain <= row["most_gain"] * SECOND, row
    assert row["most_gain"] - row["least_gain"] < Decimal(10) / 64, row
