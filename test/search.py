#!/usr/bin/env python3
# Times the built program, $PROGRAM, on a few frames and a search of years. One recording has a
# reset and no known frame, so it fits at every repeat of the counters.
import json
import os
import resource
import subprocess

YEAR = 365 * 86_400
COUNTERS = [
    {"name": "coarse", "size": 256, "rate": 1, "per_seconds": 60, "jitter": 0},
    {"name": "medium", "size": 1024, "rate": 1, "jitter": 1},
    {"name": "fine", "size": 1024, "rate": 16, "jitter": 1},
]

DEMO_KNOWN = {"crater-1": 1210.25, "pole-2": 12020.5}
DEMO_ROWS = """storm-3,storm,3,171,16,99
pole-2,pole,2,21,32,317
limb-0,limb,0,160,179,628
storm-1,storm,1,171,829,798
crater-4,crater,4,97,516,898
storm-0,storm,0,171,820,639
crater-1,crater,1,97,485,409
storm-2,storm,2,171,6,962
pole-1,pole,1,21,421,158
crater-0,crater,0,97,475,250
pole-0,pole,0,21,11,1014
"""


# Returns the report, and the seconds of processor time that it took.
def run(rows, known, counters, drift_ppm, search):
    with open("setup.json", "w") as file:
        json.dump({
            "search": {"from": search[0], "to": search[1]},
            "frame_step": {"min": 9, "max": 11},
            "drift_ppm": drift_ppm,
            "counters": counters,
            "known": [{"frame": frame, "time": time} for frame, time in known.items()],
        }, file)

    with open("frames.csv", "w") as file:
        file.write("frame,recording,position,coarse,medium,fine\n" + rows)

    command = [os.environ["PROGRAM"], "--json", "setup.json", "frames.csv"]
    before = resource.getrusage(resource.RUSAGE_CHILDREN).ru_utime
    output = subprocess.run(command, stdout=subprocess.PIPE, check=True, timeout=60).stdout
    return json.loads(output), resource.getrusage(resource.RUSAGE_CHILDREN).ru_utime - before


for counters, drift_ppm in [(COUNTERS, 50), (COUNTERS[1:], 0)]:
    report, seconds = run(DEMO_ROWS, DEMO_KNOWN, counters, drift_ppm, (0, 4 * YEAR))
    assert len(report["ambiguous"]) == 5 and len(report["resets"]) == 1
    assert seconds < 10, seconds


# The recordings at 1,200 s and 5,000 s come before the reset, and the one at 30,000 s after it.
def rows_with_reset(names):
    rows = ""
    for recording, start in [("a", 1200), ("b", 5000), ("c", 21_000), ("d", 30_000)]:
        for position in range(4):
            time = start + 10 * position
            readings = []
            for counter in COUNTERS:
                zeroed = 21_015 if counter["name"] in names and time > 21_015 else -7777
                rate, per_seconds = counter["rate"], counter.get("per_seconds", 1)
                ticks = time * rate // per_seconds - zeroed * rate // per_seconds
                readings.append(str(ticks % counter["size"]))

            rows += f"{recording}{position},{recording},{position},{','.join(readings)}\n"

    return rows


# Eight times the search would take 64 times as long if time grew with its square. This allows 24.
for counters, years in [(COUNTERS, 8), (COUNTERS[1:], 0.5)]:
    for names in [["medium"], ["fine"], ["coarse", "medium", "fine"]]:
        for drift_ppm in [0, 1, 50]:
            for known, is_ahead in [({"a1": 1210}, True), ({"d1": 30_010}, False)]:
                seconds = []
                for length in [int(years * YEAR / 8), int(years * YEAR)]:
                    search = (0, length) if is_ahead else (-length, 40_000)
                    report, taken = run(rows_with_reset(names), known, counters, drift_ppm, search)
                    assert len(report["ambiguous"]) == 12
                    seconds.append(taken)

                short, long = seconds
                assert long < 24 * short + 1, (len(counters), names, drift_ppm, known, seconds)
