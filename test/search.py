#!/usr/bin/env python3
# Times a few frames with a search of years. One recording has a reset and no known frame, so it
# fits at every repeat of the counters.
import csv
import json
from pathlib import Path

import program

YEAR = 365 * 86_400
DEMO = Path(__file__).resolve().parent.parent / "demo"
DEMO_SETUP = json.loads((DEMO / "setup.json").read_text())
DEMO_KNOWN = {each["frame"]: each["time"] for each in DEMO_SETUP["known"]}
DEMO_ROWS = list(csv.reader((DEMO / "frames.csv").read_text().splitlines()))[1:]
COUNTERS = DEMO_SETUP["counters"]


# The rows have a reading for each of the demo's counters, though the setup may leave some out.
def timed_report(rows, known, counters, drift_ppm, search):
    program.write_setup(search, counters, known, drift_ppm=drift_ppm)
    program.write_frames(COUNTERS, rows)
    return program.json_report()


for counters, drift_ppm in [(COUNTERS, 50), (COUNTERS[1:], 0)]:
    report, seconds = timed_report(DEMO_ROWS, DEMO_KNOWN, counters, drift_ppm, (0, 4 * YEAR))
    assert len(report["ambiguous"]) == 5 and len(report["resets"]) == 1
    assert seconds < 10, seconds


# The recordings at 1,200 s and 5,000 s come before the reset, and the one at 30,000 s after it.
def rows_with_reset(names):
    rows = []
    for recording, start in [("a", 1200), ("b", 5000), ("c", 21_000), ("d", 30_000)]:
        for position in range(4):
            time = start + 10 * position
            readings = []
            for counter in COUNTERS:
                zeroed = 21_015 if counter["name"] in names and time > 21_015 else -7777
                rate, per_seconds = counter["rate"], counter.get("per_seconds", 1)
                ticks = time * rate // per_seconds - zeroed * rate // per_seconds
                readings.append(ticks % counter["size"])

            rows.append([f"{recording}{position}", recording, position, *readings])

    return rows


# Eight times the search would take 64 times as long if time grew with its square. This allows 24.
for counters, years in [(COUNTERS, 8), (COUNTERS[1:], 0.5)]:
    for names in [["medium"], ["fine"], ["coarse", "medium", "fine"]]:
        rows = rows_with_reset(names)
        for drift_ppm in [0, 1, 50]:
            for known, is_ahead in [({"a1": 1210}, True), ({"d1": 30_010}, False)]:
                seconds = []
                for length in [int(years * YEAR / 8), int(years * YEAR)]:
                    search = (0, length) if is_ahead else (-length, 40_000)
                    report, taken = timed_report(rows, known, counters, drift_ppm, search)
                    assert len(report["ambiguous"]) == 12
                    seconds.append(taken)

                short, long = seconds
                assert long < 24 * short + 1, (len(counters), names, drift_ppm, known, seconds)
