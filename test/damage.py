#!/usr/bin/env python3
# Plays back long runs of damaged stamps. Each run has to be set aside whole, and quickly.
import program

COUNTERS = [
    {"name": "a", "size": 2**24, "rate": 1, "jitter": 1},
    {"name": "b", "size": 2**32, "rate": 64, "jitter": 2},
]


def stamp(time):
    return [time * counter["rate"] % counter["size"] for counter in COUNTERS]


# The stamps are of one recording. A known frame in another was recorded at 1,000 s.
def report_of(stamps, drift_ppm):
    program.write_setup((0, 2_000_000), COUNTERS, {"known": 1000}, drift_ppm=drift_ppm)
    rows = [[position, "r", position, *readings] for position, readings in enumerate(stamps)]
    program.write_frames(COUNTERS, [["known", "k", 0, *stamp(1000)], *rows])
    return program.json_report()[0]


for before, blanks, after, drift_ppm in [
    (10, 900, 10, 50),
    (1, 50_000, 1, 0),
    (1, 50_000, 2, 50),
    (2, 50_000, 0, 0),
    (0, 50_000, 2, 50),
]:
    truth = [5_000 + 10 * position for position in range(before + blanks + after)]
    run = range(before, before + blanks)
    stamps = [[0, 2**31] if at in run else stamp(time) for at, time in enumerate(truth)]
    report = report_of(stamps, drift_ppm)
    assert report["resets"] == report["breaks"] == report["ambiguous"] == []
    assert [entry["position"] for entry in report["unplaced"]] == list(run)
    for entry in report["timeline"][1:]:
        assert entry["status"] == "solved", entry
        assert program.keeps_its_time(entry, truth[entry["position"]]), entry

# With a wrong rate no two frames agree, and comparing them all would take an hour.
stamps = [[10 * position, 10 * position * 32] for position in range(1, 200_000)]
assert len(report_of(stamps, 0)["unplaced"]) == len(stamps)
