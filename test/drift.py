#!/usr/bin/env python3
# Plays back a month with a wandering clock, which has resets, and on average one known frame for
# each recording.
from decimal import Decimal

from month import RECORDINGS, SECOND, Month, has_positions

month = Month(drift_ppm=50)
for recording, position in month.places():
    # A counter that's zeroed when it reads about zero anyway passes for drift or jitter.
    is_far_from_zero = 1000 < month.count(month.next_to_reset()) < 64000
    may_reset = has_positions(recording) and position == 200 and is_far_from_zero
    if may_reset and month.rng.random() < 0.05:
        month.reset(recording, position)

    month.record(recording, position)

truth = month.truth
known = sorted(month.rng.sample(list(truth), RECORDINGS), key=truth.get)
report = month.play_back(known)
assert report["unplaced"] == []

steady = [
    (after, before) for after, before in zip(known, known[1:])
    if not any(truth[after] < truth[frame] <= truth[before] for _, _, frame in month.resets)
]
assert [(row["after"], row["before"]) for row in report["clock"]] == steady
for row in report["clock"]:
    gain = month.gains[row["before"]] - month.gains[row["after"]]
    assert row["least_gain"] * SECOND <= gain <= row["most_gain"] * SECOND, row
    assert row["most_gain"] - row["least_gain"] < Decimal(10) / 64, row
