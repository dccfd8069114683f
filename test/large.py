#!/usr/bin/env python3
# Plays back a month with exact rates, which has resets, lost frames and recordings that end in a
# blank stamp.
import program
from month import RECORDINGS, Month, has_positions

month, lost, cut_short = Month(), 0, []
for recording, position in month.places():
    if position % 100 == 50:
        lost += has_positions(recording)
        continue

    if recording % 20 == 7 and position == 200:
        month.reset(recording, position)

    month.record(recording, position)
    if recording % 10 == 3 and position == 499:
        cut_short.append(f"{recording}-500")
        month.rows.append([cut_short[-1], recording, 500, 0, 0, 0])

# One known frame for about every three resets.
report = month.play_back(known=[f"{recording}-0" for recording in range(0, RECORDINGS, 60)])
assert [(entry["frame"], entry["concern"]) for entry in report["unplaced"]] == [
    (frame, "stray_or_reset") for frame in sorted(cut_short)
]
assert len(report["missing"]) == lost
assert len(report["gaps"]) == RECORDINGS * 5 + RECORDINGS - 1

text = program.text_report()
timeline = text.split("\n\n")[1].splitlines()[2:]
assert [line.split()[2] for line in timeline] == [entry["frame"] for entry in report["timeline"]]

# The same month as if several stations had heard parts of it.
copies = month.rng.choices(month.rows, k=len(month.rows))
month.write_shuffled(month.rows + copies)
skipped = f"Skipped {len(copies):,} repeated rows."
assert program.text_report() == text.replace("Times are", f"{skipped} Times are", 1)
