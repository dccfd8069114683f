# Simulates a month of recordings, and checks the built program's report against what really
# happened. A script's argument sets the number of recordings, each of which has 500 positions.
import random
import sys
from decimal import Decimal

import program

SECOND = 1_000_000
RECORDINGS = int(sys.argv[1]) if len(sys.argv) > 1 else 400
SLOT = 6500 * SECOND  # Each recording starts this long after the one before.
COUNTERS = [
    {"name": "a", "size": 65521, "rate": 1, "jitter": 1},
    {"name": "b", "size": 65519, "rate": 2, "jitter": 1},
    {"name": "c", "size": 65536, "rate": 64, "jitter": 2},
]


def has_positions(recording):
    return recording % 10 != 5


class Month:
    def __init__(self, drift_ppm=0):
        self.drift_ppm = drift_ppm
        self.rng = random.Random(1)
        self.phases = [self.rng.randrange(counter["size"]) for counter in COUNTERS]
        self.offsets = [self.rng.randrange(SECOND) if drift_ppm else 0 for _ in COUNTERS]
        self.now = 0
        self.gained = 0  # by the clock, in millionths of a microsecond
        self.truth, self.gains = {}, {}  # each frame's time, and what the clock had gained by then
        self.rows, self.resets = [], []

    # Moves time on to each position of each recording. The clock's rate changes twice in each.
    def places(self):
        drift, error_ppm = self.drift_ppm, 0
        for recording in range(RECORDINGS):
            for position in range(500):
                if drift and position % 250 == 0:
                    error_ppm = self.rng.choice([-drift, drift, self.rng.randint(-drift, drift)])

                start = self.now if position > 0 else recording * SLOT
                end = start + self.rng.randint(9 * SECOND, 11 * SECOND)
                self.gained += (end - self.now) * error_ppm
                self.now = end
                yield recording, position

    # Returns what the counter at `index` would read now, with no jitter.
    def count(self, index):
        counter = COUNTERS[index]
        clock = self.now + self.gained // SECOND + self.offsets[index]
        return (clock * counter["rate"] // SECOND - self.phases[index]) % counter["size"]

    # The counters take turns to reset.
    def next_to_reset(self):
        return len(self.resets) % len(COUNTERS)

    def reset(self, recording, position):
        index = self.next_to_reset()
        self.phases[index] += self.count(index)
        after, before = f"{recording}-{position - 1}", f"{recording}-{position}"
        self.resets.append(([[COUNTERS[index]["name"]]], after, before))

    def record(self, recording, position):
        frame = f"{recording}-{position}"
        self.truth[frame], self.gains[frame] = self.now, self.gained // SECOND
        row = [frame, recording, position if has_positions(recording) else ""]
        for index, counter in enumerate(COUNTERS):
            error = self.rng.randint(-counter["jitter"], counter["jitter"])
            row.append((self.count(index) + error) % counter["size"])

        self.rows.append(row)

    def write_shuffled(self, rows):
        self.rng.shuffle(rows)
        program.write_frames(COUNTERS, rows)

    # Returns the report, which has to have each recorded frame at its true time, and each reset.
    def play_back(self, known):
        program.write_setup(
            (0, RECORDINGS * SLOT // SECOND),
            COUNTERS,
            {frame: self.truth[frame] / SECOND for frame in known},
            longest_recording=5500,
            **({"drift_ppm": self.drift_ppm} if self.drift_ppm else {}),
        )
        self.write_shuffled(self.rows)
        report, seconds = program.json_report()
        print(f"{len(self.rows)} frames in {seconds:.1f} s")

        assert report["ambiguous"] == report["breaks"] == []
        in_order = sorted(self.truth, key=self.truth.get)
        assert [entry["frame"] for entry in report["timeline"]] == in_order
        for entry in report["timeline"]:
            true_time = Decimal(self.truth[entry["frame"]]) / SECOND
            assert program.keeps_its_time(entry, true_time), entry

        listed = [(each["counters"], each["after"], each["before"]) for each in report["resets"]]
        assert listed == self.resets
        return report
