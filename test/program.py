# Runs the built program, $PROGRAM, for the scripts beside this file.
import json
import os
import resource
import subprocess
from decimal import Decimal


# Every script's frames are 9 to 11 seconds apart. `known` gives some frames' seconds, by their ids.
def write_setup(search, counters, known, **other_fields):
    with open("setup.json", "w") as file:
        json.dump({
            "search": {"from": search[0], "to": search[1]},
            "frame_step": {"min": 9, "max": 11},
            **other_fields,
            "counters": counters,
            "known": [{"frame": frame, "time": time} for frame, time in known.items()],
        }, file)


# Each row is an id, a recording, a position and a reading for each counter.
def write_frames(counters, rows):
    header = ["frame", "recording", "position", *(counter["name"] for counter in counters)]
    with open("frames.csv", "w") as file:
        file.writelines(",".join(map(str, row)) + "\n" for row in [header, *rows])


def text_report(*options):
    command = [os.environ["PROGRAM"], *options, "setup.json", "frames.csv"]
    return subprocess.run(command, stdout=subprocess.PIPE, check=True, text=True, timeout=60).stdout


# Returns the report with its times exact, and the seconds of processor time that it took.
def json_report():
    before = resource.getrusage(resource.RUSAGE_CHILDREN).ru_utime
    output = text_report("--json")
    seconds = resource.getrusage(resource.RUSAGE_CHILDREN).ru_utime - before
    return json.loads(output, parse_float=Decimal), seconds


def keeps_its_time(entry, seconds):
    [window] = entry["times"]
    is_trusted = entry["status"] in ("known", "solved")
    return is_trusted and window["earliest"] <= seconds <= window["latest"]
