#!/bin/sh
# Tests the output and exit codes of the built program, $PROGRAM. It runs in an empty folder.
set -eu

# Runs a command, saves what it prints in the files out and err, and checks its exit code.
expect_exit() {
  expected_code=$1
  shift
  code=0
  "$@" > out 2> err || code=$?
  if [ "$code" != "$expected_code" ]; then
    echo "$*: expected exit code $expected_code, but got $code: $(cat err)"
    exit 1
  fi
}

expect_text() {
  grep -qF -- "$2" "$1" || { echo "expected '$2' in $1, but got: $(cat "$1")"; exit 1; }
}

cat > setup.json <<END
{
  "search": {"from": 0, "to": 104},
  "frame_step": {"min": 1, "max": 2},
  "counters": [
    {"name": "three", "size": 3, "rate": 1, "jitter": 0},
    {"name": "five", "size": 5, "rate": 1, "jitter": 0},
    {"name": "seven", "size": 7, "rate": 1, "jitter": 0}
  ],
  "known": [{"frame": "zero", "time": 0}]
}
END
printf 'frame,recording,position,three,five,seven\nsunzi,b,0,2,3,2\nzero,a,0,0,0,0\n' > frames.csv
expect_exit 0 "$PROGRAM" setup.json frames.csv
expect_text out '23.500000  0.500000  sunzi'

expect_exit 2 "$PROGRAM" setup.json missing
expect_text err 'no such file or folder'

expect_exit 0 "$PROGRAM" --help
expect_text out usage
