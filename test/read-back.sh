#!/bin/sh
# Guards the largest batches of uploads and reads: their output has to be right, and come in time.
# Each run takes seconds, but minutes if the time grows with the square of the batch. report.sh does
# the same for a report, and growth.sh finds such growth sooner, but looks at no output.
set -eu

uploads() { seq -f 'upload scene%.0f 1 kiruna size=9' "$1"; }
reads() { seq -f 'read scene%.0f' "$1"; }

# Takes a name for the script, and the seconds that it may take.
run() { timeout "$2" "$PROGRAM" run script > out || { echo "$1 failed, or took over $2 s"; exit 1; }; }

expect_lines() {
  test "$(grep -c "$2" out)" = "$1" || { echo "expected $1 lines with '$2'"; exit 1; }
}

# Some scenes are read as soon as they're stored, and then all of them once the nodes have settled.
{ uploads 40000; echo 'wait 7'; reads 4000; echo settle; reads 40000; } > script
run 'reading back a batch' 60
expect_lines 40000 '6 of 6 acknowledged'
expect_lines 44000 'exactly as uploaded'

# This is how a user learns what a loss has cost.
{ uploads 16000; echo settle; echo 'wipe 0 1 2'; reads 16000; } > script
run 'reading lost scenes' 90
expect_lines 16000 "couldn't read any version"

{ echo 'upload alps 1 kiruna'; echo settle; yes 'read alps' | head -n 50000; } > script
run 'rereading one scene' 30
expect_lines 50000 'exactly as uploaded'
