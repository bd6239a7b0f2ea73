#!/bin/sh
# Reads back every scene of a large batch, as a user does to learn what a loss has cost, and then one
# scene many times. Each run takes seconds, but minutes if the time grows with the square of the
# reads.
set -eu

read_back() {
  {
    seq -f 'upload scene%.0f 1 kiruna size=9' "$1"
    printf 'settle\n%s\n' "$2"
    seq -f 'read scene%.0f' "$1"
  } > script
  timeout 90 "$PROGRAM" run script > out || { echo "$1 reads failed, or took over 90 s"; exit 1; }
  test "$(grep -c "$3" out)" = "$1"
}

read_back 16000 'wipe 0 1 2' "couldn't read any version"
read_back 40000 '' 'exactly as uploaded'

{
  printf 'upload alps 1 kiruna\nsettle\n'
  yes 'read alps' | head -n 50000
} > script
timeout 30 "$PROGRAM" run script > out || { echo "the rereads failed, or took over 30 s"; exit 1; }
test "$(grep -c 'exactly as uploaded' out)" = 50000
