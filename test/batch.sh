#!/bin/sh
# Has one station upload 40,000 scenes at once, and read 4,000 back. That takes a few seconds, but
# minutes if the time grows with the square of the batch.
set -eu

{
  seq -f 'upload scene%.0f 1 troll size=9' 40000
  echo 'wait 7'
  seq -f 'read scene%.0f' 4000
} > script
timeout 60 "$PROGRAM" run script > out || { echo "the batch failed, or took over 60 s"; exit 1; }
test "$(grep -c '6 of 6 acknowledged' out)" = 40000
test "$(grep -c 'exactly as uploaded' out)" = 4000
