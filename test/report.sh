#!/bin/sh
# Guards the largest report: its rows have to be right, and come in time. It covers 100,000 scenes
# just after a home fails, while the nodes still think that it has them all. That takes under half a
# minute, but five if the time grows with the square of the scenes. growth.sh tries other faults.
set -eu

{
  echo 'crash 7'
  seq -f 'upload scene%.0f 1 kiruna size=9' 100000
  printf 'wait 100\ncrash 0\n'
} > script
timeout 120 "$PROGRAM" --quiet run script > out || { echo "it failed, or took over 120 s"; exit 1; }
test "$(grep -c 'readable  5 of 6     1 fragment or 1 node  x#####' out)" = 100000
