#!/bin/sh
# Guards the shape of the cost, on any machine: twice the scenes or reads should take about twice as
# long. It tries many kinds of script, but looks at no output and sets no limit in seconds, which
# read-back.sh and report.sh do for a few.
#
# For each kind, this compares the time for each scene or read in a large run with that in runs of a
# 32nd of its size. The large one doesn't fit in the processor's caches, so it may be 2 or 3 times
# slower for each. But any work that grows with the square is 32 times slower.
set -eu

# The small cluster keeps the rest of the work cheap. Node 3 is down, so that surveys are slow, and
# the nodes have answers in hand when a fault comes.
opening() { printf 'cluster data=2 parity=1 substitutes=1\ncrash 3\n'; }
uploads() { seq -f "upload scene%.0f $1 kiruna size=9" "$2"; }

# The processor time of some runs of the script, which other work on the machine hardly changes.
milliseconds() {
  (
    for _ in $(seq "$1"); do "$PROGRAM" --quiet run script > /dev/null; done
    times > spent
  )
  tail -n 1 spent | awk -F '[ms ]+' '{ printf "%d", 1000 * (60 * ($1 + $3) + $2 + $4) }'
}

status=0

# Takes a size, and a function that prints a script of any size, with its other arguments.
check() {
  size=$1
  shift
  { opening; "$@" $((size / 32)); } | tr ';' '\n' > script
  small=$(set -e; milliseconds 8)
  { opening; "$@" "$size"; } | tr ';' '\n' > script
  large=$(set -e; milliseconds 1)
  echo "$*: $((4 * small)) ms in 32 parts, and $large ms in one"
  test "$large" -le $((5 * 4 * small)) || { echo '  That grows too fast.'; status=1; }
}

reads_of_every_scene() {
  uploads 1 "$2"
  echo "wait 10; $1"
  seq -f 'read scene%.0f' "$2"
}

for fault in '' 'wipe 0 1' 'crash 0' 'network loss=20 duplicates=20'; do
  check 32000 reads_of_every_scene "$fault"
done

# Revision 1 is backed up, and the nodes are about to discard it for revision 2.
report_just_after() {
  uploads 1 "$2"
  echo 'wait 10; backup 0 1 2'
  uploads 2 "$2"
  echo "wait 80; $1"
}

for fault in 'crash 0' 'partition 0' 'wipe 0' 'wipe 0 1; restore 0 1 2'; do
  check 16000 report_just_after "$fault"
done

# One station has all the jobs, and starts them in this many ticks.
jobs_on_one_scene() {
  echo "upload alps 1 kiruna size=9; wait 10; $3"
  for _ in $(seq "$2"); do
    yes "$1" | head -n $(($4 / $2))
    echo 'wait 1'
  done
}

check 16000 jobs_on_one_scene 'read alps' 1 ''
check 16000 jobs_on_one_scene 'read alps' 1 'wipe 0 1'
check 16000 jobs_on_one_scene 'read alps' 50 'network duplicates=20 late=20'
check 16000 jobs_on_one_scene 'read alps kiruna; upload alps 2 kiruna size=9' 1 ''

exit $status
