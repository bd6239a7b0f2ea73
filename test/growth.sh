#!/bin/sh
# Twice the scenes or reads should take about twice as long. For each kind of script, this compares
# one large run with eight that are an eighth of its size. They take about the same time, unless some
# of the work grows with the square, which then takes eight times as long in the large one.
set -eu

# The small cluster keeps the rest of the work cheap. Node 3 is down, so that surveys are slow, and
# the nodes have answers in hand when a fault comes.
opening() { printf 'cluster data=2 parity=0 substitutes=2\ncrash 3\n'; }
uploads() { seq -f "upload scene%.0f $1 kiruna size=9" "$2"; }

# The processor time of some runs of the script, which other work on the machine hardly changes.
milliseconds() {
  (
    for _ in $(seq "$1"); do "$PROGRAM" --quiet run script > /dev/null; done
    times > spent
  )
  tail -n 1 spent | awk -F '[ms ]+' '{ printf "%d", 1000 * (60 * ($1 + $3) + $2 + $4) }'
}

status=0

# Takes a size, and a function that prints a script of any size, with its other arguments.
check() {
  size=$1
  shift
  { opening; "$@" $((size / 8)); } | tr ';' '\n' > script
  small=$(set -e; milliseconds 8)
  { opening; "$@" "$size"; } | tr ';' '\n' > script
  large=$(set -e; milliseconds 1)
  echo "$*: $small ms in eight parts, and $large ms in one"
  test "$large" -le $((3 * small)) || { echo '  That grows too fast.'; status=1; }
}

reads_of_every_scene() {
  uploads 1 "$2"
  echo "wait 10; $1"
  seq -f 'read scene%.0f' "$2"
}

for fault in '' 'wipe 0' 'crash 0' 'network loss=20 duplicates=20'; do
  check 16000 reads_of_every_scene "$fault"
done

exit $status
