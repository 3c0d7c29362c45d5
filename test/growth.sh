#!/bin/bash
# A write shouldn't cost much more in a large table than in a small one. So one long run of the
# built program, $PROGRAM, is compared with 16 short ones that have as many writes between them.
set -eu

# Prints the milliseconds of processor time that this many runs take, each with these options.
cost() {
  local runs=$1 TIMEFORMAT=%3U
  shift
  { time for seed in $(seq "$runs"); do
    "$PROGRAM" --quiet --owners 1 --keys 4294967295 --seed "$seed" "$@" > out 2>&1 || exit
  done; } 2> seconds
  tr -cd 0-9 < seconds
}

# With its deeper levels, the long run costs 2 or 3 times as much. Work that grows with the square
# of the writes would make that up to 16 times.
check() {
  short=$(cost 16 --ticks 10000 "$@")
  long=$(cost 1 --ticks 160000 "$@")
  echo "$*: $((10#$short)) ms for the short runs, $((10#$long)) ms for the long one"
  test $((10#$long)) -le $((6 * 10#$short))
}

check --snapshots 2
check --snapshots 10 --deletes 0
check --snapshots 0 --deletes 60
check --helpers 20 --stalls 60
