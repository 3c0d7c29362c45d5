#!/bin/sh
# Without --backup, the built program, $PROGRAM, gives just the runs that it gave before there were
# backups or --pause, whether or not that's given as 8. The checksums are of that program's output.
set -eu

check() {
  expected=$1
  shift
  for pause in '' --pause=8; do
    "$PROGRAM" --verbose $pause "$@" > out
    test "$(cksum < out)" = "$expected" || { echo "this run has changed: $pause $*"; exit 1; }
  done
}

check '163453297 26301' --seed 1
check '1531175591 40095' --helpers 0 --writes 8
check '4076886534 44597' --helpers 1 --writes 8 --crashes 50
check '4249024700 667215' --ticks 20000 --helpers 32 --stalls 40
check '2824366824 172372' --owners 5 --helpers 8 --stalls 60 --loss 20 --repeats 50 --delay 30
check '3415617953 33401' --keys 1 --writes 8 --helpers 12 --stalls 100
