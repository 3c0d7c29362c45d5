#!/bin/sh
# Pins whole runs of the built program, $PROGRAM, by the checksum and size of what --verbose prints.
# Each is also run with --pause=8, which is the default and so must make no difference. None has
# --backup, so no change to backups should alter any of them.
set -eu

check() {
  expected=$1
  shift
  for pause in '' --pause=8; do
    "$PROGRAM" --verbose $pause "$@" > out
    test "$(cksum < out)" = "$expected" || { echo "this run has changed: $pause $*"; exit 1; }
  done
}

# No owners compete for helpers in these, since there's one owner or there are no helpers. They pin
# the rules of owners and helpers, and no change to how owners take turns should alter them.
check '1531175591 40095' --helpers 0 --writes 8
check '3162973800 11137' --owners 1 --seed 1
check '298099574 25043' --owners 1 --helpers 1 --writes 8 --crashes 50
check '3041499434 317071' --owners 1 --ticks 20000 --helpers 32 --stalls 40
check '3263739867 49502' --owners 1 --helpers 8 --stalls 60 --loss 20 --repeats 50 --delay 30
check '1826457955 16533' --owners 1 --keys 1 --writes 8 --helpers 12 --stalls 100

# These are the last five above with several owners, who share the helpers. So they also pin the
# order in which owners take turns.
check '1913369805 26450' --seed 1
check '3502286791 42334' --helpers 1 --writes 8 --crashes 50
check '1657112915 676546' --ticks 20000 --helpers 32 --stalls 40
check '3190239106 158608' --owners 5 --helpers 8 --stalls 60 --loss 20 --repeats 50 --delay 30
check '931831293 32677' --keys 1 --writes 8 --helpers 12 --stalls 100
