#!/bin/sh
# Runs long, wide and overloaded scenarios through the built program, $PROGRAM.
set -eu

# Expects this many writes to be taken, with no wrong answer and no backlog at the end.
check() {
  writes=$1
  shift
  "$PROGRAM" --quiet "$@" > out
  grep -q 'Wrong answers: 0\.$' out
  test "$(awk '$1 == "owner" { total += $3 } END { print total }' out)" = "$writes"
  test "$(awk 'NF == 0 { print backlog; exit } { backlog = $7 }' out)" = 0
}

check 800000 --ticks 100000 --keys 1000000 --helpers 12
check 400000 --owners 50 --helpers 100
check 655350 --owners 1 --writes 65535 --ticks 10
check 160000 --ticks 20000 --keys 4294967295 --stalls 100 --loss 30 --repeats 50 --delay 25
check 16000 --keys 1 --snapshots 1000
check 400000 --ticks 50000 --helpers 32 --stalls 40 --backup 0 --costs
check 400000 --owners 50 --helpers 300 --stalls 100 --repeats 50 --delay 25 --backup 0 --costs
check 400000 --ticks 50000 --keys 1000000 --helpers 12 --pause 1
check 800000 --owners 1 --writes 8 --ticks 100000 --keys 4294967295 --deletes 0 --helpers 2 \
  --stalls 30 --pause 100
# It's hard to reach the highest limit, so make sure that this run did.
test "$(awk '$1 == "owner" { print $5 }' out)" -gt 0
