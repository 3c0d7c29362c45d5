#!/bin/sh
# Runs the built program, $PROGRAM, with as many owners times helpers as it allows.
set -eu

"$PROGRAM" -q --owners 16 --helpers 62500 --ticks 1 > out
diff "$(dirname "$0")/golden/widest.txt" out

for size in '--owners 1000 --helpers 1000' '--owners 65535 --helpers 15'; do
  "$PROGRAM" -q $size --ticks 10 > out
  grep -q 'Wrong answers: 0\.$' out
done
