#!/bin/sh
# Owners with the same workload should fare alike in the built program, $PROGRAM.
set -eu

run() { "$PROGRAM" -q --owners 8 --ticks 20000 "$@"; }

# Averaged over seeds 1 to 20, each owner's mean wait has to be within a fifth of everyone's.
check() {
  for seed in $(seq 20); do run --seed "$seed" "$@"; done > out
  awk '$1 == "owner" { wait[$2] += $4 / 20; mean += $4 / 160 }
    END {
      for (owner = 1; owner <= 8; owner++) {
        print "owner " owner " waited " wait[owner] " ticks"
        if (wait[owner] <= 0.8 * mean || wait[owner] >= 1.2 * mean) unfair = 1
      }
      exit unfair
    }' out
}

check --delay 1
check

run --delay 1 > out
diff "$(dirname "$0")/golden/eight_owners.txt" out
