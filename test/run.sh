#!/bin/sh
# Tries the built program, $PROGRAM, in an empty folder.
set -eu

"$PROGRAM" > first
"$PROGRAM" > second
cmp first second
grep -q 'installed merge' first

"$PROGRAM" --help | grep -q usage

code=0
"$PROGRAM" --owners 0 2> err || code=$?
test "$code" = 2
grep -q -- --owners err

code=0
"$PROGRAM" --quiet >&- 2> err || code=$?
test "$code" = 101
