#!/bin/sh
# Tests the output and exit codes of the built program, $PROGRAM. It runs in an empty folder.
set -eu

# A book made without a seed names its seed, and that seed makes the same book again.
"$PROGRAM" > first
seed=$(sed -n 's/^ *Bathroom no\. //p' first)
"$PROGRAM" --seed "$seed" --out again
cmp first again

"$PROGRAM" --seed 18446744073709551615 > last
grep -q 'The Tenth Year' last

code=0
"$PROGRAM" --seed 1 --out missing/annals.txt 2> err || code=$?
test "$code" = 1
grep -q 'no such file or folder' err
