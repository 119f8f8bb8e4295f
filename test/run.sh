#!/bin/sh
# Tests the output and exit codes of the built program, $PROGRAM. It runs in an empty folder.
set -eu

# A book made without a seed names its seed, and that seed makes the same book again.
"$PROGRAM" > first
seed=$(sed -n 's/^ *Bathroom no\. //p' first)
"$PROGRAM" --seed "$seed" --out again
cmp first again

"$PROGRAM" --seed 18446744073709551615 > last
grep -q 'The Tenth Year' last

# The last year by itself ends with the same reckoning, and not with the conclusion.
"$PROGRAM" --seed 18446744073709551615 --year 10 > year
test "$(grep '^In that year there were' last | tail -n 1)" = "$(grep '^In that year there were' year)"
test "$(grep -c 'Historian' year)" = 0

# A year can't be illustrated, and the folder isn't made.
code=0
"$PROGRAM" --year 2 --plates pictures 2> err || code=$?
test "$code" = 2
grep -q -e '--year' err
test ! -e pictures

code=0
"$PROGRAM" --seed 1 --out missing/annals.txt 2> err || code=$?
test "$code" = 1
grep -q 'no such file or folder' err
