#!/bin/sh
# Saves illustrated editions with the built program, $PROGRAM. It runs in an empty folder.
set -eu

# A bathroom at random gets the pictures of the book that was printed.
"$PROGRAM" --plates first > book
seed=$(sed -n 's/^ *Bathroom no\. //p' book)
"$PROGRAM" --seed "$seed" --plates again | cmp - book
"$PROGRAM" --seed "$seed" | cmp - book
diff -r first again
test "$(ls -A first | wc -l)" -eq 11

# A link is replaced, and what it led to isn't touched.
mkdir pictures
echo 'Keep this.' > pictures/mine.txt
ln -s mine.txt pictures/plate-1.svg
"$PROGRAM" --seed 18446744073709551615 --plates pictures > /dev/null
test "$(cat pictures/mine.txt)" = 'Keep this.'
test "$(ls -A pictures | wc -l)" -eq 12

# A browser shows nothing of a picture that isn't well-formed XML.
python3 -c '
import sys, xml.dom.minidom
for path in sys.argv[1:]: xml.dom.minidom.parse(path)
' first/*.svg pictures/*.svg
