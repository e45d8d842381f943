#!/bin/sh
# Has the built program, $PROGRAM, record, slice and solve evenings of the real size.
set -eu

for level in easy normal hard; do
  for number in 1 2 3; do
    timeout 20 "$PROGRAM" --watch --case $number --level $level > out
    grep -q 'The household ran [23],[0-9][0-9][0-9],[0-9][0-9][0-9] instructions' out
    grep -q 'The murderer is' out
  done
done

# A case number always gives the same case.
"$PROGRAM" --watch --case 3 --level hard | cmp - out

# The longest evening that the options allow.
timeout 120 "$PROGRAM" --watch --case 1 --instructions 49000000 > out
grep -q 'The household ran 4[89],[0-9][0-9][0-9],[0-9][0-9][0-9] instructions' out
grep -q 'The murderer is' out
