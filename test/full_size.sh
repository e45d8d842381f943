#!/bin/sh
# Has the built program, $PROGRAM, record, slice and solve evenings of the real size.
set -eu

for level in easy normal hard; do
  for number in 1 2 3; do
    timeout 20 "$PROGRAM" --watch --case $number --level $level > out
    grep -q 'The household ran [23],[0-9][0-9][0-9],[0-9][0-9][0-9] instructions' out
    grep -q 'The murderer is' out
  done
done

# A case number always gives the same case.
"$PROGRAM" --watch --case 3 --level hard | cmp - out

# The longest evening that the options allow.
timeout 120 "$PROGRAM" --watch --case 1 --instructions 49000000 > out
grep -q 'The household ran 4[89],[0-9][0-9][0-9],[0-9][0-9][0-9] instructions' out
grep -q 'The murderer is' out

# Putting its clock back nearly doubles it, and that's still acted out within a second.
printf '%s\n' a why why a 'suppose left 0000 0000' |
  timeout 1 "$PROGRAM" --case 2 --level easy --instructions 49000000 > out
sed -n '/^Suppose/,/^Reconstructions/p' out > reply
cmp reply - <<END
Suppose that testimony 5 had left 0000 0000.
The household acts it out, in 94,078,589 instructions.

    Lord Octet          0110 1110   dead
    Lady Nibble         1110 1010   alive
    Sir Little Endian   0011 0100   alive
    Great-Aunt Ascii    1000 1011   alive

Reconstructions left: 2
END

# The most questions, all spent on the longest evening. The first testimony is free.
{ for number in $(seq 100); do printf '%s\n' ${number}a ${number}b ${number}why; done; echo notes; } |
  timeout 20 "$PROGRAM" --case 50 --level hard --instructions 49000000 --questions 99 > out
grep -q 'You have 99 questions\.' out
grep -q '^\[100\] ' out
grep -q '^You have no questions left\.' out
[ "$(grep -c '^\[101\] ' out)" = 0 ]
[ "$(grep -c '^\[.....[ 1][0-9]:[0-9][0-9] pm  ' out)" = 100 ]
