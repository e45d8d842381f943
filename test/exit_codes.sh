#!/bin/sh
# Whatever the built program was asked to print, it exits with 1 if that can't be written.
set -u

for options in '--case 1' '--case 1 --watch' --help -h; do
  "$PROGRAM" $options < /dev/null >&- 2> errors
  code=$?
  [ $code = 1 ] || { echo "$options: the exit code is $code, and not 1"; cat errors; exit 1; }
done
