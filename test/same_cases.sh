#!/bin/sh
# The same number, level and length always give the same case. These checksums are of what the
# program prints, so they change with its wording too.
set -eu

# Usage: watch LAST_CASE INSTRUCTIONS LEVEL...
watch() {
  last=$1 instructions=$2
  shift 2
  for level; do
    for number in $(seq "$last"); do
      "$PROGRAM" --watch --case "$number" --level "$level" --instructions "$instructions"
    done
  done
}

# Asks whatever comes to hand, which often leads into a pastime.
wander() {
  for number in $(seq "$1"); do
    printf '%s\n' a b a b a a b b a b a why a b why b a a b why a why b a b a hint notes 'code cook' \
      'accuse maid' | "$PROGRAM" --case "$number" --level hard --instructions "$2"
  done
}

expect() {
  wanted=$1
  shift
  found=$("$@" | cksum)
  [ "$found" = "$wanted" ] || { echo "$*: the checksum is $found, and not $wanted"; exit 1; }
}

expect '2439717716 3877253' watch 200 2000 easy normal hard
expect '2146802804 777532' watch 40 200000 easy normal hard
expect '2340023518 1072357' wander 100 2000
expect '278382329 660580' wander 60 200000
expect '614687511 779471' watch 40 3000000 easy normal hard
expect '569107832 37425' watch 4 49000000 hard
