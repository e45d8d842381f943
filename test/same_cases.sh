#!/bin/sh
# The same number, level and length always give the same case. These checksums are of what the
# program prints, so they change with its wording too.
set -eu

# Usage: watch LAST_CASE INSTRUCTIONS LEVEL...
watch() {
  last=$1 instructions=$2
  shift 2
  for level; do
    for number in $(seq "$last"); do
      "$PROGRAM" --watch --case "$number" --level "$level" --instructions "$instructions"
    done
  done
}

# Asks whatever comes to hand, which often leads into a pastime.
wander() {
  for number in $(seq "$1"); do
    printf '%s\n' a b a b a a b b a b a why a b why b a a b why a why b a b a hint notes 'code cook' \
      'accuse maid' | "$PROGRAM" --case "$number" --level hard --instructions "$2"
  done
}

expect() {
  wanted=$1
  shift
  found=$("$@" | cksum)
  [ "$found" = "$wanted" ] || { echo "$*: the checksum is $found, and not $wanted"; exit 1; }
}

expect '898666598 3892253' watch 200 2000 easy normal hard
expect '1388077688 780532' watch 40 200000 easy normal hard
expect '2753094681 1074857' wander 100 2000
expect '4220628518 662080' wander 60 200000
expect '1549767193 782471' watch 40 3000000 easy normal hard
expect '3094588290 37525' watch 4 49000000 hard
