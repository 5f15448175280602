#!/bin/sh
# Runs the built program, $PROGRAM, where its answer can't be written.
set -eu

same() {
  [ "$2" = "$3" ] || { echo "$1: expected '$3', but got '$2'" >&2; exit 1; }
}

# Runs a command on the caller's standard output, and expects it to say that the answer was lost.
expect_lost() {
  code=0
  "$PROGRAM" "$@" 2> errors || code=$?
  same "$*" "$code $(cat errors)" "101 The program couldn't write its standard output."
}

printf 'grave,styles\nA,a,b\nB,b,c\nC,a,c\n' > conflict.csv
expect_lost count conflict.csv > /dev/full
expect_lost why conflict.csv a > /dev/full
expect_lost count conflict.csv >&-
