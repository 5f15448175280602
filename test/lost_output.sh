#!/bin/sh
# Runs the built program, $PROGRAM, where its answer can't be written.
set -eu

same() {
  [ "$2" = "$3" ] || { echo "$1: expected '$3', but got '$2'" >&2; exit 1; }
}

# Runs a command on the caller's standard output, and saves its exit code and message.
run() {
  code=0
  "$PROGRAM" "$@" 2> errors || code=$?
  echo "$code: $(cat errors)" > outcome
}

expect_lost() {
  run "$@"
  same "$*" "$(cat outcome)" "101: The program couldn't write its standard output."
}

printf 'grave,styles\nA,a,b\nB,b,c\nC,a,c,d\n' > conflict.csv
expect_lost --help > /dev/full
for command in "tree conflict.csv" "count conflict.csv" "order conflict.csv 1" \
  "positions conflict.csv" "why conflict.csv a"
do
  for options in "" "--without d" "--without a" "--fit"; do
    expect_lost $command $options > /dev/full
    expect_lost $command $options >&-
  done
done

# A refusal has no answer to lose.
run why conflict.csv e >&-
same "refusal" "$(cat outcome)" '2: graves: the table has no style "e"'

# The file fills up at each byte of a conflict, and of the list of what was set aside below it.
run count conflict.csv --without d > whole
size=$(wc -c < whole)
for room in $(seq 0 "$size"); do
  head -c $((1024 - room)) /dev/zero > out
  (
    ulimit -f 2  # These are blocks of 512 bytes.
    if [ "$room" -lt "$size" ]; then
      expect_lost count conflict.csv --without d >> out
    else
      run count conflict.csv --without d >> out
      same "just enough room" "$(cat outcome)$(tail -c "$size" out)" "1: $(cat whole)"
    fi
  )
done

# This conflict is more than a pipe or a buffer holds.
awk 'BEGIN {
  print "grave,styles"
  for (g = 0; g < 500; g++) printf "G%0200d,s%d,s%d\n", g, g, (g + 1) % 500
}' > ring.csv
(ulimit -f 16; expect_lost count ring.csv > out)

# A reader that stops early ends the program quietly, and a slow one gets all of the conflict.
run count ring.csv | head -n 1 > out
same "early reader" "$(cat outcome)" "141: "
run count ring.csv | { sleep 3; grep -c '^s[0-9]' > out; }
same "slow reader" "$(cat outcome)$(cat out)" "1: 500"
