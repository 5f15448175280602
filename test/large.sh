#!/bin/sh
# Runs the built program, $PROGRAM, on tables far larger than a real cemetery's.
set -eu

same() {
  [ "$2" = "$3" ] || { echo "$1: expected '$3', but got '$2'"; exit 1; }
}

# Each style is shared by two neighbors, so the order is fixed. The rows are scrambled.
awk 'BEGIN {
  print "grave,styles"
  for (row = 0; row < 5000; row++) { g = row * 7 % 5000; print "G" g ",s" g ",s" g + 1 }
}' > line.csv
same "line count" "$("$PROGRAM" count line.csv)" 1
same "line tree" "$("$PROGRAM" tree line.csv | tail -n 1)" "└── G4999"
same "line order" "$("$PROGRAM" order line.csv 1 | awk '$2 == "G" ($1 - 1)' | grep -c .)" 5000
same "line positions" "$("$PROGRAM" positions line.csv | grep '^G10 ')" "G10    11, 4990"
same "line order from" "$("$PROGRAM" order line.csv 1 --from G2500 | awk '$2 == "G" (5000 - $1)' | grep -c .)" 5000
same "line positions from" "$("$PROGRAM" positions line.csv --from G2500 | grep '^G10 ')" "G10    4990"

# One stray find joins the ends of that line into a ring, all of which is needed for the conflict.
code=0
{ cat line.csv; echo "G4999,s0"; } | "$PROGRAM" count - > out || code=$?
same "ring exit code" "$code" 1
same "ring styles" "$(grep -c '^s[0-9]' out)" 5000

# With nothing to go on, the count is half of 10,000!, which has 35,660 digits.
awk 'BEGIN { print "grave,bead"; for (g = 0; g < 10000; g++) print "G" g "," }' > free.csv
count=$("$PROGRAM" count free.csv)
same "free count's length" "${#count}" 35660
same "free count's start" "$(echo "$count" | cut -c 1-10)" 1423129840
same "last ordering" "$("$PROGRAM" order free.csv "$count" | awk '$1 == 1 { print $2 }')" G9999
same "free positions" "$("$PROGRAM" positions free.csv | grep -c ' 1-10000$')" 10000
"$PROGRAM" positions free.csv --from G9999 > out
same "free positions from" "$(sed -n 4p out), $(grep -c ' 1-10000$' out)" "G9999  1-5000, 9999"

# Each style takes in one more grave, which makes a tree that's 1,999 groups deep.
awk 'BEGIN {
  for (s = 1; s < 2000; s++) printf ",s%d", s
  for (g = 0; g < 2000; g++) {
    printf "\nG%d", g
    for (s = 1; s < 2000; s++) printf (g <= s ? ",x" : ",")
  }
}' > nested.csv
same "nested tree" "$("$PROGRAM" tree nested.csv | grep -c 'may be shuffled')" 1999
same "nested order" "$("$PROGRAM" order nested.csv 1 | awk '$2 == "G" ($1 - 1)' | grep -c .)" 2000
same "nested positions" "$("$PROGRAM" positions nested.csv | tail -n 1)" "G1999  1, 2000"
same "nested positions from" "$("$PROGRAM" positions nested.csv --from G0 | sed -n 4p)" "G0     1-1000"

# 5,000 styles each last for up to 40 of 10,000 graves, and a tenth of their finds are missing.
awk 'function draw(n) { seed = seed * 16807 % 2147483647; return seed % n }
BEGIN {
  seed = 1
  print "grave,styles"
  for (row = 0; row < 10000; row++) print "G" row * 7 % 10000 ","
  for (s = 0; s < 5000; s++) {
    span = 10 + draw(31)
    start = draw(10001 - span)
    for (g = start; g < start + span; g++) if (draw(10) > 0) print "G" g ",s" s
  }
}' > gappy.csv
timeout 60 "$PROGRAM" order gappy.csv 1 --fit > out
awk '$2 == "conflict" { print $1 }' out > aside
same "gappy summary" "$(grep '^Set aside' out | tr -d ,)" "Set aside $(grep -c . aside) of 5000 styles."

# The answer is that for a table without those styles, and one of them can't be put back.
awk -F, 'NR == FNR { aside[$1]; next } !($2 in aside)' aside gappy.csv > kept.csv
same "gappy order" "$(head -n 10003 out)" "$("$PROGRAM" order kept.csv 1)"
style=$(tail -n 1 aside)
code=0
timeout 60 "$PROGRAM" why gappy.csv "$style" --fit > out || code=$?
same "gappy why's exit code" "$code" 1
same "gappy why's rows for the style" "$(grep -c "^$style " out)" 2
