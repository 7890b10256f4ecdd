#!/bin/sh
# Draws badly damaged rows that are plainly wrong in their last place. Undoing a slip there can
# leave a search that would take years, but each report has to arrive.
set -eu

awk '
  function below(n) { seed = seed * 16807 % 2147483647; return seed % n }

  # Each place but the last is lost with a chance of `lost` in ten.
  function entry(size, lost, last,   text) {
    while (--size > 0) text = text (below(10) < lost ? "?" : 1 + below(59)) ","
    return text last
  }

  BEGIN {
    seed = 60
    for (i = 0; i < 24; i++) {
      do { a = 1 + below(59); b = i % 3 == 0 ? a : 1 + below(59); c = 1 + below(59) }
      while (a * b % 60 == 0 || a * b % 60 == c)
      size = 6 + below(3)
      other = i % 3 == 1 ? 1 + below(2) : size
      answer = entry(size + other - below(2), 3 * below(3), c)
      if (i % 3 == 0) print "square " entry(size, 10, a) " = " answer
      else print entry(size, 10, a) " x " entry(other, 9, b) " = " answer
    }
  }' > rows

# Each takes a few seconds at most, and the rest of the time limit is for a slow or busy machine.
while read -r row; do
  code=0
  echo "$row" | timeout 20 "$PROGRAM" check > out || code=$?
  [ "$code" = 1 ] || { echo "$row: expected exit code 1, but got $code"; exit 1; }
done < rows
