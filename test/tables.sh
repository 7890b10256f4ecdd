#!/bin/sh
# Runs large and badly damaged tables through the built program. Most of them have far too many
# arrangements to list.
set -eu

# Prints a line so many times.
repeat() { awk -v line="$1" -v n="$2" 'BEGIN { while (n-- > 0) print line }'; }

# Checks the table on standard input, and then the exit code and the tally.
expect_tally() {
  code=0
  timeout 20 "$PROGRAM" check > out || code=$?
  [ "$code $(tail -n 1 out)" = "$1 $2" ] || { echo "expected $1 $2, but got $code $(tail -n 1 out)"; exit 1; }
}

expect_lines() {
  [ "$(grep -c "$2" out)" = "$1" ] || { echo "expected $1 of '$2', but got $(grep -c "$2" out)"; exit 1; }
}

# The usual 23 rows of the table of 7,12, with about half of their places lost.
printf '%s\n' 'table of ?,?' 'x ? = 7,?' 'x 2 = ?,?' 'x ? = ?,36' 'x 4 = ?,48' 'x ? = 36' \
  'x ? = 43,?' 'x 7 = ?,?' 'x ? = 57,36' 'x 9 = ?,?,48' 'x ? = 1,?' 'x 11 = ?,19,?' \
  'x ? = 1,?,24' 'x 13 = ?,?,?' 'x ? = 1,40,?' 'x 15 = ?,48' 'x ? = ?,55,?' 'x 17 = 2,?,?' \
  'x ? = 2,?,36' 'x 19 = ?,?,48' 'x ? = 2,?' 'x 30 = ?,36' 'x ? = 4,?' 'x 50 = ?' |
  expect_tally 0 '23 rows: 0 right, 23 restored, 0 wrong'
expect_lines 1 '^  head number'
expect_lines 1 '^  head number \[7,12\]$'

# Half of these rows are wholly lost. With the head number lost too, each has ten million fillings.
awk 'BEGIN {
  print "table of ?,?"
  for (n = 9; n <= 20; n++) {
    if (n > 9) print "x ?,? = ?,?,?,?"
    printf "x %d = %d,%d,%d\n", n, 433 * n / 3600, 433 * n / 60 % 60, 433 * n % 60
  }
}' | expect_tally 0 '23 rows: 12 right, 11 restored, 0 wrong'
expect_lines 1 '^  head number \[7,13\]$'

# Nearly every head number ties here, so each has to be tried in full.
{ echo 'table of ?,?'; repeat 'x ? = ?,?,?' 23; } | expect_tally 0 '23 rows: 0 right, 23 restored, 0 wrong'
expect_lines 1 "isn't settled"

# Each row has sixty restorations, but only sixty rows can be taken.
{ echo 'table of 7'; repeat 'x 1,?,1 = ?,?,7' 1000; } |
  expect_tally 1 '1,000 rows: 0 right, 1,000 restored, 0 wrong; 1,000 out of order'
expect_lines 60000 '\['

# Here twenty rows share each sixty, so every row has 19 ruled out.
{ echo 'table of 7'; for n in $(seq 50); do repeat "x 1,$n,?,1 = ?,?,?,7" 20; done; } |
  expect_tally 0 '1,000 rows: 0 right, 1,000 restored, 0 wrong'
expect_lines 41000 '\['
expect_lines 1000 '^  60 restorations in all$'

awk 'BEGIN {
  print "table of 1"
  for (n = 3600; n < 103600; n++) {
    number = sprintf("%d,%d,%d", n / 3600, n / 60 % 60, n % 60)
    print "x " number " = " number
  }
}' | expect_tally 0 '100,000 rows: 100,000 right, 0 restored, 0 wrong'
