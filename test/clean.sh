#!/bin/sh
# Makes clean copies of large tablets with the built program, and of one that isn't UTF-8.
set -eu

same() { [ "$2" = "$3" ] || { echo "$1: expected $3, but got $2"; exit 1; }; }

# Prints a table of 100,000 rows, with this for the last place of each answer.
long_table() {
  awk -v last="$1" 'BEGIN {
    print "table of 1"
    for (n = 3600; n < 103600; n++) {
      number = sprintf("%d,%d,%d", n / 3600, n / 60 % 60, n % 60)
      print "x " number ",7 = " number "," last "  # row " n "\n"
    }
  }'
}

long_table '?' | timeout 20 "$PROGRAM" check --clean > out
long_table '[7]' | cmp - out

# Doubling 1,?,?,n gives 2 or 3 in the first place, and four places unless n is 30.
echo '1,?,?,? x 2 = ?,?,?,?' | timeout 20 "$PROGRAM" check --clean > out
same "lines" "$(grep -c '' out)" 1
same "restorations" "$(tr '#' '\n' < out | tr -d ' or' | sort -u | grep -c '')" $((60 * 60 * 58))

printf '2 x ? = 6 # R\374ckseite\n\351#\351\n' | "$PROGRAM" check --clean > out 2> err || code=$?
same "exit code" "${code:-0}" 2
printf '2 x [3] = 6  # R\374ckseite\n\351  # not understood  #\351\n' | cmp - out
