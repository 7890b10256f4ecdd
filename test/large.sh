#!/bin/sh
# Runs long numbers, a long table and a long list of restorations through the built program.
set -eu

# Prints a place so many times, with commas between.
places() { awk -v place="$1" -v n="$2" 'BEGIN { for (i = 1; i < n; i++) printf "%s,", place; print place }'; }

same() { [ "$2" = "$3" ] || { echo "$1: expected $(echo "$3" | cut -c1-200), but got $(echo "$2" | cut -c1-200)"; exit 1; }; }

# (60^n - 1)^2 = 60^2n - 2 * 60^n + 1
square_of_59s() { echo "$(places 59 $(($1 - 1))),58,$(places 0 $(($1 - 1))),1"; }

same "a square of 10,000 places" "$("$PROGRAM" square "$(places 59 10000)")" "$(square_of_59s 10000)"

# 3^4096 has 1,100 places.
power=3
for _ in 1 2 3 4 5 6 7 8 9 10 11 12; do power=$("$PROGRAM" square "$power"); done
inverse=$("$PROGRAM" reciprocal "$power")
same "a long reciprocal" "$("$PROGRAM" multiply "$power" "$inverse")" 1

echo "square $(places '?' 1000) = $(square_of_59s 1000)" | "$PROGRAM" check > out
same "a lost side" "$(sed -n 2p out)" "  square [$(places 59 1000)] = $(square_of_59s 1000)"

code=0
echo "square $(places 59 200) = $(places 59 199),58,1" | "$PROGRAM" check > out || code=$?
same "a long wrong row's exit code" "$code" 1
grep -q 'perhaps all the empty places were omitted' out

# Each of these has 3,600 fillings before its =.
damaged="59,?,?,$(places 59 197)"
code=0
printf '%s\n' "square $damaged = $(places 59 199),58,1" "reciprocal $damaged = 1,$(places '?' 199),1" |
  "$PROGRAM" check > out || code=$?
same "long damaged rows' exit code" "$code" 1
grep -q "omitted from .*: square $(places 59 200) = $(square_of_59s 200)\$" out
grep -q "approximation: .* cut short to .*,1 (among other readings)" out
same "slips left untried" "$(grep -c "weren't tried" out)" 0

awk 'BEGIN { for (i = 0; i < 100000; i++) print "1,?5 x 7 = 9,5?" }' > table
same "a long table" "$("$PROGRAM" check table | tail -n 1)" "100,000 rows: 0 right, 100,000 restored, 0 wrong"

# Doubling 1,?,?,n gives 2 or 3 in the first place, and four places unless n is 30.
echo "1,?,?,? x 2 = ?,?,?,?" | "$PROGRAM" check > out
same "every restoration" "$(grep -F '[' out | sort -u | wc -l | tr -d ' ')" $((60 * 60 * 58))
grep -qx '  208,800 restorations in all' out
