#!/bin/sh
# Stops a check while it's on a slow row, and looks at what its report has by then.
set -eu

# Restoring this means factoring a number of 25 digits, by guessing.
slow='?,?,?,?,?,?,? x ?,?,?,?,?,?,? = 17,3,44,5,6,27,8,9,10,11,12,13,14,7'

# The report on the rows before the slow one has to be all there.
expect_kept() {
  printf '%s\n' "$@" | "$PROGRAM" check | sed '$d' > expected
  printf '%s\n' "$@" "$slow" > table
  : > out
  timeout 30 "$PROGRAM" check table > out &
  tries=0
  while ! cmp -s expected out && [ $((tries += 1)) -le 100 ]; do sleep 0.1; done
  kill $!
  wait $! 2> /dev/null || true
  cmp -s expected out || { echo "after $1, the report has: $(cat out)"; exit 1; }
}

expect_kept '2 x 3 = 7'
expect_kept '2 x 3 = 6'
expect_kept '2 x ? = 6' '# edge' ''
expect_kept '?,? x 2 = ?,?' 'reciprocal 7 = 9' 'square 2 = 4'
expect_kept 'table of 25' 'x 2 = 50' 'x ? = 1,?' 'end'
expect_kept 'table of squares' 'end'
