#!/bin/sh
# Runs the built program with a full disk for its output.
set -eu

[ -w /dev/full ] || { echo "there's no /dev/full" > "$SKIP_FILE"; exit 0; }

# This row has more restorations than could ever be listed.
echo '?,?,?,?,? x ?,?,? = ?,?,?,?,?,?,?,?' > endless
code=0
timeout 20 "$PROGRAM" check endless > /dev/full 2> err || code=$?
[ "$code" = 101 ] || { echo "on a full disk, expected exit code 101, but got $code"; exit 1; }
grep -q '^sixty: output was lost' err || { echo "it went on after its output was lost: $(cat err)"; exit 1; }

# A wrong row's exit code doesn't hide the loss.
code=0
echo '2 x 3 = 7' | "$PROGRAM" check > /dev/full 2> err || code=$?
[ "$code" = 101 ] || { echo "for a lost report, expected exit code 101, but got $code"; exit 1; }

# The clean copy has all those restorations on one line, and mustn't wait for its end.
code=0
timeout 20 "$PROGRAM" check --clean endless > /dev/full 2> err || code=$?
[ "$code" = 101 ] || { echo "for a lost copy, expected exit code 101, but got $code"; exit 1; }
