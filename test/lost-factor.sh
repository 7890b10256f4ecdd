#!/bin/sh
# Runs products in which a factor of twenty places is wholly lost, and the other and the answer have
# up to 3,600 fillings. That other is regular, so the search alone would guess for far too long.
set -eu

lost='?,?,?,?,?,?,?,?,?,?,?,?,?,?,?,?,?,?,?,?'

# Each check takes under a second, and the rest of the time limit is for a slow or busy machine.
expect_restorations() {
  count=$1
  wanted=$2
  shift 2
  printf '%s\n' "$@" | timeout 20 "$PROGRAM" check > out
  found=$(grep '^  .* x ' out | sort -u | grep -c '')
  [ "$found" = "$count" ] || { echo "$*: expected $count restorations, but got $found"; exit 1; }
  tr -d '[]' < out | grep -qF "$wanted" || { echo "$*: $wanted is missing"; exit 1; }
  printf '%s\n' "$@" | timeout 20 "$PROGRAM" check --clean | tr -d '[]' | grep -qF "$wanted"
}

# Two gaps inside a factor whose reciprocal is lost.
reciprocal=42,1,26,21,35,24,15,15,20,1,50,22,10,41,27,7,18,54,43,12
factor='1,?,39,?,17,4,37,30,33,48,45,50,0,17,51,10,1,10,18,45'
expect_restorations 1 "$reciprocal" "$factor x $lost = 1"
expect_restorations 1 "$reciprocal" "table of $factor" "x $lost = 1"

# Gaps in the first places, where most fillings of the answer are restorations.
other=7,11,13,17,19,23,29,31,37,41,43,47,53,59,1,2,3,4,5,7
answer='?,?,37,50,51,47,52,53,6,11,30,55,28,32,20,7,17,48,54,35,11,6,21,29,3,29,39,47,22,47,54,4,26,40'
expect_restorations 2951 "$other" "$lost x 50,10,40,56,11,50,37,24,10,12,20,44,26,40 = $answer"
expect_restorations 2951 "$other" "table of 50,10,40,56,11,50,37,24,10,12,20,44,26,40" "x $lost = $answer"

# One in the head number, and one in the answer.
answer='?,0,37,50,51,47,52,53,6,11,30,55,28,32,20,7,17,48,54,35,11,6,21,29,3,29,39,47,22,47,54,4,26,40'
expect_restorations 50 "$other" "$lost x ?,10,40,56,11,50,37,24,10,12,20,44,26,40 = $answer"
expect_restorations 50 "$other" "table of ?,10,40,56,11,50,37,24,10,12,20,44,26,40" "x $lost = $answer"
