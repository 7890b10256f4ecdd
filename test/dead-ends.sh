#!/bin/sh
# Runs wrong rows on which the search for some slip meets the same dead end again and again.
set -eu

# Each takes a few seconds, and the rest of the time limit is for a slow or busy machine.
expect_suggestions() {
  row=$1
  shift
  code=0
  echo "$row" | timeout 20 "$PROGRAM" check > out || code=$?
  [ "$code" = 1 ] || { echo "$row: expected exit code 1, but got $code"; exit 1; }
  for words in "$@"; do
    [ "$(grep -cF "$words" out)" = 1 ] || { echo "expected '$words' once, but got: $(cat out)"; exit 1; }
  done
}

expect_suggestions '?,?,?,?,?,?,5 x 16,30 = ?,?,?,?,0,?,?' \
  'a place was miscopied in 16,30: 1,0,0,0,0,0,5 x 16,12 = 16,12,0,0,0,1,21 (among' \
  'a place was added to ?,?,?,?,?,?,5: 1,0,0,0,0,1 x 16,30 = 16,30,0,0,0,16,30 (among'
expect_suggestions '5,?,?,?,?,?,?,5 x 30 = ?,5,?,?,?,?,5,?,?' \
  'a place was omitted from 30: 5,14,0,0,0,0,2,5 x 2,30 = 13,5,0,0,0,0,5,12,30 (among'
expect_suggestions '5,?,?,?,?,?,30 x 5,20 = ?,?,?,?,30,6,?,?,?' \
  'two places were swapped in 5,20: 5,0,0,1,29,56,30 x 20,5 = 1,40,25,0,30,6,19,42,30 (among'

# A slip in the last place leaves a number of 25 digits to factor, which has to be given up.
expect_suggestions '?,?,?,?,?,?,7 x ?,?,?,?,?,?,7 = 17,3,44,5,6,27,8,9,10,11,12,13,14,7' \
  "some slips weren't tried, since too much is lost"
if grep 'no single slip' out; then exit 1; fi

# These take under a second with no limit, so they have to keep the suggestions that are found last.
expect_suggestions 'square 33,?,?,?,?,?,?,? = ?,?,5?,16,?,1,?,43,?6,22,?,?,?,1?,40' \
  'square 33,11,45,26,2,47,29,50 = 18,21,58,16,53,1,31,43,36,22,38,55,19,10,1,40 (among'
expect_suggestions '?,?,?,0?,?,? x ?,10 = ?,?,?,?,?7,?,?,4' \
  'an empty place was omitted from ?,?,?,0?,?,?: 1,17,59,0,9,11,12 x 46,10 = 1,0,0,13,57,4,7,4 (among'
expect_suggestions '11,?,?,?,?7 x ?,?,?,?,?9 = 59,5,16,?,5,10,5,29,34' \
  '11,13,45,52,7 x 5,15,42,45,59 = 59,5,16,3,5,10,5,29,53 (among'
