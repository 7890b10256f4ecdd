#!/bin/sh
# Runs wrong rows on which the search for some slip meets the same dead end again and again.
set -eu

# Each takes a few seconds, and the rest of the time limit is for a slow or busy machine.
expect_suggestions() {
  row=$1
  shift
  code=0
  echo "$row" | timeout 20 "$PROGRAM" check > out || code=$?
  [ "$code" = 1 ] || { echo "$row: expected exit code 1, but got $code"; exit 1; }
  for words in "$@"; do
    [ "$(grep -cF "$words" out)" = 1 ] || { echo "expected '$words' once, but got: $(cat out)"; exit 1; }
  done
}

expect_suggestions '?,?,?,?,?,?,5 x 16,30 = ?,?,?,?,0,?,?' \
  'a place was miscopied in 16,30: 1,0,0,0,0,0,5 x 16,12 = 16,12,0,0,0,1,21 (among' \
  'a place was added to ?,?,?,?,?,?,5: 1,0,0,0,0,1 x 16,30 = 16,30,0,0,0,16,30 (among'
expect_suggestions '5,?,?,?,?,?,?,5 x 30 = ?,5,?,?,?,?,5,?,?' \
  'a place was omitted from 30: 5,14,0,0,0,0,2,5 x 2,30 = 13,5,0,0,0,0,5,12,30 (among'
expect_suggestions '5,?,?,?,?,?,30 x 5,20 = ?,?,?,?,30,6,?,?,?' \
  'two places were swapped in 5,20: 5,0,0,1,29,56,30 x 20,5 = 1,40,25,0,30,6,19,42,30 (among'
