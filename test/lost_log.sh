#!/bin/sh
# The log can't be written. The operator is warned once, the doses are the same, and the run doesn't
# exit with 0.
set -eu

project=$(dirname "$0")/..
warning="warning: the log can't be written"

fail() {
  echo "$1"
  exit 1
}

new_plant() {
  rm -rf plant
  mkdir plant
  cp "$project/$1" plant/skid.json
}

# Doses to the targets, and saves the exit code.
run() {
  code=0
  "$PROGRAM" run plant < /dev/null > out || code=$?
  echo "$code" > code
}

expect_loss() {
  [ "$(cat code)" = 101 ] || fail "$1: the exit code was $(cat code)"
  { echo "$warning"; cat table; } | diff - out || fail "$1: the output is wrong"
}

new_plant demo/skid.json
run 2> log
[ "$(cat code)" = 0 ] || fail "a whole log: the exit code was $(cat code)"
cp out table

run 2> /dev/full
expect_loss "a full disk"

run 2>&1 | head -20 > log
expect_loss "a reader that left"

[ "$(cat plant/pumps/*/state | xargs)" = "off 60 off 36 off 30 off 45" ] ||
  fail "three runs didn't give three times the doses"
