#!/bin/sh
# The log can't be written. The operator is warned once, the doses are the same, and the run doesn't
# exit with 0.
set -eu
. "$(dirname "$0")/helpers.inc"

warning="warning: the log can't be written"

# The heartbeat is slow so that a busy machine causes no restart, which would lengthen the log.
copy_plant() {
  rm -rf plant
  mkdir plant
  sed '1s/{/{"heartbeat_ms": 5000,/' "$project/$1" > plant/skid.json
}

# Doses to the targets, and saves the exit code.
run() {
  code=0
  "$PROGRAM" run plant < /dev/null > out || code=$?
  echo "$code" > code
}

expect_warning() {
  { echo "$warning"; cat table; } | diff - out || fail "$1: the output is wrong"
}

expect_loss() {
  [ "$(cat code)" = 101 ] || fail "$1: the exit code was $(cat code)"
  expect_warning "$1"
}

copy_plant demo/skid.json
run 2> log
[ "$(cat code)" = 0 ] || fail "a whole log: the exit code was $(cat code)"
cp out table

run 2> /dev/full
expect_loss "a full disk"

run 2>&1 | head -20 > log
expect_loss "a reader that left"

[ "$(cat plant/pumps/*/state | xargs)" = "off 60 off 36 off 30 off 45" ] ||
  fail "three runs didn't give three times the doses"

# A limit on the log's size stands for a disk that has room for so many bytes.
run_with_room() {
  head -c $((8 * 512 - $1)) /dev/zero > log
  (ulimit -f 8 && run 2>> log)
}

# The limit moves by less than a line at a time, so it cuts each line short. The margin is for pids
# and counters, which may have more digits in one run than in another.
copy_plant test/rivals.json
run 2> log
cp out table
lines=$(wc -l < log)
size=$(wc -c < log)
for room in $(seq 0 80 $((size - 40))) $((size - 40)); do
  run_with_room "$room"
  expect_loss "room for $room bytes"
done

run_with_room $((size + 40))
[ "$(cat code)" = 0 ] && cmp out table || fail "a log that just fits raised a false alarm"

# Nobody reads the log from here on, so after a signal its last lines are dropped.
copy_plant test/rivals.json
mkfifo input pipe
exec 3<> input 4<> pipe
"$PROGRAM" run plant < input > out 2> pipe &
supervisor=$!
timeout 30 head -$((lines - 2)) <&4 > log
dd if=/dev/zero of=pipe oflag=nonblock bs=1 2> /dev/null || true
kill -TERM "$supervisor"
expect_exit 101
expect_warning "lines that were dropped after a signal"
