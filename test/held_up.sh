#!/bin/sh
# The log of a skid of 100 pumps is jammed, once in a feed and once at quit. No driver is blamed for
# that, and every pump is stopped.
set -eu
. "$(dirname "$0")/helpers.inc"

# Types a line, and keeps the log's pipe full for this many seconds.
type_while_jammed() {
  kill -STOP "$reader"
  sleep 0.1
  tr '\0' '\n' < /dev/zero | dd of=pipe oflag=nonblock bs=1 2> /dev/null || true
  echo "$1" >&3
  sleep "$2"
  kill -CONT "$reader"
}

seq -f 'p%g c h 100 600000 target 200' 0 99 | new_plant "" 1000

mkfifo input pipe
: > log
cat pipe >> log &
reader=$!
"$PROGRAM" run plant < input > out 2> pipe &
supervisor=$!
exec 3> input
wait_for log '"msg":"ack".*"command":"stroke"' 100

# This is longer than a driver may be silent.
type_while_jammed 'target p0 300' 5
wait_for log '"msg":"target"'
sleep 1
if grep '"msg":"kill"' log; then fail "a driver was blamed"; fi

# And this is longer than a shutdown may take.
type_while_jammed quit 14
expect_exit 1
left_on=$(cat plant/pumps/*/state | grep -vc '^off 1$') || true
[ "$left_on" = 0 ] || fail "$left_on pumps were left on"
