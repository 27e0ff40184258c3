#!/bin/sh
# The log of a skid of 100 pumps is jammed, once in a feed and once at quit. No driver is blamed for
# that, and every pump is stopped.
set -eu

supervisor= reader=
trap 'kill -KILL $supervisor $reader 2> /dev/null || true' EXIT

fail() {
  echo "$1"
  exit 1
}

# Waits up to 30 s for the log to have this many lines that match.
wait_for() {
  tries=0
  until [ "$(grep -c -- "$2" log)" -ge "$1" ]; do
    tries=$((tries + 1))
    [ "$tries" -lt 600 ] || fail "the log never had $1 of '$2'"
    sleep 0.05
  done
}

# Types a line, and keeps the log's pipe full for this many seconds.
type_while_jammed() {
  kill -STOP "$reader"
  sleep 0.1
  tr '\0' '\n' < /dev/zero | dd of=pipe oflag=nonblock bs=1 2> /dev/null || true
  echo "$1" >&3
  sleep "$2"
  kill -CONT "$reader"
}

mkdir plant
awk 'BEGIN {
  printf "{\"heartbeat_ms\": 1000, \"headers\": [\"h\"], \"chemicals\": [\"c\"], \"incompatible\": [], \"pumps\": ["
  for (p = 0; p < 100; p++) {
    printf "%s{\"name\": \"p%d\", \"chemical\": \"c\", \"header\": \"h\", ", (p ? "," : ""), p
    printf "\"stroke_ul\": 100, \"stroke_ms\": 600000, \"target_ul\": 200}"
  }
  print "]}"
}' > plant/skid.json

mkfifo input pipe
: > log
cat pipe >> log &
reader=$!
"$PROGRAM" run plant < input > out 2> pipe &
supervisor=$!
exec 3> input
wait_for 100 '"msg":"ack".*"command":"stroke"'

# This is longer than a driver may be silent.
type_while_jammed 'target p0 300' 5
wait_for 1 '"msg":"target"'
sleep 1
blamed=$(grep -c '"msg":"kill"' log) || true

# And this is longer than a shutdown may take.
type_while_jammed quit 14
code=0
wait "$supervisor" || code=$?
supervisor=
left_on=$(cat plant/pumps/*/state | grep -vc '^off 1$') || true
[ "$blamed $left_on $code" = "0 0 1" ] ||
  fail "$blamed drivers were killed, $left_on pumps were left on, and the exit code was $code"
