#!/bin/sh
# Runs the built program, $PROGRAM, with real processes and signals. It starts in an empty folder.
set -eu

supervisor=
trap '[ -z "$supervisor" ] || kill -KILL "$supervisor" 2> /dev/null' EXIT

fail() {
  echo "$1"
  exit 1
}

# Waits up to 30 s for a file to have a line that matches.
wait_for() {
  tries=0
  until grep -qs -- "$2" "$1"; do
    tries=$((tries + 1))
    [ "$tries" -lt 600 ] || fail "$1 never had '$2'"
    sleep 0.05
  done
}

expect_state() {
  [ "$(cat "plant/pumps/$1/state")" = "$2" ] || fail "$1 is $(cat "plant/pumps/$1/state"), not $2"
}

# Starts a supervisor on two new pumps that clash, and waits until the acid is feeding. That has no
# end in sight until a line to descriptor 3 lowers its target. The supervisor leads a process group.
start_supervisor() {
  rm -rf plant log input
  mkdir plant
  cat > plant/skid.json <<PLAN
{
  "headers": ["inlet"],
  "chemicals": ["acid", "hypochlorite"],
  "incompatible": [["acid", "hypochlorite"]],
  "pumps": [
    {"name": "acid", "chemical": "acid", "header": "inlet", "stroke_ul": 250, "stroke_ms": 20, "target_ul": 250000000},
    {"name": "hypo", "chemical": "hypochlorite", "header": "inlet", "stroke_ul": 400, "stroke_ms": 20, "target_ul": 4000}
  ]
}
PLAN
  mkfifo input
  setsid "$PROGRAM" run plant < input > out 2> log &
  supervisor=$!
  exec 3> input
  wait_for log '"msg":"ack","pump":"acid","command":"stroke"'
}

expect_exit() {
  code=0
  wait "$supervisor" || code=$?
  supervisor=
  [ "$code" = "$1" ] || fail "expected exit code $1, but got $code: $(tail -5 log)"
}

# A driver obeys by itself, and switches its pump off when its input ends.
printf 'start\nstroke\n' | "$PROGRAM" driver pump > out
grep -qx 'ack stroke 1' out || fail "the stroke wasn't acknowledged"
[ "$(cat pump/state)" = "off 1" ] || fail "the pump was left on"

# A driver hangs in a feed. The hypochlorite waits until a fresh one has confirmed the stop.
start_supervisor
kill -STOP "$(sed -n 's/.*"pump":"acid","pid":\([0-9]*\).*/\1/p' log | tail -1)"
echo 'target acid 0' >&3
exec 3>&-
expect_exit 0
awk '
  /"msg":"kill","pump":"acid","reason":"it (missed|didn)/ && step == 0 { step = 1 }
  /"msg":"restart","pump":"acid"/ && step == 1 { step = 2 }
  /"msg":"ack","pump":"acid","command":"stop"/ && step == 2 { step = 3 }
  /"msg":"command","pump":"hypo","command":"start"/ { if (step < 3) exit; step = 4 }
  END { exit step != 4 }
' log || fail "the log is out of order: $(grep -v stroke\" log)"
strokes=$(cut -d' ' -f2 plant/pumps/acid/state)
expect_state acid "off $strokes"
expect_state hypo "off 10"
grep -Eq "^acid .* $strokes +$((strokes * 250)) +0  done" out || fail "a wrong dose: $(cat out)"

# An input that can't be read, such as a folder, counts as one that has ended.
sed -i 's/250000000/500/' plant/skid.json
timeout 30 "$PROGRAM" run plant < plant > out 2> log || fail "an unreadable input: $(tail -5 log)"
grep -q "input can't be read" log || fail "the lost input wasn't logged"

# SIGTERM stops the feed short.
start_supervisor
kill -TERM "$supervisor"
expect_exit 1
grep -q '^off' plant/pumps/acid/state || fail "SIGTERM left the acid on"

# A terminal signals the whole group. That mustn't cost the supervisor the drivers that it needs.
start_supervisor
kill -HUP "-$supervisor"
expect_exit 1
grep -q '^off' plant/pumps/acid/state || fail "SIGHUP left the acid on"
if grep -E '"msg":"(exit|restart)"' log; then fail "the signal reached a driver"; fi

# If the supervisor is killed, the driver switches its pump off.
start_supervisor
kill -KILL "$supervisor"
expect_exit 137
wait_for plant/pumps/acid/state '^off'
