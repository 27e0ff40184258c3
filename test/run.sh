#!/bin/sh
# Runs the built program, $PROGRAM, with real processes and signals. It starts in an empty folder.
set -eu
. "$(dirname "$0")/helpers.inc"

expect_state() {
  [ "$(cat "plant/pumps/$1/state")" = "$2" ] || fail "$1 is $(cat "plant/pumps/$1/state"), not $2"
}

# Starts a supervisor on two new pumps that clash, and waits until the acid is feeding. That has no
# end in sight until a line to descriptor 3 lowers its target. The supervisor leads a process group.
start_supervisor() {
  rm -f log input
  new_plant acid:hypochlorite <<PUMPS
acid acid inlet 250 20 target 250000000
hypo hypochlorite inlet 400 20 target 4000
PUMPS
  mkfifo input
  setsid "$PROGRAM" run plant < input > out 2> log &
  supervisor=$!
  exec 3> input
  wait_for log '"msg":"ack","pump":"acid","command":"stroke"'
}

# A driver obeys by itself, and switches its pump off when its input ends.
printf 'start\nstroke\n' | "$PROGRAM" driver pump > out
grep -qx 'ack stroke 1' out || fail "the stroke wasn't acknowledged"
[ "$(cat pump/state)" = "off 1" ] || fail "the pump was left on"

# A driver hangs in a feed. The hypochlorite waits until a fresh one has confirmed the stop.
start_supervisor
kill -STOP "$(drivers_of acid | tail -1)"
echo 'target acid 0' >&3
exec 3>&-
expect_exit 0
awk '
  /"msg":"kill","pump":"acid","reason":"it (missed|didn)/ && step == 0 { step = 1 }
  /"msg":"restart","pump":"acid"/ && step == 1 { step = 2 }
  /"msg":"ack","pump":"acid","command":"stop"/ && step == 2 { step = 3 }
  /"msg":"command","pump":"hypo","command":"start"/ { if (step < 3) exit; step = 4 }
  END { exit step != 4 }
' log || fail "the log is out of order: $(grep -v stroke\" log)"
strokes=$(cut -d' ' -f2 plant/pumps/acid/state)
expect_state acid "off $strokes"
expect_state hypo "off 10"
grep -Eq "^acid .* $strokes +$((strokes * 250)) +0  done" out || fail "a wrong dose: $(cat out)"

# An input that can't be read, such as a folder, counts as one that has ended.
sed -i 's/250000000/500/' plant/skid.json
timeout 30 "$PROGRAM" run plant < plant > out 2> log || fail "an unreadable input: $(tail -5 log)"
grep -q "input can't be read" log || fail "the lost input wasn't logged"

# SIGTERM stops the feed short.
start_supervisor
kill -TERM "$supervisor"
expect_exit 1
grep -q '^off' plant/pumps/acid/state || fail "SIGTERM left the acid on"

# A terminal signals the whole group. That mustn't cost the supervisor the drivers that it needs.
start_supervisor
kill -HUP "-$supervisor"
expect_exit 1
grep -q '^off' plant/pumps/acid/state || fail "SIGHUP left the acid on"
if grep -E '"msg":"(exit|restart)"' log; then fail "the signal reached a driver"; fi

# If the supervisor is killed, the driver switches its pump off.
start_supervisor
kill -KILL "$supervisor"
expect_exit 137
wait_for plant/pumps/acid/state '^off'
