#!/bin/sh
# Runs the built program, $PROGRAM, with real processes and signals. It starts in an empty folder.
set -eu

fail() {
  echo "$1"
  exit 1
}

# A driver obeys by itself, and switches its pump off when its input ends.
printf 'start\nstroke\n' | "$PROGRAM" driver pump > out
grep -qx 'ack stroke 1' out || fail "the stroke wasn't acknowledged"
[ "$(cat pump/state)" = "off 1" ] || fail "the pump was left on"
