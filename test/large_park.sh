#!/bin/sh
# Runs 50 headers, each with an acid that has no end in sight and a hypochlorite that waits for it.
# Every acid is parked in its feed, and one of them has a hung driver.
set -eu
. "$(dirname "$0")/helpers.inc"
patience=60

{
  for h in $(seq 0 49); do echo "acid$h acid h$h 100 50 target 1000000"; done
  for h in $(seq 0 49); do echo "hypo$h hypo h$h 100 50 target 300"; done
} | new_plant acid:hypo 1000

mkfifo input
: > log
"$PROGRAM" run plant < input > out 2> log &
supervisor=$!
exec 3> input
wait_for log '"msg":"ack","pump":"acid[0-9]*","command":"stroke"' 200
kill -STOP "$(drivers_of acid0 | tail -1)"
seq -f 'park acid%g' 0 49 >&3
wait_for log '"msg":"parked"' 50

# Longer than a restart takes. The drivers are gone, and one that's run by hand can have the pump.
sleep 1
for pid in $(drivers_of 'acid[0-9]*'); do
  if kill -0 "$pid" 2> /dev/null; then fail "a parked pump still has the driver $pid"; fi
done
"$PROGRAM" driver plant/pumps/acid0 < /dev/null > /dev/null || fail "a parked pump isn't free"

exec 3>&-
expect_exit 1
[ "$(grep -Ec '^hypo.* 3 +300 +300  done$' out)" = 50 ] || fail "a wrong dose: $(cat out)"
for h in $(seq 0 49); do
  read -r switch strokes < "plant/pumps/acid$h/state"
  [ "$switch" = off ] || fail "acid$h was left on"
  grep -Eq "^acid$h .* $strokes +$((strokes * 100)) +1000000  parked$" out || fail "a wrong row: $(cat out)"
done

# Replays the log. A pump's `parked` is its last entry.
awk -F'"' '
  $16 in parked { print "after it was parked: " $0; exit 1 }
  $12 == "parked" { parked[$16] = 1 }
' log
