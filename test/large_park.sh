#!/bin/sh
# Runs 50 headers, each with an acid that has no end in sight and a hypochlorite that waits for it.
# Every acid is parked in its feed, and one of them has a hung driver.
set -eu

supervisor=
trap '[ -z "$supervisor" ] || kill -KILL "$supervisor" 2> /dev/null' EXIT

fail() {
  echo "$1"
  exit 1
}

# Waits up to a minute for so many lines of the log to match.
wait_for() {
  tries=0
  until [ "$(grep -c -- "$2" log)" -ge "$1" ]; do
    tries=$((tries + 1))
    [ "$tries" -lt 1200 ] || fail "the log never had $1 of '$2'"
    sleep 0.05
  done
}

drivers_of() {
  sed -n "s/.*\"pump\":\"$1\",\"pid\":\([0-9]*\).*/\1/p" log
}

mkdir plant
awk 'BEGIN {
  printf "{\"heartbeat_ms\": 1000, \"chemicals\": [\"acid\", \"hypo\"], \"headers\": ["
  for (h = 0; h < 50; h++) printf "%s\"h%d\"", (h ? "," : ""), h
  printf "], \"incompatible\": [[\"acid\", \"hypo\"]], \"pumps\": ["
  for (p = 0; p < 100; p++) {
    chemical = p < 50 ? "acid" : "hypo"
    printf "%s{\"name\": \"%s%d\", \"chemical\": \"%s\", ", (p ? "," : ""), chemical, p % 50, chemical
    printf "\"header\": \"h%d\", \"stroke_ul\": 100, \"stroke_ms\": 50, ", p % 50
    printf "\"target_ul\": %d}", p < 50 ? 1000000 : 300
  }
  print "]}"
}' > plant/skid.json

mkfifo input
: > log
"$PROGRAM" run plant < input > out 2> log &
supervisor=$!
exec 3> input
wait_for 200 '"msg":"ack","pump":"acid[0-9]*","command":"stroke"'
kill -STOP "$(drivers_of acid0 | tail -1)"
seq -f 'park acid%g' 0 49 >&3
wait_for 50 '"msg":"parked"'

# Longer than a restart takes. The drivers are gone, and one that's run by hand can have the pump.
sleep 1
for pid in $(drivers_of 'acid[0-9]*'); do
  if kill -0 "$pid" 2> /dev/null; then fail "a parked pump still has the driver $pid"; fi
done
"$PROGRAM" driver plant/pumps/acid0 < /dev/null > /dev/null || fail "a parked pump isn't free"

exec 3>&-
code=0
wait "$supervisor" || code=$?
supervisor=
[ "$code" = 1 ] || fail "expected exit code 1, but got $code: $(tail -5 log)"
[ "$(grep -Ec '^hypo.* 3 +300 +300  done$' out)" = 50 ] || fail "a wrong dose: $(cat out)"
for h in $(seq 0 49); do
  read -r switch strokes < "plant/pumps/acid$h/state"
  [ "$switch" = off ] || fail "acid$h was left on"
  grep -Eq "^acid$h .* $strokes +$((strokes * 100)) +1000000  parked$" out || fail "a wrong row: $(cat out)"
done

# Replays the log. A pump's `parked` is its last entry.
awk -F'"' '
  $16 in parked { print "after it was parked: " $0; exit 1 }
  $12 == "parked" { parked[$16] = 1 }
' log
