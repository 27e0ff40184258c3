#!/bin/sh
# The output's disk is full for a moment. The dosing goes on, and the run doesn't exit with 0.
set -eu

supervisor=
trap '[ -z "$supervisor" ] || kill -KILL "$supervisor" 2> /dev/null' EXIT

fail() {
  echo "$1"
  exit 1
}

# Waits up to 30 s for the log to have a line that matches.
wait_for() {
  tries=0
  until grep -qs -- "$1" log; do
    tries=$((tries + 1))
    [ "$tries" -lt 600 ] || fail "the log never had '$1'"
    sleep 0.05
  done
}

mkdir plant
cp "$(dirname "$0")/rivals.json" plant/skid.json
mkfifo input pipe
cat pipe > log &
"$PROGRAM" run plant < input > out 2> pipe &
supervisor=$!
exec 3> input
wait_for '"msg":"launch","pump":"hypo"'

# A limit on the size of the supervisor's files stands for the disk.
prlimit -p "$supervisor" --fsize=20:
printf 'status\ntarget acid 8O00\ntarget hypo 1200\n' >&3
wait_for '"msg":"target"'
sleep 1
prlimit -p "$supervisor" --fsize=unlimited:
exec 3>&-

code=0
wait "$supervisor" || code=$?
supervisor=
wait
[ "$code" = 101 ] || fail "expected exit code 101, but got $code"
[ "$(grep -c '"msg":"a reply was lost"' log)" = 1 ] || fail "the log doesn't say so just once"
diff - out <<'OUT'
pump  header  chemic
pump  header  chemical      strokes  dosed_ul  target_ul  state
acid  inlet   acid                2       500        500  done
hypo  inlet   hypochlorite        3      1200       1200  done
OUT
