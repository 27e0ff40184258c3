#!/bin/sh
# Nobody reads the replies for a while. A hung driver is replaced all the same, quit is obeyed, and
# no reply is lost.
set -eu

supervisor=
trap '[ -z "$supervisor" ] || kill -KILL "$supervisor" 2> /dev/null' EXIT

fail() {
  echo "$1"
  exit 1
}

# Waits up to 15 s for a file to have a line that matches.
wait_for() {
  tries=0
  until grep -qs -- "$2" "$1"; do
    tries=$((tries + 1))
    [ "$tries" -lt 300 ] || fail "$1 never had '$2'"
    sleep 0.05
  done
}

# Starts a feed, and asks for more replies than a pipe holds. Descriptor 4 reads them.
start_supervisor() {
  rm -rf plant input output log
  mkdir plant
  cat > plant/skid.json <<PLAN
{
  "headers": ["inlet"], "chemicals": ["acid"], "incompatible": [],
  "pumps": [
    {"name": "acid", "chemical": "acid", "header": "inlet", "stroke_ul": 1, "stroke_ms": 50, "target_ul": 1000000}
  ]
}
PLAN
  mkfifo input output
  "$PROGRAM" run plant < input > output 2> log &
  supervisor=$!
  exec 3> input 4< output
  wait_for plant/pumps/acid/state '^on'
  yes status | head -2000 >&3
  sleep 0.5
}

expect_exit() {
  code=0
  wait "$supervisor" || code=$?
  supervisor=
  [ "$code" = "$1" ] || fail "expected exit code $1, but got $code"
}

start_supervisor
kill -STOP "$(sed -n 's/.*"pid":\([0-9]*\).*/\1/p' log | tail -1)"
wait_for log '"msg":"restart"'
printf 'target acid 0\nquit\n' >&3
wait_for log 'the supervisor is ending'
grep -q '^off' plant/pumps/acid/state || fail "quit left the acid on"
cat <&4 > out
expect_exit 0
[ "$(grep -c '^pump  header .* state$' out) $(wc -l < out)" = "2001 4003" ] || fail "a reply was lost"

# After a signal, it doesn't wait long for a reader.
start_supervisor
kill -TERM "$supervisor"
expect_exit 1
grep -q '^off' plant/pumps/acid/state || fail "SIGTERM left the acid on"
