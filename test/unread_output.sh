#!/bin/sh
# Nobody reads the replies for a while. A hung driver is replaced all the same, quit is obeyed, and
# no reply is lost.
set -eu
. "$(dirname "$0")/helpers.inc"
patience=15

# Starts a feed, and asks for more replies than a pipe holds. Descriptor 4 reads them.
start_supervisor() {
  rm -f input output log
  echo 'acid acid inlet 1 50 target 1000000' | new_plant ""
  mkfifo input output
  "$PROGRAM" run plant < input > output 2> log &
  supervisor=$!
  exec 3> input 4< output
  wait_for plant/pumps/acid/state '^on'
  yes status | head -2000 >&3
  sleep 0.5
}

start_supervisor
kill -STOP "$(drivers_of acid | tail -1)"
wait_for log '"msg":"restart"'
printf 'target acid 0\nquit\n' >&3
wait_for log 'the supervisor is ending'
grep -q '^off' plant/pumps/acid/state || fail "quit left the acid on"
cat <&4 > out
expect_exit 0
[ "$(grep -c '^pump  header .* state$' out) $(wc -l < out)" = "2001 4003" ] || fail "a reply was lost"

# After a signal, it doesn't wait long for a reader.
start_supervisor
kill -TERM "$supervisor"
expect_exit 1
grep -q '^off' plant/pumps/acid/state || fail "SIGTERM left the acid on"
