#!/bin/sh
# One signal stops 100 pumps, whose log is read at 2000 bytes a second.
set -eu
. "$(dirname "$0")/helpers.inc"
. "$project/test/slow_log.inc"

# The heartbeat is slow so that a busy machine causes no restart.
new_acid_plant 100 1000 1000
start_supervisor 2
wait_until_on 100 60
sleep 3
kill -TERM "$supervisor"
wait_until_on 0 5
expect_exit 1
wait  # For the log's reader.
[ "$(head -1 out)" = "warning: the log can't be written" ] || fail "no warning: $(head -1 out)"
[ "$(grep -c ' stopped short$' out)" = 101 ] || fail "a wrong table: $(cat out)"
