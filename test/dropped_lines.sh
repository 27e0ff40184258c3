#!/bin/sh
# 100 pumps are done, and a signal finds their log being read at 2000 bytes a second. No write
# fails, so only the lines that the supervisor drops keep it from exiting with 0.
set -eu
. "$(dirname "$0")/helpers.inc"
. "$project/test/slow_log.inc"

# The heartbeat is slow so that a busy machine causes no restart.
seq -f 'p%g c h 100 20 target 100' 0 99 | new_plant "" 5000
mkfifo input pipe
"$PROGRAM" run plant < input > out 2> pipe &
supervisor=$!
exec 3> input 4< pipe

# Each pump has a launch, four commands and their acknowledgements.
timeout 30 head -900 <&4 > log

# The pipe is filled, so that the last lines have to wait for the reader.
dd if=/dev/zero of=pipe oflag=nonblock bs=4096 2> /dev/null || true
read_slowly 2 <&4 | tr -d '\0' >> log &
kill -TERM "$supervisor"
expect_exit 101
wait  # For the log's reader.
[ "$(head -1 out)" = "warning: the log can't be written" ] || fail "no warning: $(head -1 out)"
[ "$(grep -Ec ' 1 +100 +100  done$' out)" = 100 ] || fail "a wrong table: $(cat out)"

# If the runtime had given up on the first kill, that alone would explain the exit code.
kills=$(grep -c '"msg":"kill"' log || true)
[ "$kills" -ge 1 ] && [ "$kills" -lt 100 ] || fail "$kills of the 100 kills were logged"
