#!/bin/sh
# 500 pumps dose while their log is read at a serial line's speed, and no driver is blamed for that.
# It takes about a minute. Run it in an empty folder, with the built program's path in PROGRAM.
set -eu
. "$(dirname "$0")/../test/helpers.inc"
. "$project/test/slow_log.inc"

new_acid_plant 500 2 250
start_supervisor 0.355
exec 3>&-
for _ in $(seq 120); do
  if grep -m1 '"level":"warn"' log; then fail "a driver was blamed"; fi
  [ ! -s out ] || break
  sleep 1
done

[ -s out ] || fail "it hadn't finished after two minutes"
expect_exit 0
wait  # For the log's reader.
[ "$(grep -Ec ' 2 +200 +200  done$' out)" = 501 ] || fail "a wrong table: $(cat out)"
[ "$(grep -c '"msg":"kill"' log)" = 502 ] || fail "a driver was blamed, or a line was lost"
