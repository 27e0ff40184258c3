#!/bin/sh
# Nobody reads the log for a while, and no driver is blamed for that.
set -eu
. "$(dirname "$0")/helpers.inc"

seq -f 'p%g c h 100 20 target 300' 0 9 | new_plant "" 500

# A pipe counts as full past 60 KiB. This leaves room for the ten launches and about half of the first
# commands, so the supervisor is held up with commands that it has chosen and not yet written.
{
  head -c $((60 * 1024 - 1400)) /dev/zero
  "$PROGRAM" run plant < /dev/null 2>&1 > out
} | { sleep 4; tr -d '\0' > log; }

[ "$(grep -Ec ' 3 +300 +300  done$' out)" = 10 ] || fail "a wrong table: $(cat out)"
if grep '"msg":"restart"' log; then fail "a driver was blamed"; fi

# With another size of pipe, the stall would come elsewhere or not at all.
awk -F'"' '
  { split(substr($4, 12, 12), time, ":"); now = time[1] * 3600 + time[2] * 60 + time[3] }
  last == "command" && $12 == "command" && (now - then + 86400) % 86400 >= 2 { has_stalled = 1 }
  { then = now; last = $12 }
  END { exit !has_stalled }
' log || echo "the log didn't stall between two commands on this machine" > "$SKIP_FILE"
