#!/bin/sh
# Nobody reads the log for a while, and no driver is blamed for that.
set -eu

mkdir plant
awk 'BEGIN {
  printf "{\"heartbeat_ms\": 500, \"headers\": [\"h\"], \"chemicals\": [\"c\"], \"incompatible\": [], \"pumps\": ["
  for (p = 0; p < 10; p++) {
    printf "%s{\"name\": \"p%d\", \"chemical\": \"c\", \"header\": \"h\", ", (p ? "," : ""), p
    printf "\"stroke_ul\": 100, \"stroke_ms\": 20, \"target_ul\": 300}"
  }
  print "]}"
}' > plant/skid.json

# A pipe counts as full past 60 KiB. This leaves room for the ten launches and about half of the first
# commands, so the supervisor is held up with commands that it has chosen and not yet written.
{
  head -c $((60 * 1024 - 1400)) /dev/zero
  "$PROGRAM" run plant < /dev/null 2>&1 > out
} | { sleep 4; tr -d '\0' > log; }

[ "$(grep -Ec ' 3 +300 +300  done$' out)" = 10 ] || { cat out; exit 1; }
if grep '"msg":"restart"' log; then exit 1; fi

# With another size of pipe, the stall would come elsewhere or not at all.
awk -F'"' '
  { split(substr($4, 12, 12), time, ":"); now = time[1] * 3600 + time[2] * 60 + time[3] }
  last == "command" && $12 == "command" && (now - then + 86400) % 86400 >= 2 { has_stalled = 1 }
  { then = now; last = $12 }
  END { exit !has_stalled }
' log || echo "the log didn't stall between two commands on this machine" > "$SKIP_FILE"
