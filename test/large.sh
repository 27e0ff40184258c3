#!/bin/sh
# Runs a skid far larger than a real one: 100 pumps of 5 chemicals on 10 headers, where no two
# chemicals may meet.
set -eu
. "$(dirname "$0")/helpers.inc"

for p in $(seq 0 99); do
  echo "p$p c$((p % 5)) h$((p / 10)) 100 20 target 1000"
done | new_plant "c1:c0 c2:c0 c2:c1 c3:c0 c3:c1 c3:c2 c4:c0 c4:c1 c4:c2 c4:c3" 2000

"$PROGRAM" run plant < /dev/null > out 2> log
[ "$(grep -Ec ' 10 +1000 +1000  done$' out)" = 100 ] || fail "a wrong table: $(cat out)"
[ "$(cat plant/pumps/*/state | sort -u)" = "off 10" ] || fail "a pump isn't as reported"

# Replays the log. No pump starts while another chemical is enabled on its header.
awk -F'"' '
  { pump = substr($16, 2) }
  $12 == "command" && $20 == "start" {
    for (other in enabled) {
      if (int(other / 10) == int(pump / 10) && other % 5 != pump % 5) { print "mixed: " $0; exit 1 }
    }
    enabled[pump] = 1
    starts++
  }
  $12 == "ack" && $20 == "stop" { delete enabled[pump] }
  END { if (starts < 100) { print "only " starts " starts were read"; exit 1 } }
' log
