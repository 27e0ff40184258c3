#!/bin/sh
# Runs a skid far larger than a real one: 100 pumps of 5 chemicals on 10 headers, where no two
# chemicals may meet.
set -eu

mkdir plant
awk 'BEGIN {
  printf "{\"heartbeat_ms\": 2000, \"chemicals\": [\"c0\", \"c1\", \"c2\", \"c3\", \"c4\"], \"headers\": ["
  for (h = 0; h < 10; h++) printf "%s\"h%d\"", (h ? "," : ""), h
  printf "], \"incompatible\": ["
  for (a = 1; a < 5; a++) for (b = 0; b < a; b++) printf "%s[\"c%d\", \"c%d\"]", (a > 1 ? "," : ""), a, b
  printf "], \"pumps\": ["
  for (p = 0; p < 100; p++) {
    printf "%s{\"name\": \"p%d\", \"chemical\": \"c%d\", \"header\": \"h%d\", ", (p ? "," : ""), p, p % 5, p / 10
    printf "\"stroke_ul\": 100, \"stroke_ms\": 20, \"target_ul\": 1000}"
  }
  print "]}"
}' > plant/skid.json

"$PROGRAM" run plant < /dev/null > out 2> log
[ "$(grep -Ec ' 10 +1000 +1000  done$' out)" = 100 ] || { cat out; exit 1; }
[ "$(cat plant/pumps/*/state | sort -u)" = "off 10" ] || { echo "a pump isn't as reported"; exit 1; }

# Replays the log. No pump starts while another chemical is enabled on its header.
awk -F'"' '
  { pump = substr($16, 2) }
  $12 == "command" && $20 == "start" {
    for (other in enabled) {
      if (int(other / 10) == int(pump / 10) && other % 5 != pump % 5) { print "mixed: " $0; exit 1 }
    }
    enabled[pump] = 1
    starts++
  }
  $12 == "ack" && $20 == "stop" { delete enabled[pump] }
  END { if (starts < 100) { print "only " starts " starts were read"; exit 1 } }
' log
