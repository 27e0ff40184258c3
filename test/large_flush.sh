#!/bin/sh
# Runs 10 headers, each with a flush pump and 9 dosing pumps of 3 chemicals, no two of which may
# meet. Every header is then left clean.
set -eu

mkdir plant
awk 'BEGIN {
  printf "{\"heartbeat_ms\": 5000, \"chemicals\": [\"c0\", \"c1\", \"c2\", \"water\"], \"headers\": ["
  for (h = 0; h < 10; h++) printf "%s\"h%d\"", (h ? "," : ""), h
  printf "], \"incompatible\": [[\"c0\", \"c1\"], [\"c0\", \"c2\"], [\"c1\", \"c2\"]], \"pumps\": ["
  for (p = 0; p < 100; p++) {
    printf "%s{\"name\": \"p%d\", \"header\": \"h%d\", ", (p ? "," : ""), p, p / 10
    printf "\"stroke_ul\": 100, \"stroke_ms\": 20, "
    if (p % 10 == 9) printf "\"chemical\": \"water\", \"flush_ul\": 450}"
    else printf "\"chemical\": \"c%d\", \"target_ul\": 500}", p % 10 % 3
  }
  print "]}"
}' > plant/skid.json

seq -f 'flush h%g' 0 9 | "$PROGRAM" run plant > out 2> log
[ "$(grep -Ec ' 5 +500 +500  done$' out)" = 90 ] || { cat out; exit 1; }
[ "$(grep -c ' -  standing by$' out)" = 10 ] || { cat out; exit 1; }

# Replays the log. Five flush strokes are acknowledged between one chemical's last entry and
# another's start or stroke, and after the last of them all.
awk -F'"' '
  $12 != "command" && $12 != "ack" { next }
  { pump = substr($16, 2); header = int(pump / 10); chemical = pump % 10 % 3 }
  pump % 10 == 9 {
    if ($12 == "ack" && $20 == "stroke") for (c = 0; c < 3; c++) flushed[header, c]++
    next
  }
  $12 == "command" && $20 != "stop" {
    for (c = 0; c < 3; c++) {
      if (c != chemical && flushed[header, c] < 5) { print "unflushed: " $0; exit 1 }
    }
    commands++
  }
  { flushed[header, chemical] = 0 }
  END {
    if (commands < 540) { print "only " commands " commands were read"; exit 1 }
    for (trace in flushed) if (flushed[trace] < 5) { print "a header was left unclean"; exit 1 }
  }
' log
