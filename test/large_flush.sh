#!/bin/sh
# Runs 10 headers, each with a flush pump and 9 dosing pumps of 3 chemicals, no two of which may
# meet. Every header is then left clean.
set -eu
. "$(dirname "$0")/helpers.inc"

for p in $(seq 0 99); do
  case $p in
    *9) echo "p$p water h$((p / 10)) 100 20 flush 450" ;;
    *) echo "p$p c$((p % 10 % 3)) h$((p / 10)) 100 20 target 500" ;;
  esac
done | new_plant "c0:c1 c0:c2 c1:c2" 5000

seq -f 'flush h%g' 0 9 | "$PROGRAM" run plant > out 2> log
[ "$(grep -Ec ' 5 +500 +500  done$' out)" = 90 ] || fail "a wrong table: $(cat out)"
[ "$(grep -c ' -  standing by$' out)" = 10 ] || fail "a wrong table: $(cat out)"

# Replays the log. Five flush strokes are acknowledged between one chemical's last entry and
# another's start or stroke, and after the last of them all.
awk -F'"' '
  $12 != "command" && $12 != "ack" { next }
  { pump = substr($16, 2); header = int(pump / 10); chemical = pump % 10 % 3 }
  pump % 10 == 9 {
    if ($12 == "ack" && $20 == "stroke") for (c = 0; c < 3; c++) flushed[header, c]++
    next
  }
  $12 == "command" && $20 != "stop" {
    for (c = 0; c < 3; c++) {
      if (c != chemical && flushed[header, c] < 5) { print "unflushed: " $0; exit 1 }
    }
    commands++
  }
  { flushed[header, chemical] = 0 }
  END {
    if (commands < 540) { print "only " commands " commands were read"; exit 1 }
    for (trace in flushed) if (flushed[trace] < 5) { print "a header was left unclean"; exit 1 }
  }
' log
