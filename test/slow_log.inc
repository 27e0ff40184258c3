# Helpers for scripts whose log is read all the time, but slowly.

supervisor=
trap '[ -z "$supervisor" ] || kill -KILL "$supervisor" 2> /dev/null' EXIT

fail() {
  echo "$1"
  exit 1
}

# Plans so many acid pumps, with so many strokes each, a hypochlorite and a flush pump.
new_plant() {
  rm -rf plant input pipe
  mkdir plant
  awk -v acids="$1" -v strokes="$2" -v heartbeat="$3" 'BEGIN {
    printf "{\"heartbeat_ms\": %d, \"headers\": [\"h\"], ", heartbeat
    printf "\"chemicals\": [\"acid\", \"hypo\", \"water\"], "
    printf "\"incompatible\": [[\"acid\", \"hypo\"]], \"pumps\": ["
    pump = "{\"name\": \"%s\", \"chemical\": \"%s\", \"header\": \"h\", "
    pump = pump "\"stroke_ul\": 100, \"stroke_ms\": 100, \"%s\": %d}"
    for (p = 0; p < acids; p++) printf pump ",", "acid" p, "acid", "target_ul", strokes * 100
    printf pump "," pump "]}\n", "hypo", "hypo", "target_ul", 200, "water", "water", "flush_ul", 300
  }' > plant/skid.json
}

# Starts a supervisor, whose input is descriptor 3. While it runs, its log is read 4096 bytes at a
# time, with a pause of so many seconds after each.
start_supervisor() {
  mkfifo input pipe
  : > log
  "$PROGRAM" run plant < input > out 2> pipe &
  supervisor=$!
  exec 3> input
  {
    while kill -0 "$supervisor" 2> /dev/null; do
      dd bs=4096 count=1 2> /dev/null
      sleep "$1"
    done
    cat
  } < pipe >> log 3>&- &
}

count_on() {
  cat plant/pumps/*/state 2> /dev/null | grep -c '^on' || true
}

# Waits up to so many seconds for just so many pumps to be on.
wait_until_on() {
  deadline=$(($(date +%s%3N) + $2 * 1000))
  until [ "$(count_on)" = "$1" ]; do
    [ "$(date +%s%3N)" -lt "$deadline" ] || fail "after $2 s, $(count_on) pumps were on, not $1"
    sleep 0.05
  done
}

# This waits for the log's reader too.
expect_exit() {
  code=0
  wait "$supervisor" || code=$?
  supervisor=
  wait
  [ "$code" = "$1" ] || fail "expected exit code $1, but got $code"
}
