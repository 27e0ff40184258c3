# Helpers for scripts whose log is read all the time, but slowly. They need helpers.inc.

# new_acid_plant ACIDS STROKES HEARTBEAT_MS plans so many acid pumps, with so many strokes each, a
# hypochlorite and a flush pump.
new_acid_plant() {
  {
    seq -f "acid%g acid h 100 100 target $(($2 * 100))" 0 $(($1 - 1))
    echo 'hypo hypo h 100 100 target 200'
    echo 'water water h 100 100 flush 300'
  } | new_plant acid:hypo "$3"
}

# While the supervisor runs, copies its log 4096 bytes at a time, with a pause of so many seconds
# after each.
read_slowly() {
  while kill -0 "$supervisor" 2> /dev/null; do
    dd bs=4096 count=1 2> /dev/null
    sleep "$1"
  done
  cat
}

# Starts a supervisor, whose input is descriptor 3, and whose log is read slowly with that pause.
start_supervisor() {
  mkfifo input pipe
  : > log
  "$PROGRAM" run plant < input > out 2> pipe &
  supervisor=$!
  exec 3> input

  # A bare call would keep a copy of descriptor 3, and the input could never end.
  (read_slowly "$1") < pipe >> log 3>&- &
}

count_on() {
  cat plant/pumps/*/state 2> /dev/null | grep -c '^on' || true
}

# Waits up to so many seconds for just so many pumps to be on.
wait_until_on() {
  deadline=$(($(date +%s%3N) + $2 * 1000))
  until [ "$(count_on)" = "$1" ]; do
    [ "$(date +%s%3N)" -lt "$deadline" ] || fail "after $2 s, $(count_on) pumps were on, not $1"
    sleep 0.05
  done
}
