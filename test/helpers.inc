# Helpers for the scripts, which start in an empty folder with the built program's path in PROGRAM.
# The skid is in plant/, and a supervisor's output and log are in the files named out and log.

project=$(dirname "$0")/..

# The background processes that a script which fails mustn't leave behind.
supervisor= reader=
trap 'kill -KILL $supervisor $reader 2> /dev/null || true' EXIT

fail() {
  echo "$1"
  exit 1
}

# How many seconds wait_for may take.
patience=30

# wait_for FILE PATTERN [COUNT] waits for so many lines of the file to match, or else for one.
wait_for() {
  tries=0
  until [ -e "$1" ] && [ "$(grep -c -- "$2" "$1")" -ge "${3:-1}" ]; do
    tries=$((tries + 1))
    [ "$tries" -lt $((patience * 20)) ] || fail "$1 never had ${3:-1} of '$2'"
    sleep 0.05
  done
}

# Waits for the supervisor that's in the background, and expects this exit code.
expect_exit() {
  code=0
  wait "$supervisor" || code=$?
  supervisor=
  [ "$code" = "$1" ] || fail "expected exit code $1, but got $code: $(tail -5 log)"
}

# Prints the pids of all the drivers that the pumps which match have had, with the latest last.
drivers_of() {
  sed -n "s/.*\"pump\":\"$1\",\"pid\":\([0-9]*\).*/\1/p" log
}

# new_plant PAIRS [HEARTBEAT_MS] makes a skid whose pumps are new. PAIRS has the incompatible
# chemicals, as in "acid:hypo acid:ammonia". Each line of the input is a pump:
#   NAME CHEMICAL HEADER STROKE_UL STROKE_MS target|flush MICROLITRES
new_plant() {
  rm -rf plant
  mkdir plant
  awk -v pairs="$1" -v heartbeat="${2:-}" '
    function quoted(name) { return "\"" name "\"" }
    function add(list, item) { lists[list] = lists[list] (lists[list] ? ", " : "") item }
    !is_listed["chemical", $2]++ { add("chemicals", quoted($2)) }
    !is_listed["header", $3]++ { add("headers", quoted($3)) }
    {
      names = sprintf("\"name\": \"%s\", \"chemical\": \"%s\", \"header\": \"%s\"", $1, $2, $3)
      amounts = sprintf("\"stroke_ul\": %s, \"stroke_ms\": %s, \"%s_ul\": %s", $4, $5, $6, $7)
      add("pumps", "{" names ", " amounts "}")
    }
    END {
      count = split(pairs, paired, /[ :]/)
      for (at = 1; at < count; at += 2) {
        add("incompatible", "[" quoted(paired[at]) ", " quoted(paired[at + 1]) "]")
      }
      print "{"
      if (heartbeat) print "\"heartbeat_ms\": " heartbeat ","
      print "\"headers\": [" lists["headers"] "], \"chemicals\": [" lists["chemicals"] "],"
      print "\"incompatible\": [" lists["incompatible"] "], \"pumps\": [" lists["pumps"] "]}"
    }
  ' > plant/skid.json
}
