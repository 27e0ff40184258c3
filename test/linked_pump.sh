#!/bin/sh
# A pump whose folder is a link to elsewhere doses, and then leaves the plan.
set -eu

fail() {
  echo "$1"
  exit 1
}

expect_exit() {
  code=0
  "$PROGRAM" run plant < /dev/null > out 2> log || code=$?
  [ "$code" = "$1" ] || fail "expected exit code $1, but got $code: $(tail -5 log)"
}

mkdir -p plant/pumps elsewhere
ln -s "$PWD/elsewhere" plant/pumps/trim
cp "$(dirname "$0")/../demo/skid.json" plant/skid.json
expect_exit 0
[ "$(cat elsewhere/state)" = "off 15" ] || fail "the linked pump didn't dose"

cp "$(dirname "$0")/rivals.json" plant/skid.json
expect_exit 0

echo 'on 15' > elsewhere/state
expect_exit 2
echo "skid: the pump trim isn't in the plan, and may still be on" | diff - log
[ "$(cat elsewhere/state)" = "on 15" ] || fail "looking at the pump changed it"
