#!/bin/sh
# A pump whose folder is a link to elsewhere doses, and then leaves the plan.
set -eu
. "$(dirname "$0")/helpers.inc"

# Runs the skid with nothing typed.
start_supervisor() {
  "$PROGRAM" run plant < /dev/null > out 2> log &
  supervisor=$!
}

mkdir -p plant/pumps elsewhere
ln -s "$PWD/elsewhere" plant/pumps/trim
cp "$project/demo/skid.json" plant/skid.json
start_supervisor
expect_exit 0
[ "$(cat elsewhere/state)" = "off 15" ] || fail "the linked pump didn't dose"

cp "$project/test/rivals.json" plant/skid.json
start_supervisor
expect_exit 0

echo 'on 15' > elsewhere/state
start_supervisor
expect_exit 2
echo "skid: the pump trim isn't in the plan, and may still be on" | diff - log
[ "$(cat elsewhere/state)" = "on 15" ] || fail "looking at the pump changed it"
