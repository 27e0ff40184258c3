#!/bin/sh
# The output's disk is full for a moment. The dosing goes on, and the run doesn't exit with 0.
set -eu
. "$(dirname "$0")/helpers.inc"

mkdir plant
cp "$project/test/rivals.json" plant/skid.json
mkfifo input pipe
cat pipe > log &
"$PROGRAM" run plant < input > out 2> pipe &
supervisor=$!
exec 3> input
wait_for log '"msg":"launch","pump":"hypo"'

# A limit on the size of the supervisor's files stands for the disk.
prlimit -p "$supervisor" --fsize=20:
printf 'status\ntarget acid 8O00\ntarget hypo 1200\n' >&3
wait_for log '"msg":"target"'
sleep 1
prlimit -p "$supervisor" --fsize=unlimited:
exec 3>&-

expect_exit 101
wait  # For the log's reader.
[ "$(grep -c '"msg":"a reply was lost"' log)" = 1 ] || fail "the log doesn't say so just once"
diff - out <<'OUT'
pump  header  chemic
pump  header  chemical      strokes  dosed_ul  target_ul  state
acid  inlet   acid                2       500        500  done
hypo  inlet   hypochlorite        3      1200       1200  done
OUT
