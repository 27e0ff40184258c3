#!/bin/sh
# A typed line of 300 MB gets one reply, and the next line is read as usual.
set -eu
. "$(dirname "$0")/helpers.inc"

mkdir plant
cp "$project/test/rivals.json" plant/skid.json

{
  head -c 300000000 /dev/zero | tr '\0' ' '
  printf 'quit\ntarget hypo 1200\n'
} | "$PROGRAM" run plant > out 2> log || echo "the exit code was $?" >> out

diff - out <<'OUT'
error: a line can't be over 1024 bytes
ok
pump  header  chemical      strokes  dosed_ul  target_ul  state
acid  inlet   acid                2       500        500  done
hypo  inlet   hypochlorite        3      1200       1200  done
OUT
