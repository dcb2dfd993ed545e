#!/bin/sh
# Checks that the header of a release tells a C programmer what README.md does: that the rules are
# proved. A plain `stet build` proves nothing, so its header can't say that.
set -eu

stet release rope.stet --lib c --no-tests -o dist/release

grep -F '@spool.wound + @spool.paid_out + @spool.cut_off == @length' dist/release/rope.h
grep -F '@rig.is_clear(@scenery.corners)' dist/release/rope.h
if grep -A 3 'not proved' dist/release/rope.h; then exit 1; fi
