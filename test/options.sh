#!/bin/sh
# The built program explains its options, refuses a bad seed, and needs a terminal.
set -e

"$PROGRAM" --help | grep -q -- --seed
"$PROGRAM" --help | grep -q -- --hard

status=0
"$PROGRAM" --seed=-1 2>error || status=$?
test "$status" = 2
grep -q "must be 0 to 999999999" error

status=0
"$PROGRAM" --seed 999999999 </dev/null >output 2>error || status=$?
test "$status" = 1
grep -q "can't use the terminal" error
