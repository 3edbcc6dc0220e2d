#!/bin/sh
# Runs the built program on this machine's real /proc.
set -eu

"$PROGRAM" $$ > out
tail -n 1 out | grep -q "^  $$ "

code=0
"$PROGRAM" 2147483647 2> err || code=$?
[ "$code" = 2 ]
grep -q "isn't running" err
