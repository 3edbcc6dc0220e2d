#!/bin/sh
# Checks what the built program does when its standard output is on a full disk.
set -eu
. "$(dirname "$0")/helpers.sh"

echo "lost output exits with 3, even if a need would have exited with 4"
start timeout 60 ./job
ask 4 --need 5m
for options in '' '--brief' '--need 5m'; do
  code=0
  "$PROGRAM" $options "$job" > /dev/full 2> err || code=$?
  [ "$code" = 3 ] || fail "exit code $code for '$options'"
  head -n 1 err | grep -q '^deadlines: output was lost:' || fail "expected it to say so"
done
stop
