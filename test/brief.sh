#!/bin/sh
# Checks --brief on real wrappers, and on a script that asks between its batches.
set -eu
. "$(dirname "$0")/helpers.sh"

echo "the line names the timeout, and a need only changes the exit code"
start timeout -s KILL 20 ./job
wrapper=$(parent_of "$job")
for asked in '0' '0 --need 1s' '4 --need 5m'; do
  ask $asked --brief
  expect "^1?[0-9] until KILL from timeout \($wrapper\)$"
  [ "$(wc -l < out)" = 1 ] || fail "expected one line"
done
stop

echo "a script that would exit at TERM stops before a batch that wouldn't fit"
cat > batches <<'END'
#!/usr/bin/env bash
trap : EXIT  # Bash now catches TERM, only to run this and exit.
for batch in 0.1 0.1 20 0.1; do
  line=$("$PROGRAM" --brief $$) || break
  echo "time left: $line"
  left=${line%% *}
  [ "$left" = inf ] || [ "$left" -gt "${batch%.*}" ] || break
  sleep "$batch"
done
END
chmod +x batches
timeout -k 60 15 ./batches > out || fail "exit code $?"
[ "$(grep -cE '^time left: [0-9]+ until TERM from timeout' out)" = 3 ] ||
  fail "expected it to stop before the third batch"

echo "a busy script that asks about itself hears of its processor limit"
cat > busy <<'END'
#!/usr/bin/env bash
ulimit -t 3
until [ "$(cut -d ' ' -f 14 /proc/$$/stat)" -ge 50 ]; do
  for ((turn = 0; turn < 20000; turn++)); do :; done
done
"$PROGRAM" --sample 200ms --need 1h $$
exit $?
END
chmod +x busy
./busy > out && fail "an hour's work was said to fit"
expect 'in about .* KILL at the processor limit of busy'
