#!/bin/sh
# Checks forecasts against real processes that catch a warning only to exit.
set -eu
. "$(dirname "$0")/helpers.sh"

cat > tidy <<'END'
#!/usr/bin/env bash
trap 'touch tidied' EXIT
"$@"
END
chmod +x tidy

echo "a job with an EXIT trap ends at the warning"
start timeout 4 ./tidy sh -c 'echo $PPID > pid; exec sleep 60'
expect_end_as_given_by 'Or as little as'
expect 'Or as little as: .* if the job exits at TERM from timeout'

echo "so it doesn't get the time until KILL"
start timeout -k 20 4 ./tidy sh -c 'echo $PPID > pid; exec sleep 60'
wrapper=$(parent_of "$job")
expect_end_as_given_by 'Or as little as'
expect "Time really left: +2[0-4][0-9.]*s, until KILL from timeout \($wrapper\)$"

echo "retries that outlive such a script aren't called impossible"
start timeout -k 2 4 ./tidy env --ignore-signal=TERM "$examples/retry" -n 5 -d 3 ./job
wrapper=$(parent_of "$job")
ask 0
stop
wait_for "$wrapper"
[ "$(wc -l < attempts)" -eq 5 ] || fail "there were $(wc -l < attempts) attempts"
expect '^  4 +in 12s .* doubtful'
expect 'may never send its KILL'
