#!/bin/sh
# Checks the built program's forecasts against what real wrappers and the kernel then do.
set -eu
. "$(dirname "$0")/helpers.sh"

echo "the outer clock has a head start, and cuts the inner cleanup short"
start timeout -s KILL 8 sh -c 'sleep 2; timeout --foreground -k 30 3 ./job; :'
expect_true_time_left
expect 'First to strike: +TERM from timeout'
expect 'TERM from timeout .* 30s +cut to [0-9.]+s by KILL from timeout'

echo "a forwarded warning starts the inner countdown"
start timeout 4 timeout -k 2 100 ./job
expect_true_time_left
expect 'TERM passed on by timeout'

echo "the inner deadline ends that countdown early"
start timeout 3 timeout -k 8 4 ./job
expect_true_time_left
expect 'TERM passed on by timeout .* 8s +cut to [0-9.]+s by KILL from timeout'

echo "a KILL that's said to miss the job does"
start timeout -s KILL 5 timeout 60 ./job
ask 0
expect 'but misses the job'
sleep 6
is_running "$job" || fail "the job was killed"
stop

echo "when every attempt fails at once, just the possible retries happen"
start timeout -s KILL 11.9 "$examples/retry" -n 9 -d 4 ./job
wrapper=$(parent_of "$job")
ask 0
stop
wait_for "$wrapper"
expect '^  2 +in 8s .* possible$'
expect '^  3 +in 12s .* impossible'
[ "$(wc -l < attempts)" -eq 3 ] || fail "there were $(wc -l < attempts) attempts"

echo "a script's subshell isn't a second wrapper"
printf '#!/usr/bin/env bash\n( ./job; : )\n:\n' > retry
chmod +x retry
start ./retry
ask 0
stop
[ "$(grep -c '^Retries by' out)" = 1 ] || fail "expected one retry wrapper"

echo "an inherited processor limit is only estimated for the process that's busy"
start prlimit --cpu=20:30 sh -c 'sh -c "echo \$\$ > pid; until [ -e quit ]; do :; done"; :'
ask 0 --sample 500ms
stop
expect "Time really left: +about .* XCPU at the processor limit of sh \($job\)"
expect '20s +30s +idle for'
[ "$(grep -c ' estimate  ' out)" = 2 ] || fail "expected two estimates"

echo "a job that has exited gets no report"
ask 2
expect_error "isn't running"
