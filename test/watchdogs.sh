#!/bin/sh
# Checks the time left under real watchdog scripts.
set -eu
. "$(dirname "$0")/helpers.sh"

describe() { echo "[{\"program\": \"guard\", \"operands\": [\"timeout\"], \"reach\": \"$1\"}]" > w.json; }
plain_job='echo $$ > pid.new && mv pid.new pid && exec sleep 60'

echo "a watchdog in a pipeline ends the job that its subshell started"
cat > guard <<'END'
#!/usr/bin/env bash
main() { trap 'echo done' EXIT; limit=$1; shift; "$@" & sleep "$limit"; kill $!; }
main "$@" | cat
END
chmod +x guard
describe child
start ./guard 4 sh -c "$plain_job"
expect_end_as_given_by 'Time really left' -w w.json
expect 'TERM from guard .* ends the job'

echo "and so does one that signals the job's group"
sed -i 's/"$@" &/setsid &/; s/kill $!/kill -- -$!/' guard
describe child_group
start ./guard 4 sh -c "$plain_job"
expect_end_as_given_by 'Time really left' -w w.json

echo "a watchdog that only checks now and then leaves no time once it's overdue"
cat > guard <<'END'
#!/usr/bin/env bash
limit=$1; shift
"$@" &
while kill -0 $! 2> /dev/null; do sleep 6; [ $SECONDS -lt "$limit" ] || kill $!; done
END
describe descendants
start ./guard 1 sh -c "$plain_job"
sleep 2
ask 0 -w w.json --brief
expect '^0 until TERM from guard'
wait_for "$job"
