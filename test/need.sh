#!/bin/sh
# Checks --need on real wrappers, and reruns them with the values that it gives.
set -eu
. "$(dirname "$0")/helpers.sh"

new_value() { sed -n "s/^  timeout ([0-9]*) *timeout *$1 *\([0-9]*s\) *$2\$/\1/p" out; }

echo "with the new values, the work is done before any signal, and its cleanup period is whole"
start timeout -k 1 6 timeout --foreground -k 3 5 ./job
ask 4 --need 8s
stop
expect 'Need 8s:  no, because of KILL from timeout'
outer=$(new_value 6s 'for cleanup')
inner=$(new_value 5s 'for the work')
[ -n "$outer" ] && [ -n "$inner" ] || fail "expected two new values"

# This job notes when it's warned, and works on until it's killed.
cat > slow <<'END'
#!/bin/sh
trap '[ -e warned ] || cut -d " " -f 1 /proc/uptime > warned' TERM
echo $$ > pid.new && mv pid.new pid
until [ -e quit ]; do sleep 0.05; done
END
chmod +x slow
began=$(now)
start timeout -k 1 "$outer" timeout --foreground -k 3 "$inner" ./slow
ask 0 --need 1s
expect 'Need 1s:  yes'
expect 'nothing to raise'
wait_for "$job"
awk "BEGIN { exit !($(cat warned) - $began >= 8) }" || fail "it was warned too soon"
awk "BEGIN { exit !($(now) - $(cat warned) > 2) }" || fail "its cleanup period was cut"

echo "a period that would still be cut is shown"
start timeout -k 5 60 timeout --foreground -k 30 1000 ./job
ask 4 --need 100s
stop
[ "$(sed -n '/^For a rerun/,/^$/p' out | grep -c ' 30s  *cut to 5s by KILL from timeout')" = 1 ] ||
  fail "expected a period that's still cut"

echo "a busy job's processor limits are raised"
start prlimit --cpu=5:30 sh -c 'echo $$ > pid; until [ -e quit ]; do :; done'
ask 4 --sample 500ms --need 1m
stop
expect "Need 1m:  doubtful, because of XCPU at the processor limit of sh \($job\)"
expect "sh \($job\) +soft limit +5s +about [0-9]+s"
expect "sh \($job\) +hard limit +30s +about [0-9]+s"
