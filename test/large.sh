#!/bin/sh
# Runs the built program on a very deep chain, and on chains that change while they're read.
set -eu
. "$(dirname "$0")/helpers.sh"

echo "600 wrappers, each with a long command line"
set -- ./job "$(printf '%0100000d' 0)"
for level in $(seq 300); do
  set -- timeout --foreground -k 9 "$((200 + level))" "$examples/retry" -n 2 -d 0 "$@"
done
start timeout -s KILL 100 "$@"
ask 4 --need 5m
expect 'Need 5m:  no, because of KILL from timeout'
[ "$(grep -c ' for cleanup$' out)" -ge 299 ] || fail "expected 299 deadlines raised for cleanup"
ask 4 --need 5m --brief
expect '^[0-9]+ until KILL from timeout \([0-9]+\)$'
ask 0
kill -s KILL -- "-$(group_of "$job")"
[ "$(grep -c '^Retries by' out)" = 300 ] || fail "expected 300 retry wrappers"
expect 'Time really left: .* until KILL from timeout'

echo "ancestors exit, from the outermost in, while several runs read them"
cat > dying <<'END'
#!/bin/sh
[ "$1" -gt 0 ] || exec ./job
./dying $(($1 - 1)) &
until [ -e pid ]; do sleep 0.1; done
sleep "$(awk "BEGIN { print (101 - $1) / 50 }")"
END
chmod +x dying
start ./dying 100
readers=
for reader in 1 2 3; do
  (
    for _ in $(seq 2000); do
      "$PROGRAM" "$job" > "out$reader" 2>&1 || { cat "out$reader"; exit 1; }
      grep -q dying "out$reader" || exit 0
    done
  ) &
  readers="$readers $!"
done
for reader in $readers; do wait "$reader"; done
stop

echo "300 timeouts each warn a retry script that's 300 subshells deep"
cat > retry <<'END'
#!/bin/sh
nest() { trap : TERM; depth=$((depth + 1)); if [ $depth -gt 300 ]; then ./job; else (nest; :); fi; }
depth=0
nest
END
chmod +x retry
set -- ./retry -n 1000 -d 20
for level in $(seq 300); do set -- timeout --foreground "$((100 + level))" "$@"; done
start timeout -s KILL 500 "$@"
ask 0
stop
[ "$(grep -c '^Retries by' out)" = 1 ] || fail "expected one retry wrapper"
expect '^  [0-9]+ to 999 .* doubtful: after TERM'
expect 'may never send its KILL'
