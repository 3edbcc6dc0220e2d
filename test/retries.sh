#!/bin/sh
# Checks that real retry scripts make just the retries that weren't called impossible.
set -eu
. "$(dirname "$0")/helpers.sh"

# Asks about the job and has it fail. Then waits for its group to end, and counts the attempts.
expect_attempts() {
  group=$(group_of "$job")
  ask 0
  stop
  while cat /proc/[0-9]*/stat 2> /dev/null | grep -q ") [^ZX] [0-9]* $group "; do sleep 0.1; done
  [ "$(wc -l < attempts)" -eq "$1" ] || fail "there were $(wc -l < attempts) attempts"
}

echo "a TERM that the script traps ends one pause"
sed 's/^until/trap : TERM; &/' "$examples/retry" > retry
chmod +x retry
start timeout -k 2 4 ./retry -n 3 -d 20 ./job
expect_attempts 2
expect '^  1 +in [0-9.]+s .* doubtful: after TERM from timeout'
expect '^  2 +in 2[0-9.]+s .* impossible'

echo "so does a QUIT, which bash only ignores for itself"
start timeout -s QUIT -k 2 4 bash "$examples/retry" -n 3 -d 20 ./job
expect_attempts 2
expect '^  1 +in [0-9.]+s .* doubtful: after QUIT from timeout'
expect '^  2 +in 2[0-9.]+s .* impossible'

echo "a subshell that ignores TERM outlives the timeout, and retries"
cat > retry <<'END'
#!/bin/sh
main() { trap '' TERM; shift 4; "$@" || { sleep 6; "$@"; }; }
main "$@" | cat
END
start timeout -k 1 4 ./retry -n 2 -d 6 ./job
expect_attempts 2
expect '^  1 +in 6s .* doubtful'
expect 'may never send its KILL'
