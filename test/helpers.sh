# Shared by the scripts that run the built program, $PROGRAM, on real processes.
examples=$(cd "$(dirname "$0")/../examples" && pwd)

fail() {
  echo "$1"
  cat out
  exit 1
}

# The job writes its ID to the file "pid", catches INT and TERM, and fails once "quit" exists.
cat > job <<'END'
#!/bin/sh
trap : INT TERM
echo attempt >> attempts
echo $$ > pid.new && mv pid.new pid
until [ -e quit ] || [ ! -e job ]; do sleep 0.05; done
exit 1
END
chmod +x job
trap 'touch quit' EXIT

# Starts a command in a session of its own, and waits for its job. The test runner adopts it, so a
# timeout around the whole run is in the report too. Only expect limits that the command sets.
start() {
  rm -f pid quit attempts
  setsid -f "$@" > log 2>&1
  tries=0
  until [ -s pid ]; do
    tries=$((tries + 1))
    [ "$tries" -lt 600 ] || { echo "the job didn't start: $(cat log)"; exit 1; }
    sleep 0.05
  done
  job=$(cat pid)
}

is_running() { grep -qs '^State:.[^ZX]' "/proc/$1/status"; }
wait_for() { while is_running "$1"; do sleep 0.02; done; }
stop() { touch quit; wait_for "$job"; }
now() { cut -d ' ' -f 1 /proc/uptime; }

inspect() { "$PROGRAM" -w "$examples/wrappers.json" "$@" "$job" > out || fail "exit code $?"; }
expect() { grep -qE -- "$1" out || fail "expected a line like: $1"; }

# Runs the program with the other arguments, and checks that it exits with the first.
ask() {
  wanted=$1
  shift
  code=0
  "$PROGRAM" -w "$examples/wrappers.json" "$@" "$job" > out || code=$?
  [ "$code" = "$wanted" ] || fail "exit code $code"
}

expect_true_time_left() { expect_end_as_given_by 'Time really left'; }

# Checks that the job ends within a second of when this line of the summary says that it will.
# Any other arguments are for the program.
expect_end_as_given_by() {
  line=$1
  shift
  inspect "$@"
  reported=$(now)
  left=$(sed -n "s/^  $line: *\([0-9.]*\)s, .*/\1/p" out)
  [ -n "$left" ] || fail "no time left was given"
  wait_for "$job"
  awk "BEGIN { miss = $(now) - $reported - $left; exit !(-1 < miss && miss < 1) }" ||
    fail "the job ended at $(now), not $left s after $reported"
}
