# Shared by the scripts that run the built program, $PROGRAM, on real processes.
examples=$(cd "$(dirname "$0")/../examples" && pwd)

fail() {
  echo "$1"
  cat out err
  exit 1
}

# The job writes its ID to the file "pid", catches INT and TERM, and fails once "quit" exists.
cat > job <<'END'
#!/bin/sh
trap : INT TERM
echo attempt >> attempts
echo $$ > pid.new && mv pid.new pid
until [ -e quit ] || [ ! -e job ]; do sleep 0.05; done
exit 1
END
chmod +x job
touch out err
trap 'touch quit' EXIT

# Starts a command in a session of its own, and waits for its job. The test runner adopts it, so a
# timeout around the whole run is in the report too. Only expect limits that the command sets.
start() {
  rm -f pid quit attempts
  setsid -f "$@" > log 2>&1
  tries=0
  until [ -s pid ]; do
    tries=$((tries + 1))
    [ "$tries" -lt 600 ] || { echo "the job didn't start: $(cat log)"; exit 1; }
    sleep 0.05
  done
  job=$(cat pid)
}

is_running() { grep -qs '^State:.[^ZX]' "/proc/$1/status"; }
wait_for() { while is_running "$1"; do sleep 0.02; done; }
stop() { touch quit; wait_for "$job"; }
parent_of() { sed -n 's/^PPid:.//p' "/proc/$1/status"; }
group_of() { cut -d ' ' -f 5 "/proc/$1/stat"; }
now() { cut -d ' ' -f 1 /proc/uptime; }

# The options that `ask` always gives. A script that tries its own descriptions may clear them.
cp "$examples/wrappers.json" example.json
described='-w example.json'

# Asks about the job with the other arguments, and checks that the exit code is the first. The
# output is left in the file "out", and any error in "err".
ask() {
  wanted=$1
  shift
  code=0
  "$PROGRAM" $described "$@" "$job" > out 2> err || code=$?
  [ "$code" = "$wanted" ] || fail "exit code $code, with the options '$*'"
}

expect() { grep -qE -- "$1" out || fail "expected a line like: $1"; }
expect_error() { grep -qE -- "$1" err || fail "expected an error like: $1"; }

expect_true_time_left() { expect_end_as_given_by 'Time really left'; }

# Checks that the job ends within a second of when this line of the summary says that it will.
# Any other arguments are for the program.
expect_end_as_given_by() {
  line=$1
  shift
  ask 0 "$@"
  reported=$(now)
  left=$(sed -n "s/^  $line: *\([0-9.]*\)s, .*/\1/p" out)
  [ -n "$left" ] || fail "no time left was given"
  wait_for "$job"
  awk "BEGIN { miss = $(now) - $reported - $left; exit !(-1 < miss && miss < 1) }" ||
    fail "the job ended at $(now), not $left s after $reported"
}
