#!/bin/sh
# Gives the built program several files of descriptions, which its limits have to let it read.
set -eu
. "$(dirname "$0")/helpers.sh"

echo '[{"program": "guard", "operands": ["timeout", "kill_after"]}]' > a.json
cp "$examples/wrappers.json" b.json
sed 's/}/, "units": {"timeout": "m"}}/' a.json > c.json
printf '#!/bin/sh\nshift 2\n"$@"\n' > guard
chmod +x guard
start ./guard 60 10 "$examples/retry" -n 3 -d 5 ./job
guard=$(cut -d ' ' -f 5 "/proc/$job/stat")
trap 'kill -s KILL -- "-$guard"' EXIT

# Runs the program with these options, and checks its exit code.
exits_with() {
  wanted=$1
  shift
  code=0
  "$PROGRAM" "$@" "$job" > out 2>&1 || code=$?
  [ "$code" = "$wanted" ] || fail "exit code $code for $*"
}

echo "two files are both read, in either order and however the option is spelled"
for options in '--wrappers a.json --wrappers b.json' '--wrappers b.json --wrappers a.json' \
  '-w a.json --wrappers=b.json' '--wrappers=a.json -wb.json' '-wa.json -w b.json -w a.json'; do
  exits_with 0 $options
  expect 'warning +fixed +TERM from guard'
  expect 'forced stop +fixed +KILL from guard'
  [ "$(grep -c ' possible$' out)" = 2 ] || fail "expected two retries"
done

echo "a later description replaces an earlier one"
exits_with 0 --wrappers a.json --wrappers b.json --wrappers c.json
expect 'guard .* TERM at 1h,'

echo "a missing file is named, wherever it comes"
for options in '--wrappers a.json --wrappers nope.json' '--wrappers nope.json --wrappers a.json'; do
  exits_with 2 $options
  expect '^deadlines: nope.json: no such file or folder$'
done
