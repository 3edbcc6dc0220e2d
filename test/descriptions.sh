#!/bin/sh
# Gives the built program several files of descriptions, which its limits have to let it read.
set -eu
. "$(dirname "$0")/helpers.sh"
described=

echo '[{"program": "guard", "operands": ["timeout", "kill_after"]}]' > a.json
cp "$examples/wrappers.json" b.json
sed 's/}/, "units": {"timeout": "m"}}/' a.json > c.json
printf '#!/bin/sh\nshift 2\n"$@"\n' > guard
chmod +x guard
start ./guard 60 10 "$examples/retry" -n 3 -d 5 ./job
guard=$(group_of "$job")
trap 'kill -s KILL -- "-$guard"' EXIT

echo "two files are both read, in either order and however the option is spelled"
for options in '--wrappers a.json --wrappers b.json' '--wrappers b.json --wrappers a.json' \
  '-w a.json --wrappers=b.json' '--wrappers=a.json -wb.json' '-wa.json -w b.json -w a.json'; do
  ask 0 $options
  expect 'warning +fixed +TERM from guard'
  expect 'forced stop +fixed +KILL from guard'
  [ "$(grep -c ' possible$' out)" = 2 ] || fail "expected two retries"
done

echo "a later description replaces an earlier one"
ask 0 --wrappers a.json --wrappers b.json --wrappers c.json
expect 'guard .* TERM at 1h,'

echo "a missing file is named, wherever it comes"
for options in '--wrappers a.json --wrappers nope.json' '--wrappers nope.json --wrappers a.json'; do
  ask 2 $options
  expect_error '^deadlines: nope.json: no such file or folder$'
done
