#!/bin/sh
# Checks forecasts against real timeouts that miss a warning, as when a shell becomes one after some
# setup, or that get one from elsewhere.
set -eu
. "$(dirname "$0")/helpers.sh"

echo "the setup isn't charged to the timeout"
start sh -c 'sleep 3; exec timeout -k 1 2 ./job'
expect_true_time_left

echo "a warning that was sent during the setup isn't passed on"
start timeout 1 sh -c 'trap "" TERM; sleep 3; exec timeout -k 1 2 ./job'
expect_true_time_left

echo "but it passes on the next one that gets to it"
start timeout -s INT 5 timeout 1 timeout 100 sh -c 'trap "" TERM; sleep 3; exec timeout -k 1 9 ./job'
expect_true_time_left

echo "a timeout that has sent TERM to its group doesn't pass on another"
start timeout 4 timeout 1 sh -c 'trap "" TERM; sleep 3; exec timeout -k 1 4 ./job'
expect_true_time_left

echo "a period isn't shown as whole when the timeout that was to begin it is ended first"
start timeout -s USR1 3 timeout -s INT 4 timeout 8 timeout -k 8 12 ./job
started=$(now)
ask 0
expect ' 8s +if a warning is missed, at worst cut to [34][0-9.]*s by KILL from timeout'
wait_for "$job"
awk "BEGIN { lived = $(now) - $started; exit !(11 < lived && lived < 13) }" ||
  fail "the job wasn't killed after 12s"

expect_warned() {
  ask 1
  stop
  expect 'began its countdown at an unknown time'
  expect 'Time really left: +none for certain, since KILL from timeout .* in the next 1m$'
}

if [ -e /proc/self/timers ]; then
  echo "a countdown that an outer timeout began is pointed out, after that timeout has exited"
  start timeout 2 sh -c 'timeout --foreground -k 60 100 ./job; :'
  sleep 3
  expect_warned

  echo "so is one that a person began"
  start timeout -k 60 100 ./job
  ask 0
  kill "$(parent_of "$job")"
  sleep 1
  expect_warned
fi
