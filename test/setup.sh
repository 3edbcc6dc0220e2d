#!/bin/sh
# Checks forecasts against real timeouts that a shell becomes after some setup.
set -eu
. "$(dirname "$0")/helpers.sh"

echo "the setup isn't charged to the timeout"
start sh -c 'sleep 3; exec timeout -k 1 2 ./job'
expect_true_time_left

echo "a warning that was sent during the setup isn't passed on"
start timeout 1 sh -c 'trap "" TERM; sleep 3; exec timeout -k 1 2 ./job'
expect_true_time_left

echo "but it passes on the next one that gets to it"
start timeout -s INT 5 timeout 1 timeout 100 sh -c 'trap "" TERM; sleep 3; exec timeout -k 1 9 ./job'
expect_true_time_left

echo "a timeout that has sent TERM to its group doesn't pass on another"
start timeout 4 timeout 1 sh -c 'trap "" TERM; sleep 3; exec timeout -k 1 4 ./job'
expect_true_time_left
