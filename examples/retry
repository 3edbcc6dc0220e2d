#!/bin/sh
# retry [-n ATTEMPTS] [-d SECONDS] COMMAND...
# A small retry wrapper to try the tool on. wrappers.json describes it.
attempts=3
delay=10
while getopts n:d: option; do
  case $option in
    n) attempts=$OPTARG ;;
    d) delay=$OPTARG ;;
    *) exit 2 ;;
  esac
done
shift $((OPTIND - 1))

until "$@"; do
  attempts=$((attempts - 1))
  [ "$attempts" -gt 0 ] || exit 1
  sleep "$delay"
done
