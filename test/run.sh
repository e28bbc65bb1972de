#!/bin/sh
# Tests the output and exit codes of the built program, $PROGRAM. It runs in an empty folder.
set -eu

# Runs a command, saves what it prints in the files out and err, and checks its exit code.
expect_exit() {
  expected_code=$1
  shift
  code=0
  "$@" > out 2> err || code=$?
  if [ "$code" != "$expected_code" ]; then
    echo "$*: expected exit code $expected_code, but got $code: $(cat err)"
    exit 1
  fi
}

expect_text() {
  grep -qF -- "$2" "$1" || { echo "expected '$2' in $1, but got: $(cat "$1")"; exit 1; }
}

printf 'station;working_docks\r\nÓpera;2\r\n' > stations.csv
printf 'station;time;rental;return\r\nÓpera;7:00;0,5;0,25\r\n' > chances.csv
expect_exit 0 "$PROGRAM" --fleet 5 stations.csv chances.csv
expect_text out '    2   0.0000   0.2500  0.2500'
expect_text out 'Fleet of 5: 1 at stations, 4 in the depot'

expect_exit 1 "$PROGRAM" --fleet 5 chances.csv stations.csv
expect_text err 'chances.csv: the header has no column "working_docks"'

expect_exit 2 "$PROGRAM" --fleet 5 stations.csv missing
expect_text err 'no such file or folder'

if [ -e /dev/full ]; then
  expect_exit 3 sh -c '"$PROGRAM" --fleet 5 stations.csv chances.csv > /dev/full'
  expect_text err 'the output is incomplete'
fi

expect_exit 0 "$PROGRAM" --help
expect_text out usage
