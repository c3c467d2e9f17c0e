#!/bin/sh
# Tests the output and exit codes of the built program, $PROGRAM. It runs in an empty folder.
set -eu

# Runs a command, saves what it prints in the files out and err, and checks its exit code.
expect_exit() {
  expected_code=$1
  shift
  code=0
  "$@" > out 2> err || code=$?
  if [ "$code" != "$expected_code" ]; then
    echo "$*: expected exit code $expected_code, but got $code: $(cat err)"
    exit 1
  fi
}

expect_text() {
  grep -qF -- "$2" "$1" || { echo "expected '$2' in $1, but got: $(cat "$1")"; exit 1; }
}

cp -R "$(dirname "$0")/../example" pay

expect_exit 0 "$PROGRAM" preview pay --threshold 40 --extra 0.5
expect_text out 'Total          224.78        190.00      0.00      4.00  38.78'

# An approval whose receipt is lost says that it still counts.
if [ -w /dev/full ]; then
  expect_exit 3 sh -c '"$PROGRAM" approve pay --threshold 40 --extra 0.5 --code 99a056c504 > /dev/full'
  expect_text err 'see ledger.csv for what was recorded'
  expect_text pay/ledger.csv 'Ann,2026-01-05,24.52'
fi

# README.md's example of back pay.
cp -R "$(dirname "$0")/../example" both
expect_exit 0 "$PROGRAM" approve both --threshold 40 --extra 0.5 --back-pay --code b2aa86340d
expect_text out 'Ann         38.78    230.00  268.78'

# README.md's example of --from, and what it leaves owed.
cp -R "$(dirname "$0")/../example" recent
expect_exit 0 "$PROGRAM" approve recent --threshold 40 --extra 0.5 --from 2026-01-14 --code 6913253cfc
expect_text out 'Total      14.26'
expect_exit 0 "$PROGRAM" preview recent --threshold 40 --extra 0.5
expect_text out 'Total          224.78        190.00     14.26      4.00  24.52'

expect_exit 2 "$PROGRAM" preview missing --threshold 40 --extra 0.5
expect_text err 'no such file or folder'

expect_exit 0 "$PROGRAM" --help
expect_text out usage
