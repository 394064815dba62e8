#!/bin/sh
# Tests the output and exit codes of the built program, $PROGRAM. It runs in an empty folder.
set -eu

# Runs a command, saves what it prints in the files out and err, and checks its exit code.
expect_exit() {
  expected_code=$1
  shift
  code=0
  "$@" > out 2> err || code=$?
  if [ "$code" != "$expected_code" ]; then
    echo "$*: expected exit code $expected_code, but got $code: $(cat err)"
    exit 1
  fi
}

expect_text() {
  grep -qF -- "$2" "$1" || { echo "expected '$2' in $1, but got: $(cat "$1")"; exit 1; }
}

printf 'critical: ECC error\nbenign: injected ECC error\n' > faults
printf '2027-01-06 08:00:00 injected ECC error\n' > good.log
printf '2027-01-06 08:00:00 ECC error\n' > bad.log

expect_exit 0 "$PROGRAM" -c faults good.log
expect_text out 'PASS good.log'

expect_exit 1 "$PROGRAM" -c faults good.log bad.log
expect_text out 'FAIL bad.log'

mkdir rack
expect_exit 2 "$PROGRAM" -c faults rack bad.log
expect_text out 'ERROR rack'
expect_text out 'FAIL bad.log'

# A pipe has no size, and here a fault arrives in two pieces.
(printf 'boot\000\nECC '; sleep 1; printf 'error') | expect_exit 1 "$PROGRAM" -c faults /dev/stdin
expect_text out '1x  line 2  ECC error'

if [ -w /dev/full ]; then
  expect_exit 3 sh -c '"$PROGRAM" -c faults good.log > /dev/full'
fi

expect_exit 0 "$PROGRAM" --help
expect_text out usage
