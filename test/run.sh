#!/bin/sh
# Tests the output and exit codes of the built program, $PROGRAM. It runs in an empty folder.
set -eu

# Runs a command, saves what it prints in the files out and err, and checks its exit code.
expect_exit() {
  expected_code=$1
  shift
  code=0
  "$@" > out 2> err || code=$?
  if [ "$code" != "$expected_code" ]; then
    echo "$*: expected exit code $expected_code, but got $code: $(cat err)"
    exit 1
  fi
}

expect_text() {
  grep -qF -- "$2" "$1" || { echo "expected '$2' in $1, but got: $(cat "$1")"; exit 1; }
}

mkdir art
printf 'map /art art art\n' > rules
expect_exit 0 "$PROGRAM" resolve rules /art/
expect_text out 'line 1: map /art art art'
expect_exit 1 "$PROGRAM" resolve rules /arts/

to_full_disk() { "$PROGRAM" "$@" > /dev/full; }
for command in 'list rules' 'report rules' 'report rules --out reports' 'resolve rules /art/'; do
  expect_exit 3 to_full_disk $command
  expect_text err 'the disk is full'
done

# The record waits for the reports and for the totals.
for options in '' '--out reports'; do
  expect_exit 3 to_full_disk report rules --record last $options
  [ ! -e last ] || { echo "the record was saved, though the output was lost"; exit 1; }
done

for request in --help -h help 'help list' 'report --help'; do
  expect_exit 0 "$PROGRAM" $request
  expect_text out usage
  expect_exit 3 to_full_disk $request
  expect_text err 'the disk is full'
done

for request in --help 'report --help'; do
  expect_exit 0 "$PROGRAM" $request
  expect_text out --department
done
