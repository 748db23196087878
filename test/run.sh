#!/bin/sh
# Tests the output and exit codes of the built program, $PROGRAM. It runs in an empty folder.
set -eu

# Runs a command, saves what it prints in the files out and err, and checks its exit code.
expect_exit() {
  expected_code=$1
  shift
  code=0
  "$@" > out 2> err || code=$?
  if [ "$code" != "$expected_code" ]; then
    echo "$*: expected exit code $expected_code, but got $code: $(cat err)"
    exit 1
  fi
}

expect_text() {
  grep -qF -- "$2" "$1" || { echo "expected '$2' in $1, but got: $(cat "$1")"; exit 1; }
}

echo 'protect teens where age: 16-17' > privacy.plan
echo 'table minors by age: 0-17, 18+' > ann.plan
echo 'table children by age: 0-15, 16+' > bob.plan
expect_exit 0 "$PROGRAM" privacy.plan ann.plan
expect_exit 1 "$PROGRAM" privacy.plan ann.plan bob.plan
expect_text out '- children[0-15]'

# A verdict that couldn't be printed doesn't count.
if [ -w /dev/full ]; then
  expect_exit 3 sh -c '"$PROGRAM" privacy.plan ann.plan > /dev/full'
fi

# Plans of a few lines that would use up the machine's memory are refused.
scattered() {
  echo 'table t by c1 protect p'
  for n in $(seq "$1"); do echo "where c$n: x or z"; done
  for n in $(seq "$1"); do echo "category c$n: x, y, z, w"; done
}

scattered 12 > scattered.plan
expect_exit 2 "$PROGRAM" scattered.plan
expect_text err "scattered.plan:1:23: the plan's size is 16,777,223"

scattered 40 > scattered.plan
expect_exit 2 "$PROGRAM" scattered.plan
expect_text err "the plan's size is 1,208,925,819,614,629,174,706,183"

scattered 9 > scattered.plan
expect_exit 0 "$PROGRAM" scattered.plan

echo 'table t by age: 0-999999999999 step 1' > bands.plan
expect_exit 2 "$PROGRAM" privacy.plan bands.plan
expect_text err 'bands.plan:1:17: a `step` can'

expect_exit 2 "$PROGRAM" missing
expect_text err 'no such file or folder'

expect_exit 0 "$PROGRAM" --help
expect_text out usage
