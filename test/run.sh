#!/bin/sh
# Tests the output and exit codes of the built program.
set -eu
. "$(dirname "$0")/helpers.sh"

echo 'protect teens where age: 16-17' > privacy.plan
echo 'table minors by age: 0-17, 18+' > ann.plan
echo 'table children by age: 0-15, 16+' > bob.plan
expect_exit 0 privacy.plan ann.plan
expect_exit 1 privacy.plan ann.plan bob.plan
expect_text out '- children[0-15]'

# A verdict that couldn't be printed doesn't count.
if [ -w /dev/full ]; then
  ln -sf /dev/full out
  expect_exit 3 privacy.plan ann.plan
  rm out
fi

# Plans of a few lines that would use up the machine's memory are refused.
scattered() {
  echo 'table t by c1 protect p'
  for n in $(seq "$1"); do echo "where c$n: x or z"; done
  for n in $(seq "$1"); do echo "category c$n: x, y, z, w"; done
}

scattered 12 > scattered.plan
expect_exit 2 scattered.plan
expect_text err "scattered.plan:1:23: the plan's size is 16,777,223"

scattered 40 > scattered.plan
expect_exit 2 scattered.plan
expect_text err "the plan's size is 1,208,925,819,614,629,174,706,183"

scattered 9 > scattered.plan
expect_exit 0 scattered.plan

echo 'table t by age: 0-999999999999 step 1' > bands.plan
expect_exit 2 privacy.plan bands.plan
expect_text err 'bands.plan:1:17: a `step` can'

expect_exit 2 missing
expect_text err 'no such file or folder'

expect_exit 0 --help
expect_text out usage
