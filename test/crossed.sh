#!/bin/sh
# Checks one table that crosses 14 yes-or-no questions, which should take a few seconds.
set -eu
. "$(dirname "$0")/helpers.sh"
time_limit=60

{
  echo 'protect infants where age: 0 table answers'
  seq 14 | sed 's/.*/by c&/'
  seq 14 | sed 's/.*/category c&: yes, no/'
} > crossed.plan

expect_exit 0 crossed.plan
expect_line out 'Checked 1 table, with 16,384 cells published and 0 withheld.'
expect_line out 'Safe: 0 of 1 protected group revealed.'
