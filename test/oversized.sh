#!/bin/sh
# A few bytes can ask for 100,000 rows, so a plan has to be refused before all its rows are listed.
# These plans have 3,000,000, so that a program which does list them won't fill the machine's memory.
set -eu
. "$(dirname "$0")/helpers.sh"

# Makes a plan of $1 and then 30 lines of $2, with the line's number in place of each @. Expects
# a refusal whose message begins with $3.
expect_refusal() {
  {
    echo 'table everyone protect oldest where age: 90+'
    echo 'list age years = 0-99999 step 1'
    seq 100000 | sed 's/^/areas a/'
    echo "$1"
    repeat 30 "$2"
  } > plan

  echo "Trying $1 $2"
  expect_exit 2 plan --max-size 1000000
  expect_line err "plan:[0-9]*:[0-9]*: $3.*"
  test ! -s out
}

too_large="the plan's size is at least"
expect_refusal '' 'table t@ by age: years' "$too_large"
expect_refusal '' 'table t@ by area' "$too_large"
expect_refusal '' 'protect p@ by age: 0-99999 step 1' "$too_large"

too_long='this `by` has more than'
expect_refusal 'table t by age: 0' ', @00000-@99999 step 1' "$too_long"
expect_refusal 'table t by age: years' ', years' "$too_long"
expect_refusal 'table t by area: many list area many = each' ', each' "$too_long"
