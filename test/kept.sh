#!/bin/sh
# Checks plans of 10,000 cells with 5,000 `keep` lines, which should each take a second or two.
set -eu
. "$(dirname "$0")/helpers.sh"
time_limit=30

# Expects the files plan and keeps to be unsafe, and the report to have the text $1.
expect_unsafe() {
  test "$(grep -c '^keep ' keeps)" = 5000
  expect_exit 1 plan keeps
  expect_text out 'with 10,000 cells published'
  expect_text out "$1"
}

# Each area has two cells that reveal a group together.
{
  seq 5000 | sed 's/^/areas a/'
  echo 'table voters where age: 18+ by area table workers where age: 16+ by area'
  echo 'protect teens where age: 16-17 by area'
} > plan
seq 5000 | awk '{ print "keep " ($1 % 2 ? "voters" : "workers") "[a" $1 "]" }' > keeps
expect_unsafe '# Withhold 5,000 more cells:'
expect_safe_with_suggestion plan keeps

seq 2500 | awk '{ print "keep voters[a" $1 "]\nkeep workers[a" $1 "]" }' > keeps
expect_unsafe 'the kept cells alone reveal 2,500 protected groups:'

# The kept cells are scattered over a table with four `by`s that all have totals.
{
  seq 4 | sed 's/.*/category c&: v0, v1, v2, v3, v4, v5, v6, v7, v8/'
  echo 'protect p where c1: v0 where c2: v0 where c3: v0 where c4: v0 table t'
  seq 4 | sed 's/.*/by c&: each, total/'
} > plan
awk "$random_awk"'function row(n) { n = int(n) % 10; return n == 9 ? "total" : "v" n }
BEGIN {
  for (n = 1; n < 10000; n++) {
    if (random_below(10000 - n) >= 5000 - kept) continue
    kept++
    print "keep t[" row(n / 1000) ", " row(n / 100) ", " row(n / 10) ", " row(n) "]"
  }
}' > keeps
expect_unsafe '# Withhold '
expect_safe_with_suggestion plan keeps
