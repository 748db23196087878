#!/bin/sh
# Checks large plans with `impossible` statements, which should each take a second or two.
set -eu
. "$(dirname "$0")/helpers.sh"
time_limit=60

# Eight statements and 10,016 cells, in a table for each category. Half the groups need a statement.
{
  repeat 313 'areas a@'
  repeat 8 'category c@: v, w, x, y impossible s@ where age: 0-1@ where c@: w or y'
  repeat 8 'table t@ by area by c@ protect p@ where age: 11+ by area by c@'
} > plan
expect_exit 1 plan
expect_text out 'Not safe: 5,008 of 10,016 protected groups revealed.'
test "$(grep -c '^  assuming nobody is in ' out)" = 5008
expect_safe_with_suggestion plan
expect_text out 'Safe: 0 of 10,016 protected groups revealed.'

# Eight statements and 10,240 cells, in one table that crosses all the categories.
{
  repeat 40 'areas a@'
  repeat 8 'category c@: no, yes impossible s@ where age: 0-1@ where c@: yes'
  echo 'protect p where age: 12+ where c1: yes by area table t by area'
  repeat 8 'by c@'
} > plan
expect_exit 1 plan
expect_text out 'Not safe: 40 of 40 protected groups revealed.'

# One identity needs a statement for each of 500 areas.
{
  repeat 500 'areas a@ impossible s@ where area: a@ where age: 0-15'
  echo 'table t protect p where age: 16+'
} > plan
expect_exit 1 plan
expect_text out 'Not safe: 1 of 1 protected group revealed.'
test "$(grep -c '^  assuming nobody is in ' out)" = 500

# The group has one corner, but 40 statements would each cut all of its pieces in two.
{
  repeat 40 'category b@: no, yes category c@: no, yes impossible s@ where b@: yes where c@: no'
  repeat 40 'table t@ by b@'
  echo 'protect p'
  repeat 40 'where c@: yes'
} > plan
expect_exit 2 plan
expect_text err 'and `p` is its largest part. To allow more than 10,000,000, use --max-size'

# Over a thousand statements tie each of 20 categories to all the others.
awk 'BEGIN {
  print "table t protect p"
  for (a = 0; a < 20; a++) {
    print "category c" a ": x, y, z"
    for (b = 0; b < a; b++) for (c = 0; c < b; c++)
      print "impossible s" a "." b "." c " where c" a ": x where c" b ": y where c" c ": z"
    for (b = 0; b < a; b++) for (c = 0; c < b; c++) if ((a + b * c) % 5 == 0)
      print "impossible r" a "." b "." c " where c" a ": y where c" b ": x where c" c ": x"
  }
}' > plan
expect_exit 2 plan
expect_text err 'as its `impossible` statements make so many cases'
