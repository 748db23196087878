#!/bin/sh
# Checks a plan the size of a county's: 20 tables over 300 areas and 12 other categories, with more
# than 100,000 cells. Then checks it again with the suggested withholdings.
set -eu
. "$(dirname "$0")/helpers.sh"

awk -v areas=300 'BEGIN {
  for (a = 0; a < areas; a++) print "areas a" a
  for (w = 0; w < areas / 10; w++) {
    printf "define area w%d = a%d", w, w * 10
    for (a = 1; a < 10; a++) printf " or a%d", w * 10 + a
    print ""
    wards = wards (w ? ", " : "") "w" w
  }
  print "list area wards = " wards
  print "category sex: f, m"
  for (c = 0; c < 12; c++) {
    printf "category c%d: v0", c
    for (v = 1; v < 3 + c % 5; v++) printf ", v%d", v
    print "\ntable t" c " by area: each, wards, total by c" c ": each, total by sex: each, total"
  }
  for (c = 0; c < 6; c++) {
    print "table u" c " by area: wards, total by c" c ": each, total by c" c + 6 ": each, total"
    print "  by age: 0-15, 16-64, 65+, total"
  }
  print "table ages by area: each, wards, total by age: 0-84 step 5, 85+, total by sex: each, total"
  print "table years by area: wards, total by age: 0-99 step 1, 100+, total by sex: each, total"

  print "protect oldest where age: 85+ by area by sex"              # 600, all published
  print "protect teens where age: 16-17 by area: wards"             # 30, each the sum of two cells
  print "protect crossed where c1: v1 where c7: v0 by area"         # 300, published only for wards
}' > county.plan

expect_exit 1 county.plan
expect_line out 'Not safe: 630 of 930 protected groups revealed.'

expect_safe_with_suggestion county.plan
expect_line out 'Safe: 0 of 930 protected groups revealed.'
