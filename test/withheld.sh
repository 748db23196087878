#!/bin/sh
# Checks plans with many withheld cells, which should each take about a second. The first two have
# 40,000 cells with a tenth withheld, and the last is small but has scattered zones.
set -eu
. "$(dirname "$0")/helpers.sh"
time_limit=30

# Expects a warning of $2 cells for the plan in the file $1.
expect_warning() {
  expect_exit 0 "$1"
  expect_line out '.*with 36,000 cells published and 4,000 withheld.'
  expect_line out "Warning: $2 unprotected withheld cells can be worked out:"
  test "$(grep -c '^  ' out)" = "$(echo "$2" | tr -d ,)"
  expect_line out 'Safe: 0 of 1 protected group revealed.'
}

# 2,000 areas withhold one cell, which their total gives, and 1,000 withhold two.
{
  echo 'protect oldest where age: 90+'
  echo 'table t by area: each, total by age: 0-79 step 10, 80+, total'
  seq 3999 | sed 's/^/areas a/'
  seq 2000 | sed 's/.*/withhold t[a&, 0-9]/'
  seq 2001 3000 | sed 's/.*/withhold t[a&, 0-9] withhold t[a&, 80+]/'
} > totals.plan
expect_warning totals.plan 2,000

# Each withheld cell is the sum of up to 36,000 published ones.
{
  echo 'category sex: f, m protect women where sex: f'
  echo 'table years by age: 0-35999 step 1 define age older = 36000+'
  echo 'withhold sums[*] table sums by age:'
  seq 8 9 35999 | sed 's/^/0-/' | paste -s -d , -
} > sums.plan
expect_warning sums.plan 4,000

# Four geographies scatter their zones over 900 areas, and half the zones are withheld. Eliminating
# those too would take minutes.
awk "$random_awk"'BEGIN {
  print "protect p where area: a0"
  for (a = 0; a < 900; a++) print "areas a" (order[a] = a)
  for (g = 1; g <= 4; g++) {
    for (a = 899; a > 0; a--) {
      at = random_below(a + 1)
      other = order[at]; order[at] = order[a]; order[a] = other
    }
    for (z = 0; z < 300; z++) {
      print "table t" g "." z " where area: a" order[z] " or a" order[z + 300] " or a" order[z + 600]
      if (z % 2) print "withhold t" g "." z
    }
  }
}' > zones.plan
expect_exit 0 zones.plan
expect_line out 'Safe: 0 of 1 protected group revealed.'
