#!/bin/sh
# Checks large tables with totals and cells scattered at random, which should each take seconds.
set -eu
. "$(dirname "$0")/helpers.sh"
time_limit=30

# Declares a category c1, c2 and so on for each number in $1, with that many values.
categories() {
  number=0
  for size in $1; do
    number=$((number + 1))
    echo "category c$number: $(seq "$size" | sed 's/^/v/' | paste -s -d , -)"
  done
}

# Prints a table t of the categories $1, in which each `by` has the rows $2.
table() {
  echo 'table t'
  seq "$(echo "$1" | wc -w)" | sed "s/.*/by c&: $2/"
}

# Prints the labels of $2 random cells of that table, leaving out the first. If $3 is 1, they
# include totals.
draw() {
  awk -v sizes="$1" -v wanted="$2" -v totals="$3" "$random_awk"'BEGIN {
    count = split(sizes, size)
    cells = 1
    for (c = 1; c <= count; c++) cells *= size[c] + totals
    for (n = 1; n < cells; n++) {
      if (random_below(cells - n) >= wanted) continue
      wanted--
      rest = n
      for (c = 1; c <= count; c++) {
        row = rest % (size[c] + totals) + 1
        rest = int(rest / (size[c] + totals))
        printf "%s%s", (row > size[c] ? "total" : "v" row), (c < count ? ", " : "\n")
      }
    }
  }'
}

large='33 33 34'
{
  categories "$large"
  echo 'protect p where c1: v1 where c2: v1 where c3: v1'
} > start
draw "$large" 4000 1 | sed 's/.*/withhold t[&]/' > withheld

# However the same cells are written, the report comes as quickly, and warns of as many.
expect_same_findings() {
  echo "Trying $1"
  expect_exit 1 plan
  grep -e '^Warning' -e '^Not safe' out >> findings
  test "$(sort -u findings | wc -l)" = 2
  expect_safe_with_suggestion plan
}

{ cat start withheld; table "$large" 'total, each'; } > plan
expect_same_findings 'total first'

{ cat start withheld; table "$large" 'each, total'; } > plan
expect_same_findings 'total last'

{ cat start withheld; table "$large" 'all, each'; } | sed '/^by c2/s/all, each/each, all/' |
  sed 's/total/all/g' > plan
expect_same_findings 'some first and some last'

# The totals are in tables of their own, ahead of their parts. Table t13 is by c1 and by c3.
{
  cat start
  for used in '' 1 2 3 12 13 23 123; do echo "table t$used $(echo "$used" | sed 's/./ by c&/g')"; done
  awk -F '[][]|, ' '{
    used = labels = ""
    for (c = 1; c <= 3; c++) if ($(c + 1) != "total") {
      labels = labels (used ? ", " : "") $(c + 1)
      used = used c
    }
    print "withhold t" used (used ? "[" labels "]" : "")
  }' withheld
} > plan
expect_same_findings 'totals in other tables'

# Protects $3 random inner cells of a table of the categories $1 with the rows $2. Expects a
# suggestion within $4 seconds, of at most $5 cells and no total.
expect_protection() {
  {
    categories "$1"
    table "$1" "$2"
    draw "$1" "$3" 0 | awk -F ', ' '{
      printf "protect p%d", NR
      for (c = 1; c <= NF; c++) printf " where c%d: %s", c, $c
      print ""
    }'
  } > plan

  echo "Trying $3 protected cells of $1"
  time_limit=$4
  expect_exit 1 plan
  expect_safe_with_suggestion plan
  test "$(wc -l < more)" -le "$5"
  test "$(grep -c total more)" = 0
}

expect_protection '21 21 20' 'each, total' 1000 30 1350
expect_protection '9 9 9 9' 'each, total' 1000 30 2200
expect_protection "$large" 'each, total' 4000 90 4400

# Neither the order of the rows, the number of categories nor the share that's protected matters.
expect_protection '21 21 20' 'total, each' 1000 30 1350
expect_protection '9 9 9 9' 'total, each' 300 30 1400
expect_protection '6 6 6 5 4' 'each, total' 1000 30 2600
expect_protection '200 8 6' 'total, each' 2500 30 3600
expect_protection '100 100' 'each, total' 5000 30 5100
