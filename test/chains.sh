#!/bin/sh
# However long a plan's chains are, the program doesn't run out of stack.
set -eu
. "$(dirname "$0")/helpers.sh"

# Makes a plan of $2, then 600,000 lines in the format $3, which is given n and n + 1, and then $4.
# Expects the exit code $1.
expect_chain() {
  {
    echo "table t by age: 5 $2"
    seq 600000 | awk -v format="$3\n" '{ printf format, $1, $1 + 1 }'
    echo "$4"
  } > plan

  echo "Trying $3 ... $4"
  expect_exit "$1" plan
}

expect_chain 1 'protect p where age: x1' 'define age x%d = x%d' 'define age x600001 = 5'
expect_chain 2 'protect p' 'define age x%d = x%d' 'define age x600001 = x1'
expect_chain 0 'protect p where age:' '%d or' '0 or 600000+'
expect_chain 0 'protect p list age years =' '%d,' '0, 600000+'
expect_chain 0 'protect p areas' 'a%d,' 'a0'
expect_chain 2 'protect p' 'where age: %d' ''
expect_chain 2 'protect p withhold t[' '%d,' '0]'
