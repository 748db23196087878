# What the scripts here share. Each starts in an empty folder, with the built program in $PROGRAM.

# The most seconds that a run may take, where 0 is no limit. A script may set it.
time_limit=0

# Runs the program with the arguments after $1, and expects the exit code $1. What it prints is
# saved in the files out and err.
expect_exit() {
  expected_code=$1
  shift
  code=0
  timeout "$time_limit" "$PROGRAM" "$@" > out 2> err || code=$?
  if [ "$code" = "$expected_code" ]; then return; fi

  echo "$*: expected exit code $expected_code, but got $code: $(head -n 3 err)"
  if [ "$code" = 124 ]; then echo "It was stopped after $time_limit seconds."; fi
  exit 1
}

# Expects the file $1 to have the text $2.
expect_text() {
  grep -qF -- "$2" "$1" || { echo "expected '$2' in $1, but got: $(head "$1")"; exit 1; }
}

# Expects a whole line of the file $1 to match the pattern $2.
expect_line() {
  grep -qx -- "$2" "$1" || { echo "expected a line '$2' in $1, but got: $(head "$1")"; exit 1; }
}

# Saves the last run's suggestion in the file more, and expects it to make the given files safe.
# It would be refused if it named a kept cell.
expect_safe_with_suggestion() {
  grep '^withhold ' out > more
  expect_exit 0 "$@" more
}

# Prints the line $2 for each number from 1 to $1, with the number in place of each @.
repeat() {
  seq "$1" | awk -v line="$2" '{ text = line; gsub("@", $1, text); print text }'
}

# Put this before an awk program to give it random_below(n). Awk's own rand() differs from one awk
# to another, and these plans have to be the same everywhere. This is Park and Miller's "minimal
# standard" generator, whose products are small enough to be exact in awk's floats.
random_awk='
  BEGIN { random_state = 1 }
  function random_below(n) {
    random_state = random_state * 16807 % 2147483647
    return random_state % n
  }
'
