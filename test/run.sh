#!/bin/sh
# Tests the output and exit codes of the built program, $PROGRAM. It runs in an empty folder.
set -eu

# Runs a command, saves what it prints in the files out and err, and checks its exit code.
expect_exit() {
  expected_code=$1
  shift
  code=0
  "$@" > out 2> err || code=$?
  if [ "$code" != "$expected_code" ]; then
    echo "$*: expected exit code $expected_code, but got $code: $(cat err)"
    exit 1
  fi
}

expect_text() {
  grep -qF -- "$2" "$1" || { echo "expected '$2' in $1, but got: $(head -c 1000 "$1")"; exit 1; }
}

expect_exit 0 "$PROGRAM" '3x + 5y = 7'
expect_text out 'x = 5t + 4, y = -3t - 1'

# The Pell equation of Archimedes' cattle problem.
expect_exit 0 "$PROGRAM" 'x^2 - 4729494y^2 = 1'
expect_text out '(109931986732829734979866232821433543901088049, 50549485234315033074477819735540408986340)'

# Large equations that the default limit allows.
expect_exit 0 "$PROGRAM" 'x^2 + y^2 = 10^12'
expect_text out 'Exactly 52 solutions'
expect_exit 0 "$PROGRAM" 'xy = 10^99'
expect_text out 'Exactly 20,000 solutions'
expect_exit 0 "$PROGRAM" 'x^2 - 2(10007y + 1)^2 = -1'
expect_text out 'Infinitely many solutions'

# Each loop that could run for years stops at the default limit, and says so.
for equation in 'x^2 + y^2 = 10^99' 'xy = 10^99 + 289' 'x^2 - (10^99 + 7)y^2 = 1' \
  'x^2 - 2(1000003y + 1)^2 = -1' 'x^2 - 2*10^40y^2 = 10^80' 'xy = 9699690^14' \
  'x^2 - 1 = 614889782588491410*53*59*61*67*71*73*79*83*89*97y'; do
  expect_exit 3 "$PROGRAM" "$equation"
  expect_text out 'Incomplete: the work limit was reached'
done

expect_exit 3 "$PROGRAM" 'x = y' --count 1000000000
expect_text out 'x = t, y = t'

# Far bounds are cheap, even with hundreds of formulas or starts.
for equation in '3x + 5y = 7' 'y = x^2 - 10x' 'x^2 - 1 = 6469693230y' 'x^2 - 61y^2 = 1' \
  'x^2 - 4729494y^2 = 1' 'x^2 - 2y^2 = 7*17*23*31*41*47*71*73*79'; do
  expect_exit 0 "$PROGRAM" "$equation" --where 'x > 10^50'
  expect_text out 'Infinitely many solutions'
done

expect_exit 0 "$PROGRAM" 'x + y = 10^30' --where 'x > 0, y > 0'
expect_text out 'Exactly 999999999999999999999999999999 solutions.'

# Listing them all isn't, and stops at the default limit.
expect_exit 3 "$PROGRAM" 'x = y' --where '0 < x <= 10^9' --count 1000000000
expect_text out 'x = t, y = t, for 1 <= t <= 1000000000'

# A pair that divides by zero is left out, however long the list or however far out it is.
expect_exit 0 "$PROGRAM" '1/x + 1/y = 1/10^99'
expect_text out 'Exactly 79,201 solutions'
expect_exit 0 "$PROGRAM" '(x - y)/(x - 10^99) = 0'
expect_text out "for t <= $(printf '9%.0s' $(seq 99)) or t >= 1$(printf '0%.0s' $(seq 98))1"
far=50549485234315033074477819735540408986340
expect_exit 0 "$PROGRAM" "(x^2 - 4729494y^2 - 1)/(y - $far) = 0"
expect_text out "Keep only the pairs with y - $far != 0."

# About as many divisors as one argument can hold.
expect_exit 0 "$PROGRAM" "$(printf '(1/(x-%s))^0' $(seq 8000))x = y"
expect_text out 'x = t, y = t, for t <= 0 or t >= 8001'

# Each of thousands of starts is tried against thousands of divisors, and two of them move.
expect_exit 0 "$PROGRAM" --where 'y > 8000' \
  "$(printf '(1/(y-%s))^0' $(seq 0 8000))x^2 - 2y^2 = (7*17*23*31*41*47*71)^2"
expect_text out "($((3 * 7*17*23*31*41*47*71)), $((2 * 7*17*23*31*41*47*71)))"

# A missing comma is found at the end of about as many conditions as one argument can hold.
expect_exit 2 "$PROGRAM" 'x = y' --where "$(printf 'x < 2 y,\n%.0s' $(seq 14000)) x > 0 y > 0"
expect_text err 'column 126007: put a comma or * here'

expect_exit 2 "$PROGRAM" 'x + y = z'
expect_text err 'third unknown'

expect_exit 0 "$PROGRAM" --help
expect_text out usage
