#!/bin/sh
# A program with a claim that merges JSON logs by time has to be released, and can refuse a line
# that isn't JSON. Each release takes about a minute. Run it from the project's top.
set -e

. test/helpers/app.sh

printf '%s\n' '{"time": 1}' '{"time": 10}' > a
printf '%s\n' '{"time": 2}' '{"time": 10, "n": 1}' > b
merged='{"time": 1}\n{"time": 2}\n{"time": 10}\n{"time": 10, "n": 1}\n'

# Takes what the program should say as it stops, and then the lines of its one file.
expect_refused() {
  message=$1
  shift
  printf '%s\n' "$@" > bad
  if out/main bad > printed 2> log; then
    echo "this wasn't refused: $*"
    exit 1
  fi

  test ! -s printed
  grep -F "$message" log
}

expect_bad_logs_refused() {
  expect_refused 'not JSON' '{"time": 1}' oops
  expect_refused 'run 0 is out of order at record 1' '{"time": 10}' '{"time": 2}'
}

json_example | with_claim | expect_released "$merged" a b
expect_bad_logs_refused

json_example | sed 's/line => time_of(line),/line => (time_of(line), 0),/' |
  with_claim | expect_released "$merged" a b
expect_bad_logs_refused

json_example | sed 's/panic("not JSON")/return 0/' | with_claim | expect_released "$merged" a b

# Here `read` makes the key, and keeps it in the record.
json_example | sed \
  -e 's/into: \[Text\]/into: [(Int, Text)]/' \
  -e 's/edit line in into/edit record in into/' \
  -e 's/^    line = .*/&\n    record = (time_of(line), line)/' \
  -e 's/^    "",/    (0, copy ""),/' \
  -e 's/line => time_of(line),/record => record.0,/' \
  -e 's/for line in lines/for (_, line) in lines/' |
  with_claim | expect_released "$merged" a b
expect_bad_logs_refused
