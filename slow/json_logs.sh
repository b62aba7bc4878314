#!/bin/sh
# A program with a claim that merges JSON logs by time has to be released, and can refuse a line
# that isn't JSON. Each release takes about a minute. Run it from the project's top.
set -e

. test/helpers/app.sh

printf '%s\n' '{"time": 1}' '{"time": 10}' > a
printf '%s\n' '{"time": 2}' '{"time": 10, "n": 1}' > b
printf '%s\n' '{"time": 1}' '{"time": 2}' '{"time": 10}' '{"time": 10, "n": 1}' > expected

# Takes what `time_of` does with a bad line, and then sed's edits to README.md's example.
expect_released() {
  on_bad_line=$1
  shift
  with_claim > src/main.stet <<STET
import json
$(lines_example | sed "$@")

data Event { time: Int }
Event is json.Json

fn time_of(line: Str) -> Int {
  (json.decode<Event>(line) catch _ { $on_bad_line }).time
}
STET
  rm -rf proofs
  stet needs --fix
  stet release
  out/main a b > merged
  cmp merged expected
}

# Takes what the program should say as it stops, and then the lines of its one file.
expect_refused() {
  message=$1
  shift
  printf '%s\n' "$@" > bad
  if out/main bad > merged 2> log; then
    echo "this wasn't refused: $*"
    exit 1
  fi

  test ! -s merged
  grep -F "$message" log
}

expect_bad_logs_refused() {
  expect_refused 'not JSON' '{"time": 1}' oops
  expect_refused 'run 0 is out of order at record 1' '{"time": 10}' '{"time": 2}'
}

expect_released 'panic("not JSON")' -e 's/line => line,/line => time_of(line),/'
expect_bad_logs_refused

expect_released 'panic("not JSON")' -e 's/line => line,/line => (time_of(line), 0),/'
expect_bad_logs_refused

expect_released 'return 0' -e 's/line => line,/line => time_of(line),/'

# Here `read` makes the key, and keeps it in the record.
expect_released 'panic("not JSON")' \
  -e 's/into: \[Text\]/into: [(Int, Text)]/' \
  -e 's/edit line in into/edit record in into/' \
  -e 's/^    line = .*/&\n    record = (time_of(line), line)/' \
  -e 's/^    "",/    (0, copy ""),/' \
  -e 's/line => line,/record => record.0,/' \
  -e 's/for line in lines/for (_, line) in lines/'
expect_bad_logs_refused
