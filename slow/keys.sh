#!/bin/sh
# What a key does to work out its answer shouldn't stop a program with a claim from being released.
# This gives README.md's example each kind of code with each type of key. It takes about ten
# minutes. Run it from the project's top.
set -e

. test/helpers/app.sh

printf '{"day": %s}\n' 11 13 > a
printf '{"day": %s}\n' 12 > b
merged='{"day": 11}\n{"day": 12}\n{"day": 13}\n'

mkdir ../kinds
cat > ../kinds/json <<'STET'
import json

data Event { day: Int, host: Text = "" }
Event is json.Json

fn number_of(line: Str) -> Int {
  (json.decode<Event>(line) catch _ { panic("not JSON") }).day
}
STET

cat > ../kinds/date <<'STET'
import time

fn number_of(line: Str) -> Int {
  (time.parse("2027-01-{line[8..10]}T00:00:00Z") else return 0).ms()
}
STET

cat > ../kinds/loop <<'STET'
fn number_of(line: Str) -> Int {
  claim result >= 0

  var start = 0
  while not line[start].is_digit() { start += 1 }
  (line[start..line.size - 1].to_int() else panic("no number")).abs()
}
STET

cat > ../kinds/recursion <<'STET'
fn number_of(line: [u8]) -> Size {
  require line.size < 20

  last = line.last() else return 0
  front = number_of(line[..line.size - 1])
  if last.is_digit() { 10 * front + Int(last - '0') } else { front }
}
STET

failed=''
for key in 'number_of(line)' '(number_of(line), 0)' '"{number_of(line)}"'; do
  for kind in ../kinds/*; do
    {
      sed -n '/^import/p' "$kind"
      from_readme lines.stet | sed "s/line => line,/line => $key,/"
      sed '/^import/d' "$kind"
    } | with_claim | expect_released "$merged" a b ||
      failed="$failed\n  $key, by $(basename "$kind")"
  done
done

if [ -n "$failed" ]; then
  printf 'These keys failed:%b\n' "$failed"
  exit 1
fi
