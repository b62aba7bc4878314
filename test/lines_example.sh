#!/bin/sh
# README.md's example has to compare and write each line with just the bytes before its LF.
set -e

. test/helpers/app.sh
from_readme lines.stet > src/main.stet
stet needs --fix
stet build --dev -o lines

# Takes the output and then two files, all as formats for printf.
expect_merged() {
  printf "$2" > first
  printf "$3" > second
  ./lines first second > merged
  printf "$1" | cmp merged -
}

mark='\357\273\277'
expect_merged 'a\r\nb\r\nc\r\n' 'a\r\nc\r\n' 'b\r\n'
expect_merged 'a\tb\r\na\r\n' 'a\tb\r\na\r\n' ''
expect_merged "b\n${mark}a\n" "${mark}a\n" 'b'
expect_merged "a\r\n$mark\n" "$mark" 'a\r'

# Every line of two parts that a reader of text might drop, trim or split at, dealt to three files.
for front in '' a ' ' '\t' '\r' '\000' '\032' '\302\205' '\342\200\250' "$mark"; do
  for back in '' a ' ' '\t' '\r' '\000' "$mark"; do printf "$front$back\n"; done
done | LC_ALL=C sort > sorted
split -n r/3 sorted dealt
./lines dealt* > merged
cmp merged sorted

printf 'a\n\377\n' > binary
if ./lines binary 2> log; then
  echo "a line that isn't text was merged"
  exit 1
fi

grep -q NotText log
