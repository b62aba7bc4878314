#!/bin/sh
# The demo has to read each input to its end, although a pipe has no size, and may pause. With
# no input, it has to say how it's used.
set -e

work=$(mktemp -d)
trap 'rm -rf "$work"' EXIT
stet build demo/files.stet --dev -o "$work/files"
cd "$work"

# Writes numbers below 256 as little-endian u64s.
records() {
  for key in "$@"; do printf "\\$(printf %o "$key")\\0\\0\\0\\0\\0\\0\\0"; done
}

records 1 4 7 > first
: > empty
records 1 2 4 5 7 8 > expected

records 2 5 8 | ./files out first empty /dev/stdin
cmp out expected

# A named pipe, whose writer comes late and pauses in the middle of a record.
records 2 5 8 > second
mkfifo pipe
(sleep 1; { head -c 11 second; sleep 1; tail -c +12 second; } > pipe) &
./files slow first empty pipe || { kill $!; exit 1; }
wait
cmp slow expected

# Many blocks, and then the end just after a full one.
head -c 3276800 /dev/zero | ./files long first /dev/stdin
{ head -c 3276800 /dev/zero; cat first; } | cmp long -

if { records 3 6 9; printf abc; } | ./files out first empty /dev/stdin 2> log; then
  echo "a pipe that ends partway through a record was merged"
  exit 1
fi

grep -q "ends partway through a record" log
cmp out expected

code=0
./files unmade > printed 2> log || code=$?
test "$code" -eq 2
test "$(cat log)" = "usage: files OUTPUT INPUT..."
test ! -s printed
test ! -e unmade
