#!/bin/sh
# README.md's examples have to run as they're shown, and demo/lines.stet has to stay a copy of one.
# test/lines_example.sh tries that one on awkward bytes.
set -e

. test/helpers/app.sh

from_readme lists.stet > src/main.stet
stet run src/main.stet > printed
from_readme lists.out | diff - printed

# The demo has a header, and imports the package by its own name.
from_readme lines.stet > example
sed '1,/^$/d' "$project/demo/lines.stet" > demo
{ sed -n 's|^import local/|import |p' example; sed '/^import local\//d' example; } | diff - demo

json_example > src/main.stet
stet needs --fix
stet build --dev -o logs
printf '{"time": %s}\n' 1 10 > a
printf '{"time": %s}\n' 2 > b
./logs a b > printed
printf '{"time": %s}\n' 1 2 10 | cmp printed -
