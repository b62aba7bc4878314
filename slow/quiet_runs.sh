#!/bin/sh
# Times README.md's example on one busy log and 400 quiet ones, with keys that are decoded from
# JSON. Blocks of 1,024 go by windows, and mustn't take twice as long as blocks of 256, which go by
# the winner tree. Run it from the project's top, on a machine that's otherwise idle.
set -e

. test/helpers/app.sh
for size in 256 1024; do
  json_example | sed "s/records: 1024/records: $size/" > src/main.stet
  stet needs --fix
  stet build -o "blocks$size"
done

# Prints the least of three times, in milliseconds.
best_time() {
  for try in 1 2 3; do
    start=$(date +%s%N)
    "$@" > merged
    echo $((($(date +%s%N) - start) / 1000000))
  done | sort -n | head -1
  cmp merged expected >&2
}

for lines in 2000000 20000000; do
  awk -v lines=$lines -v readings="$(seq -s ', ' 0 999)" 'BEGIN {
    for (time = 0; time < lines; time++) printf "{\"time\": %d}\n", time > "busy"
    for (run = 0; run < 400; run++) {
      file = sprintf("quiet%03d", run)
      for (time = run; time < lines; time += lines / 100)
        printf "{\"time\": %d, \"readings\": [%s]}\n", time, readings > file
      close(file)
    }
  }'

  LC_ALL=C sort --merge --stable --key=2,2n busy quiet* > expected
  test "$(wc -l < expected)" -eq $((lines + 40000))
  for cores in 1 4; do
    short=$(best_time env STET_CORES=$cores ./blocks256 busy quiet*)
    long=$(best_time env STET_CORES=$cores ./blocks1024 busy quiet*)
    echo "$lines lines, STET_CORES=$cores: $short ms with blocks of 256, $long ms with 1,024"
    test "$long" -le $((2 * short))
  done
done
