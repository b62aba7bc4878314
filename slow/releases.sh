#!/bin/sh
# A program that has a claim of its own has to be released. Each release proves the package's claims
# again for the program's types and closures, which takes minutes. Run it from the project's top.
set -e

. test/helpers/app.sh

letters='["a"]\n["b"]\n["c"]\n'

with_claim <<'STET' | expect_released "4\n$letters"
import local/forecast_merge { Setup, merge_lists }

fn main() {
  Console.print("{doubled(2)}")
  runs: List<List<Text>> = [["a", "c"], ["b"]]
  setup = Setup { buffers: 2, block_records: 1, disk_read_ns: [100], record_ns: 50 }
  _ = merge_lists(runs, setup, record => record, slice => Console.print("{slice}"))
}
STET

with_claim <<'STET' | expect_released "4\n$letters"
import local/forecast_merge { Run, Setup, merge }

fn main() {
  Console.print("{doubled(2)}")
  runs: List<List<Text>> = [["a", "c"], ["b"]]
  setup = Setup { buffers: 2, block_records: 1, disk_read_ns: [100], record_ns: 50 }
  _ = merge(
    runs.map(run => Run { records: run.size, disk: 0 }),
    setup,
    "",
    record => record,
    (block, edit into) => into[0] = runs[block.run][block.first_record],
    slice => Console.print("{slice}"),
  )
}
STET

with_claim <<'STET' | expect_released "4\n$letters"
import local/forecast_merge { Setup, Stream, merge_streams }

fn main() {
  Console.print("{doubled(2)}")
  runs: List<List<Text>> = [["a", "c"], ["b"]]
  setup = Setup { buffers: 2, block_records: 1, disk_read_ns: [100], record_ns: 50 }
  _ = merge_streams(
    List.filled(runs.size, Stream { disk: 0 }),
    setup,
    "",
    record => record,
    (block, edit into) => {
      into[0] = runs[block.run].get(block.first_record) else return 0
      1
    },
    slice => Console.print("{slice}"),
  )
}
STET

expect_released "${letters}2\n" <<'STET'
import local/forecast_merge { Setup, merge_lists }

fn print_merged(runs: [List<Text>]) -> Int {
  claim if succeeds { result == runs.size }

  setup = Setup { buffers: 2, block_records: 1, disk_read_ns: [100], record_ns: 50 }
  _ = merge_lists(runs, setup, record => record, slice => Console.print("{slice}"))
  runs.size
}

fn main() { Console.print("{print_merged([["a", "c"], ["b"]])}") }
STET

# Its `emit` edits a variable, which the prover treats quite differently.
expect_released '[1, 2]\n' <<'STET'
import local/forecast_merge { Setup, merge_lists }

fn first_two(runs: [List<Int>]) -> List<Int> {
  claim if succeeds { result.size <= 2 }

  setup = Setup { buffers: 2, block_records: 1, disk_read_ns: [100], record_ns: 50 }
  var output = List<Int>()
  _ = merge_lists(runs, setup, record => record, slice => output.extend(slice))
  output.truncate(2)
  output
}

fn main() { Console.print("{first_two([[1, 3], [2]])}") }
STET

# Its `read` edits a variable, and its key has a loop and captures a value.
printf 'b,1\na,2\n' > rows
from_readme lines.stet | sed -e 's/^  var inputs/  column = Env.args().size\n&/' \
  -e "s/line => line,/line => copy (line.split(',').get(column) else \"\"),/" |
  with_claim | expect_released 'b,1\na,2\n' rows
test "$(printf 'b,1\na,2\n' | out/main /dev/stdin | tr '\n' ' ')" = "b,1 a,2 "

# README.md's ways to ship with floats as keys, and with a claim about when `emit` prints.
expect_released '-1.5 -1\n0 1\n0 -1\n2.5 1\n' <<'STET'
import local/forecast_merge { Setup, merge_lists }

fn print_merged(runs: [List<F64>]) {
  setup = Setup { buffers: 2, block_records: 1, disk_read_ns: [100], record_ns: 50 }
  _ = merge_lists(runs, setup, x => (x + 0.0).ordered_bits(), slice => print_signed(slice[0]))
}

fn print_signed(x: F64) { Console.print("{x} {1.0.copysign(x)}") }

fn report(is_quiet: Bool) {
  claim if is_quiet { print_merged never called }

  if not is_quiet { print_merged([[0.0, 2.5], [-1.5, -0.0]]) }
}

fn main() { report(Env.args().size > 0) }
STET
