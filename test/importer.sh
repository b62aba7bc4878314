#!/bin/sh
# A program with no claims of its own has to be released without proving the package's again.
# Its keys are floats, which those proofs don't cover. See internal/whole_merge.stet.
set -e

. test/helpers/app.sh

cat > src/main.stet <<'STET'
import local/forecast_merge { Setup, merge_lists }

fn main() {
  runs: List<List<F64>> = [[0.5, 2.5], [1.5]]
  setup = Setup { buffers: 2, block_records: 1, disk_read_ns: [100], record_ns: 50 }
  var output = List<F64>()
  _ = merge_lists(runs, setup, record => record, slice => output.extend(slice))
  Console.print("{output}")
}
STET

stet release
test "$(out/main)" = "[0.5, 1.5, 2.5]"

# An importer can say that a setup can merge its runs, and rely on what the setup's calls claim.
cat > src/main.stet <<'STET'
import local/forecast_merge { Run, Setup }

fn smaller(setup: Setup, runs: [Run]) -> Setup {
  proved require setup.can_merge(runs)
  claim result.can_merge(runs) and result.serial_ns(runs) <= Int.max_value()
  claim result.buffers <= setup.buffers and result.block_records <= setup.block_records
  claim every run in runs {
    result.blocks_in(run) == setup.blocks_in(run) and result.block_ns(run) == setup.block_ns(run)
  }

  setup.fitted_to(runs)
}

fn checked(setup: Setup, runs: [Run]) -> Setup {
  claim succeeds == setup.can_merge(runs)

  setup.check(runs)
  smaller(setup, runs)
}

fn blocks_to_hold(setup: Setup, run: Run) -> Size {
  claim 0 <= result * setup.block_records - run.records < setup.block_records

  setup.blocks_in(run)
}

fn main() {
  run = Run { records: 5, disk: 0 }
  setup = checked(Setup { buffers: 9, block_records: 2, disk_read_ns: [100], record_ns: 50 }, [run])
  Console.print("{setup.buffers} {blocks_to_hold(setup, run)}")
}
STET

stet release
test "$(out/main)" = "3 3"

# README.md's second example merges lines of text.
lines_example > src/main.stet
stet needs --fix
stet release
printf 'ant\ndog\n' > animals
test "$(printf 'bee\ncat\nelk' | out/main animals /dev/null /dev/stdin | tr '\n' ' ')" = "ant bee cat dog elk "
