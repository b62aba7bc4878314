#!/bin/sh
# Releases three programs that import the package, none of which has to prove the merge's claims
# again: one that has no claims, one whose claims are only about its setup, and README.md's example
# that merges lines. slow/ has the releases that do prove them.
set -e

. test/helpers/app.sh

# These keys are floats, which the package's proofs don't cover. See internal/whole_merge.stet.
expect_released '[0.5, 1.5, 2.5]\n' <<'STET'
import local/forecast_merge { Setup, merge_lists }

fn main() {
  runs: List<List<F64>> = [[0.5, 2.5], [1.5]]
  setup = Setup { buffers: 2, block_records: 1, disk_read_ns: [100], record_ns: 50 }
  var output = List<F64>()
  _ = merge_lists(runs, setup, record => record, slice => output.extend(slice))
  Console.print("{output}")
}
STET

# An importer can say that a setup can merge its runs, and rely on what the setup's calls claim.
expect_released '3 3\n' <<'STET'
import local/forecast_merge { Run, Setup }

fn smaller(setup: Setup, runs: [Run]) -> Setup {
  proved require setup.can_merge(runs)
  claim result.can_merge(runs) and result.serial_ns(runs) <= Int.max_value()
  claim result.buffers <= setup.buffers and result.block_records <= setup.block_records
  claim every run in runs {
    result.blocks_in(run) == setup.blocks_in(run) and result.block_ns(run) == setup.block_ns(run)
  }

  setup.fitted_to(runs)
}

fn checked(setup: Setup, runs: [Run]) -> Setup {
  claim succeeds == setup.can_merge(runs)

  setup.check(runs)
  smaller(setup, runs)
}

fn blocks_to_hold(setup: Setup, run: Run) -> Size {
  claim 0 <= result * setup.block_records - run.records < setup.block_records

  setup.blocks_in(run)
}

fn main() {
  run = Run { records: 5, disk: 0 }
  setup = checked(Setup { buffers: 9, block_records: 2, disk_read_ns: [100], record_ns: 50 }, [run])
  Console.print("{setup.buffers} {blocks_to_hold(setup, run)}")
}
STET

# The example reads files, and pipes too.
printf 'ant\ndog\n' > animals
from_readme lines.stet | expect_released 'ant\ndog\n' animals
test "$(printf 'bee\ncat\nelk' | out/main animals /dev/null /dev/stdin | tr '\n' ' ')" = "ant bee cat dog elk "
