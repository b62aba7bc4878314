// A merge from start to finish. This is the only way in to the merging code from outside the
// folder.
//
// A function with a `proved require` mustn't be `pub`, here or in the modules beside this one. Each
// importer's release would have to prove it again for its own types, and might not be able to.

import ./buffers { Unsorted }
import ./by_record
import ./by_window
import ./forecast { Read }
import ./ledger { Output }
import ./plan { Extent, Setup, SetupError }
import ./supply { Supply }
import ./timing { Timing }

pub data Outcome<T: Owned> {
  forecasting: Timing,
  double_buffering: Timing,
  inputs: ProofOnly<List<List<T>>>,  // All that `read` gave of each run.
  output: ProofOnly<Output<T>>,
  buffered_records: ProofOnly<Size>,  // How many records the buffers had room for.
}

// `blanks` returns the given number of records, to fill the buffers and the output with at first.
pub fn run<T: Copy + Owned, K: Ordered + Copy + Owned, E>(
  runs: [Extent],
  setup: Setup,
  blanks: fn(Size) -> List<T>,
  key: pure fn(T) -> K,
  read: fn(Read, edit [T]) fails E,
  emit: fn([T]) fails E,
) -> Outcome<T> fails E | SetupError | Unsorted {
  // Every record comes out once, in order of key, with ties by run number and then as they were.
  claim if succeeds { result.output.is_merge_of(result.inputs, key) }
  claim if succeeds {
    result.inputs.size == runs.size
      and every number, file in runs { result.inputs[number].size == file.records }
  }

  // Both policies are timed on the same work, and the rest of each one's time is startup or stalls.
  claim if succeeds {
    work_ns = plan.total_records(runs) * setup.record_ns
    timing.work_ns(result.forecasting) == work_ns
      and timing.work_ns(result.double_buffering) == work_ns
  }

  claim if succeeds {
    result.buffered_records <= setup.buffers * setup.block_records
  }

  claim (fails SetupError(_)) == not setup.can_merge(runs)

  plan.check(setup, runs)
  var supply = Supply<T, K>.start(runs, plan.fitted(setup, runs), blanks, key, read)
  output = if by_window.suits(runs, supply.setup) {
    by_window.merge(runs, edit supply, by_window.Tuning {}, blanks, key, read, emit)
  } else {
    by_record.merge(runs, edit supply, blanks, key, read, emit)
  }

  Outcome {
    forecasting: supply.forecaster.timing,
    double_buffering: supply.baseline.timing,
    inputs: supply.memory.inputs,
    output,
    buffered_records: proof_only(supply.memory.records.size),
  }
}
