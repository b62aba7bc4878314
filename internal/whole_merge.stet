// A merge from start to finish. This is the only way in to the merging code from outside the
// folder.
//
// A function with a `proved require` mustn't be `pub`, here or in the modules beside this one. Even
// an importer with no claims would have to prove it again for its own types, and might not be able
// to. One that has claims proves all of these again, so after changing them, run the scripts in
// slow/ that make releases.

import ./buffers { Unsorted }
import ./by_record
import ./by_window
import ./extent { Extent }
import ./forecast { Read }
import ./history { Seen }
import ./ledger { Output }
import ./plan { Setup, SetupError }
import ./supply { Supply }
import ./timing { Timing }

pub data Outcome<T: Owned> {
  forecasting: Timing,
  double_buffering: Timing,
  inputs: ProofOnly<List<List<Seen<T>>>>,  // All that `read` counted of each run.
  runs: ProofOnly<List<Extent>>,           // The runs, as they turned out.
  output: ProofOnly<Output<T>>,
  buffered_records: ProofOnly<Size>,  // How many records the buffers had room for.
}

// `blanks` returns the given number of records, to fill the buffers and the output with at first.
// `read` returns how many records it gave, which can only be fewer than its room for an open run.
pub fn run<T: Copy + Owned, K: Ordered + Copy + Owned, E>(
  runs: [Extent],
  setup: Setup,
  blanks: fn(Size) -> List<T>,
  key: pure fn(T) -> K,
  read: fn(Read, edit [T]) -> Size fails E,
  emit: fn([T]) fails E,
) -> Outcome<T> fails E | SetupError | Unsorted {
  require extent.are_unread(runs)

  // Every record comes out once, in order of key, with ties by run number and then as they were.
  claim if succeeds { result.output.is_merge_of(result.inputs, key) }
  claim if succeeds {
    extent.have_grown(result.runs, runs)
      and extent.have_ends(result.runs)
      and result.inputs.size == runs.size
      and every number, file in result.runs { result.inputs[number].size == file.records }
  }

  // Both policies are timed on the same work, and the rest of each one's time is startup or stalls.
  claim if succeeds {
    work_ns = extent.total_records(result.runs) * setup.record_ns
    timing.work_ns(result.forecasting) == work_ns
      and timing.work_ns(result.double_buffering) == work_ns
  }

  claim if succeeds {
    result.buffered_records <= setup.buffers * setup.block_records
  }

  // Only an open run can make a setup that passed its check turn out too long.
  claim if not setup.can_merge_extents(runs) { fails SetupError(_) }
  claim if setup.can_merge_extents(runs) and extent.have_ends(runs) { never fails SetupError(_) }
  claim if succeeds { setup.serial_ns_of_extents(result.runs) <= Int.max_value() }

  setup.check_extents(runs)
  var supply = Supply<T, K>.start(runs, setup.fitted_to_extents(runs), blanks, key, read)
  output = if by_window.suits(supply.forecaster.runs, supply.setup) {
    by_window.merge(edit supply, by_window.Tuning {}, blanks, key, read, emit)
  } else {
    by_record.merge(edit supply, blanks, key, read, emit)
  }

  Outcome {
    forecasting: supply.forecaster.timing,
    double_buffering: supply.baseline.timing,
    inputs: supply.memory.inputs,
    runs: proof_only(supply.history().runs),
    output,
    buffered_records: proof_only(supply.memory.records.size),
  }
}
