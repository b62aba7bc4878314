// A merge from start to finish. This is the only way in to the merging code from outside the
// folder.
//
// A function with a `proved require` mustn't be `pub`, here or in the modules beside this one. Each
// importer's release would have to prove it again for its own types, and might not be able to.

import ./buffers { Unsorted }
import ./by_record
import ./by_window
import ./forecast { Read }
import ./plan { Run, Setup, SetupError }
import ./supply { Supply }
import ./timing { Timing }

pub data Outcome { forecasting: Timing, double_buffering: Timing }

pub fn run<T: Copy + Owned, K: Ordered + Copy + Owned, E>(
  runs: [Run],
  setup: Setup,
  blank: T,
  key: pure fn(T) -> K,
  read: fn(Read, edit [T]) fails E,
  emit: fn([T]) fails E,
) -> Outcome fails E | SetupError | Unsorted {
  setup.check(runs)
  var supply = Supply<T, K>.start(runs, setup.fitted_to(runs), blank, key, read)
  if by_window.suits(runs, supply.setup) {
    by_window.merge(runs, edit supply, by_window.Tuning {}, blank, key, read, emit)
  } else {
    _ = by_record.merge(runs, edit supply, blank, key, read, emit)
  }

  Outcome { forecasting: supply.forecaster.timing, double_buffering: supply.baseline.timing }
}
