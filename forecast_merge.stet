// Merges many sorted runs through a shared pool of buffers. The run whose last loaded key is
// smallest will empty first, so it gets the next spare buffer.
//
// The records are real and the disks are simulated, so a merge also reports how long it would have
// waited for them, beside the same figures for plain double buffering.

pub module

import ./internal/buffers
import ./internal/forecast
import ./internal/plan
import ./internal/timing
import ./internal/whole_merge

pub type Positive = plan.Positive

pub type Run = plan.Run
pub type Setup = plan.Setup
pub type SetupError = plan.SetupError
pub type Read = forecast.Read
pub type Timing = timing.Timing
pub type Unsorted = buffers.Unsorted

// The same merge, timed with the setup's buffers and with two for each run.
pub data Report { forecasting: Timing, double_buffering: Timing }

// Merges the runs in order of key. Equal keys come out by run number, and keep their order in a
// run.
// - `blank`: any record, to fill the buffers with at first.
// - `read`: fills all of the slice with a block's records. It's called once for each block, in the
//   order that the simulated disks start on them, so each run is read from front to back.
// - `emit`: receives the output, in slices of 1 to `block_records` records.
//
// A failure of `read` or `emit` ends the merge, and is passed on.
pub fn merge<T: Copy + Owned, K: Ordered + Copy + Owned, E>(
  runs: [Run],
  setup: Setup,
  blank: T,
  key: pure fn(T) -> K,
  read: fn(Read, edit [T]) fails E,
  emit: fn([T]) fails E,
) -> Report fails E | SetupError | Unsorted {
  outcome = whole_merge.run(runs, setup, blank, key, read, emit)
  Report { forecasting: outcome.forecasting, double_buffering: outcome.double_buffering }
}

// Merges runs that are already in memory, and deals them out to the disks in turn: run 0 is on disk
// 0, run 1 on disk 1, and so on.
pub fn merge_lists<T: Copy + Owned, K: Ordered + Copy + Owned, E>(
  lists: [List<T>],
  setup: Setup,
  key: pure fn(T) -> K,
  emit: fn([T]) fails E,
) -> Report fails E | SetupError | Unsorted {
  disks = setup.disk_read_ns.size
  if disks == 0 and not lists.is_empty() { fail SetupError.no_such_disk(0) }
  runs = List.filled_by(lists.size, run => Run { records: lists[run].size, disk: run % disks })
  any_list = lists.first_where(list => not list.is_empty())
    else return Report { forecasting: Timing {}, double_buffering: Timing {} }

  merge(runs, setup, any_list[0], key, (block, edit into) => {
    source = lists[block.run][block.first_record..]
    for index, edit record in into { record = source[index] }
  }, emit)
}
