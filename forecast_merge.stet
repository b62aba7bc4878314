// Merges many sorted runs through a shared pool of buffers. The run whose last loaded key is
// smallest will empty first, so it gets the next spare buffer.
//
// The records are real and the disks are simulated, so a merge also reports how long it would have
// waited for them, beside the same figures for plain double buffering.

pub module

import ./internal/buffers
import ./internal/extent
import ./internal/forecast
import ./internal/plan
import ./internal/stream
import ./internal/timing
import ./internal/whole_merge

pub type Positive = plan.Positive

pub type Run = plan.Run
pub type Stream = stream.Stream
pub type Setup = plan.Setup
pub type SetupError = plan.SetupError
pub type Read = forecast.Read
pub type Timing = timing.Timing
pub type Unsorted = buffers.Unsorted
pub type BadCount = stream.BadCount

// The same merge, timed with the setup's buffers and with two for each run.
pub data Report { forecasting: Timing, double_buffering: Timing }

// Merges the runs in order of key. Equal keys come out by run number, and keep their order in a
// run.
// - `blank`: a record to fill the buffers with at first. Every place gets a copy, so keep it small.
// - `read`: fills all of the slice with a block's records. It's called once for each block, in the
//   order that the simulated disks start on them, so each run is read from front to back.
// - `emit`: receives the output, in slices of 1 to `block_records` records.
//
// A failure of `read` or `emit` ends the merge, and is passed on.
pub fn merge<T: Copy + Owned, K: Ordered + Copy + Owned, E>(
  runs: [Run],
  setup: Setup,
  blank: T,
  key: pure fn(T) -> K,
  read: fn(Read, edit [T]) fails E,
  emit: fn([T]) fails E,
) -> Report fails E | SetupError | Unsorted {
  outcome = whole_merge.run(
    runs.map(plan.extent_of),
    setup,
    count => List.filled(count, blank),
    record => key_of(record, key),
    (block, edit into) => {
      read(block, edit into)
      block.records
    },
    emit,
  )

  report_of(outcome)
}

// Like `merge`, but a run may leave out its length. `read` fills the slice from the front, and
// returns how many records it put there. Whatever lies beyond those is ignored.
// - A run with no length is offered a whole block each time. Any smaller count ends it, even 0, so
//   wait for a slow source until the slice is full. It's never read again after that.
// - A run with a length has to fill the slice.
//
// Any other count fails with `BadCount`. If a length is missing, all of the setup's buffers are
// allocated, and `:too_long` may come partway through.
pub fn merge_streams<T: Copy + Owned, K: Ordered + Copy + Owned, E>(
  runs: [Stream],
  setup: Setup,
  blank: T,
  key: pure fn(T) -> K,
  read: fn(Read, edit [T]) -> Int fails E,
  emit: fn([T]) fails E,
) -> Report fails E | SetupError | Unsorted | BadCount {
  outcome = whole_merge.run(
    runs.map(stream.extent_of),
    setup,
    count => List.filled(count, blank),
    record => key_of(record, key),
    (block, edit into) => stream.check_count(runs[block.run], block, read(block, edit into)),
    emit,
  )

  report_of(outcome)
}

// Merges runs that are already in memory, and deals them out to the disks in turn: run 0 is on disk
// 0, run 1 on disk 1, and so on.
pub fn merge_lists<T: Copy + Owned, K: Ordered + Copy + Owned, E>(
  lists: [List<T>],
  setup: Setup,
  key: pure fn(T) -> K,
  emit: fn([T]) fails E,
) -> Report fails E | SetupError | Unsorted {
  disks = setup.disk_read_ns.size
  if disks == 0 and not lists.is_empty() { fail SetupError.no_such_disk(0) }
  runs =
    List.filled_by(lists.size, run => extent.Extent { records: lists[run].size, disk: run % disks })
  if lists.all(list => list.is_empty()) {
    return Report { forecasting: Timing {}, double_buffering: Timing {} }
  }

  outcome = whole_merge.run(
    runs,
    setup,
    count => in_turn(lists, count),
    record => key_of(record, key),
    (block, edit into) => {
      source = lists[block.run][block.first_record..]
      for index, edit record in into { record = source[index] }
      block.records
    },
    emit,
  )

  report_of(outcome)
}

// An importer's release may prove the package's claims again. A closure's code would be copied into
// each of those proofs, and one that splits a line is enough to lose them. Here it's just a call.
fn key_of<T: Owned, K: Owned>(record: T, key: pure fn(T) -> K) -> K { key(record) }

// Copies the records in turn, and starts again when they run out. Any one record might be huge, so
// filling the buffers with copies of it could take far more memory than the merge needs.
fn in_turn<T: Copy + Owned>(lists: [List<T>], count: Size) -> List<T> {
  claim result.size == count

  var records = List<T>()
  records.reserve_exact(count)
  for list in lists { records.extend(list.first_items(count - records.size)) }
  for at in 0..count - records.size { records.push(records[at]) }
  records
}

fn report_of<T: Owned>(outcome: whole_merge.Outcome<T>) -> Report {
  Report { forecasting: outcome.forecasting, double_buffering: outcome.double_buffering }
}
