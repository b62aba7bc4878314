// Merges many sorted runs through a shared pool of buffers. The run whose last loaded key is
// smallest will empty first, so it gets the next spare buffer.
//
// The records are real and the disks are simulated, so a merge also reports how long it would have
// waited for them, beside the same figures for plain double buffering.

pub module

import ./internal/buffers { Buffers }
import ./internal/double_buffering { DoubleBuffering }
import ./internal/forecast { Forecaster }
import ./internal/plan
import ./internal/timing
import ./internal/tournament { Entry, Tournament }

pub type Positive = plan.Positive

pub type Run = plan.Run
pub type Setup = plan.Setup
pub type SetupError = plan.SetupError
pub type Read = forecast.Read
pub type Timing = timing.Timing
pub type Unsorted = buffers.Unsorted

// The same merge, timed with the setup's buffers and with two for each run.
pub data Report { forecasting: Timing, double_buffering: Timing }

// What's left of a run's current block, as positions in `Buffers.records`, and of the run after it.
type Cursor { at: Size = 0, end: Size = 0, records_after: Size }

// How far ahead of a cursor to prefetch, in records. The processor can't follow hundreds of
// streams.
const prefetch_distance = 8

// Merges the runs in order of key. Equal keys come out by run number, and keep their order in a
// run.
// - `blank`: any record, to fill the buffers with at first.
// - `read`: fills all of the slice with a block's records. It's called once for each block, in the
//   order that the simulated disks start on them, so each run is read from front to back.
// - `emit`: receives the output, in slices of 1 to `block_records` records.
//
// A failure of `read` or `emit` ends the merge, and is passed on.
pub fn merge<T: Copy + Owned, K: Ordered + Copy + Owned, E>(
  runs: [Run],
  setup: Setup,
  blank: T,
  key: pure fn(T) -> K,
  read: fn(Read, edit [T]) fails E,
  emit: fn([T]) fails E,
) -> Report fails E | SetupError | Unsorted {
  setup.check(runs)
  fitted = setup.fitted_to(runs)
  var memory = Buffers<T, K>.new(runs.size, fitted.buffers, fitted.block_records, blank)
  var baseline = DoubleBuffering(runs, fitted)
  var forecaster =
    Forecaster<K>.start(runs, fitted, (block, buffer) => memory.load(block, buffer, key, read))

  var cursors = runs.map(run => Cursor { records_after: run.records })
  var first_keys = List<Entry<K>>()
  for run, edit cursor in cursors {
    buffer = forecaster.current_buffer(run) else continue
    cursor.enter_block(memory.start_of(buffer), fitted.block_records)
    first_keys.push(Entry { key: key(memory.records[cursor.at]), run })
  }

  var tree = Tournament<K>.new(first_keys)
  var output = List.filled(fitted.block_records, blank), filled: Size = 0, work_ns = 0
  while tree.winner() is not none {
    (merged, emptied) =
      merge_some(memory.records, edit cursors, edit tree, edit output[filled..], key)
    work_ns += merged * fitted.record_ns
    filled += merged
    if filled == output.size {
      emit(output)
      filled = 0
    }

    run = emptied else continue
    baseline.empty_block(run, work_ns)
    forecaster.empty_block(run, work_ns, (block, buffer) => memory.load(block, buffer, key, read))
    work_ns = 0
    if forecaster.current_buffer(run) is some(buffer) {
      cursors[run].enter_block(memory.start_of(buffer), fitted.block_records)
      tree.advance(run, key(memory.records[cursors[run].at]))
    } else {
      tree.remove(run)
    }
  }

  if filled > 0 { emit(output[..filled]) }
  Report { forecasting: forecaster.timing, double_buffering: baseline.timing }
}

fn Cursor.enter_block(edit self, start: Size, block_records: Size) {
  records = min(block_records, @records_after)
  @at = start
  @end = start + records
  @records_after -= records
}

// The hot loop. Moves records to `output` until that's full or a block is empty. Returns how many
// it moved, and the run of the empty block, whose next key the tree then has to be told.
fn merge_some<T: Copy + Owned, K: Ordered + Copy + Owned>(
  records: [T],
  edit cursors: [Cursor],
  edit tree: Tournament<K>,
  edit output: [T],
  key: pure fn(T) -> K,
) -> (Size, Size?) {
  for moved in 0..output.size {
    run = tree.winner() else panic("the caller stops when the last run has finished")
    edit cursor = cursors[run]
    output[moved] = records[cursor.at]
    cursor.at += 1
    if cursor.at == cursor.end { return (moved + 1, run) }
    records.prefetch(cursor.at + prefetch_distance)
    tree.advance(run, key(records[cursor.at]))
  }

  (output.size, none)
}

// Merges runs that are already in memory, and deals them out to the disks in turn: run 0 is on disk
// 0, run 1 on disk 1, and so on.
pub fn merge_lists<T: Copy + Owned, K: Ordered + Copy + Owned, E>(
  lists: [List<T>],
  setup: Setup,
  key: pure fn(T) -> K,
  emit: fn([T]) fails E,
) -> Report fails E | SetupError | Unsorted {
  disks = setup.disk_read_ns.size
  if disks == 0 and not lists.is_empty() { fail SetupError.no_such_disk(0) }
  runs = List.filled_by(lists.size, run => Run { records: lists[run].size, disk: run % disks })
  any_list = lists.first_where(list => not list.is_empty())
    else return Report { forecasting: Timing {}, double_buffering: Timing {} }

  merge(runs, setup, any_list[0], key, (block, edit into) => {
    source = lists[block.run][block.first_record..]
    for index, edit record in into { record = source[index] }
  }, emit)
}
