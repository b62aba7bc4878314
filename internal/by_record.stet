// Merges one record at a time, through a winner tree. This is for blocks that are too short, or
// runs that are too many, for by_window.stet.

import ./buffers { Unsorted }
import ./forecast { Read }
import ./plan { Run }
import ./supply { Supply }
import ./tournament { Entry, Tournament }

// What's left of a run's current block, as positions in `Buffers.records`, and of the run after it.
type Cursor { at: Size = 0, end: Size = 0, records_after: Size }

// How far ahead of a cursor to prefetch, in records. The processor can't follow hundreds of
// streams.
const prefetch_distance = 8

internal fn merge<T: Copy + Owned, K: Ordered + Copy + Owned, E>(
  runs: [Run],
  edit supply: Supply<T, K>,
  blank: T,
  key: pure fn(T) -> K,
  read: fn(Read, edit [T]) fails E,
  emit: fn([T]) fails E,
) fails E | Unsorted {
  block_records = supply.setup.block_records
  var cursors = runs.map(run => Cursor { records_after: run.records })
  var first_keys = List<Entry<K>>()
  for run, edit cursor in cursors {
    buffer = supply.forecaster.current_buffer(run) else continue
    cursor.enter_block(supply.memory.start_of(buffer), block_records)
    first_keys.push(Entry { key: key(supply.memory.records[cursor.at]), run })
  }

  var tree = Tournament<K>.new(first_keys)
  var output = List.filled(block_records, blank), filled: Size = 0, merged: Size = 0
  while tree.winner() is not none {
    (moved, emptied) =
      merge_some(supply.memory.records, edit cursors, edit tree, edit output[filled..], key)
    merged += moved
    filled += moved
    if filled == output.size {
      emit(output)
      filled = 0
    }

    run = emptied else continue
    supply.empty_block(run, merged, key, read)
    if supply.forecaster.current_buffer(run) is some(buffer) {
      cursors[run].enter_block(supply.memory.start_of(buffer), block_records)
      tree.advance(run, key(supply.memory.records[cursors[run].at]))
    } else {
      tree.remove(run)
    }
  }

  if filled > 0 { emit(output[..filled]) }
}

fn Cursor.enter_block(edit self, start: Size, block_records: Size) {
  records = min(block_records, @records_after)
  @at = start
  @end = start + records
  @records_after -= records
}

// The hot loop. Moves records to `output` until that's full or a block is empty. Returns how many
// it moved, and the run of the empty block, whose next key the tree then has to be told.
fn merge_some<T: Copy + Owned, K: Ordered + Copy + Owned>(
  records: [T],
  edit cursors: [Cursor],
  edit tree: Tournament<K>,
  edit output: [T],
  key: pure fn(T) -> K,
) -> (Size, Size?) {
  for moved in 0..output.size {
    run = tree.winner() else panic("the caller stops when the last run has finished")
    edit cursor = cursors[run]
    output[moved] = records[cursor.at]
    cursor.at += 1
    if cursor.at == cursor.end { return (moved + 1, run) }
    records.prefetch(cursor.at + prefetch_distance)
    tree.advance(run, key(records[cursor.at]))
  }

  (output.size, none)
}
