// Merges one record at a time, through a winner tree. This is for the merges that windows don't
// suit, as `by_window.suits` decides: those with four runs or fewer, very short blocks, far more
// runs than a window would have records, or a pool too large for a u32 to index.

part proofs/by_record

import ./buffers { Unsorted }
import ./extent
import ./forecast { Read }
import ./history { Seen, all_seen }
import ./ledger { Ledger, Output, are_records_of, finish, read_more, take_one, within_total }
import ./outlet
import ./plan { SetupError }
import ./supply { Supply, ready_to_merge }
import ./tournament { Entry, Tournament }

// What's left of a run's current block, as positions in `Buffers.records`, and where in the run its
// next block starts.
type Cursor { at: Size = 0, end: Size = 0, next_block: Size = 0 }

// How far ahead of a cursor to prefetch, in records. The processor can't follow hundreds of
// streams.
const prefetch_distance = 8

internal fn merge<T: Copy + Owned, K: Ordered + Copy + Owned, E>(
  edit supply: Supply<T, K>,
  blanks: fn(Size) -> List<T>,
  key: pure fn(T) -> K,
  read: fn(Read, edit [T]) -> Size fails E,
  emit: fn([T]) fails E,
) -> ProofOnly<Output<T>> fails E | SetupError | Unsorted {
  proved require supply.is_fresh(key)
  claim if (old supply).knows_lengths() { never fails SetupError(_) }
  claim if succeeds {
    result.is_merge_of(supply.memory.inputs, key) and supply.is_spent(old supply)
  }

  proof ready_to_merge(supply, key)
  var done: ProofOnly<Ledger<K>> = proof_only(Ledger<K>.new(supply.history()))
  block_records = supply.setup.block_records
  run_count = supply.forecaster.runs.size
  var cursors = List.filled(run_count, Cursor {})
  var first_keys = List<Entry<K>>()
  for run in 0..run_count {
    invariant cursors.size == run_count
    invariant every other, cursor in cursors {
      if other >= run {
        cursor.next_block == 0
      } else {
        supply.history().runs[other].records == 0
          or (cursor.is_at(other, 0, supply) and any entry in first_keys { entry.run == other })
      }
    }

    invariant every entry in first_keys {
      entry.run < run
        and supply.history().tags[entry.run].size > 0
        and entry.key == supply.history().tags[entry.run][0].key
    }

    invariant every j in 0..first_keys.size {
      every i in 0..j { first_keys[i].run != first_keys[j].run }
    }

    prove supply.has_current_block(run)
    buffer = supply.forecaster.current_buffer(run) else continue
    prove supply.history().has(supply.history().tags[run][0])
    edit cursor = cursors[run]
    cursor.enter_block(supply.memory.start_of(buffer), block_records, supply.records_in(run))
    first_keys.push(Entry { key: key(supply.memory.records[cursor.at]), run })
  }

  var tree = Tournament<K>.new(first_keys)
  var output = blanks(block_records), filled: Size = 0, merged: Size = 0
  var sent: ProofOnly<List<Seen<T>>> = proof_only([])
  while tree.winner() is not none {
    invariant supply.is_ready(key)
      and extent.have_grown(supply.history().runs, (old supply).history().runs)
      and supply.setup == old supply.setup
    invariant done.is_valid(supply.history())
      and supply.timed_records <= merged
      and merged == done.tags.size
    invariant cursors.size == run_count
      and every other: Size { is_tracked(other, cursors, tree, done, supply) }

    // Each record that was taken has either been emitted, or is waiting in `output`.
    invariant filled < output.size
      and are_records_of(done.tags, sent + all_seen(output[..filled]), supply.memory.inputs)
    invariant tree.winner() is not none or supply.timed_records == merged
    decreases Size.largest() - merged

    proof ready_to_merge(supply, key)
    (moved, emptied) = merge_some(
      supply.memory.records,
      edit cursors,
      edit tree,
      edit output[filled..],
      key,
      edit done,
      proof_only(supply),
    )
    proof within_total(done, supply.history())
    merged += moved
    filled += moved
    if filled == output.size {
      outlet.send(output, edit sent, emit)
      filled = 0
    }

    run = emptied else continue
    spec before = supply
    supply.empty_block(run, merged, key, read)
    proof read_more(done, before.history(), supply.history())
    prove every other: Size {
      other == run or is_tracked(other, cursors, tree, done, supply)
    }

    enter_next_block(supply, run, edit cursors, edit tree, key, done)
  }

  if filled > 0 { outlet.send(output[..filled], edit sent, emit) }

  proof finish(done, supply.history(), sent, supply.memory.inputs, key)
  proof_only(done.output(sent))
}

// Moves on to the run's next block, or takes the run out of the tree if it has none.
fn enter_next_block<T: Owned, K: Ordered + Copy + Owned>(
  supply: Supply<T, K>,
  run: Size,
  edit cursors: [Cursor],
  edit tree: Tournament<K>,
  key: pure fn(T) -> K,
  done: ProofOnly<Ledger<K>>,
) {
  proved require supply.is_ready(key)
    and done.fits(supply.history())
    and cursors.size == supply.fronts.size
  proved require run < cursors.size
    and tree.key_of(run) is not none
    and done.taken[run] == supply.fronts[run]
  proved require cursors[run].next_block == supply.fronts[run]
  proved require every other: Size {
    other == run or is_tracked(other, cursors, tree, done, supply)
  }

  claim every other: Size { is_tracked(other, cursors, tree, done, supply) }

  proof ready_to_merge(supply, key)
  prove supply.has_current_block(run)
  if supply.forecaster.current_buffer(run) is some(buffer) {
    prove supply.history().has(supply.history().tags[run][supply.fronts[run]])
    cursors[run].enter_block(
      supply.memory.start_of(buffer),
      supply.setup.block_records,
      supply.records_in(run),
    )
    tree.advance(run, key(supply.memory.records[cursors[run].at]))
  } else {
    tree.remove(run)
  }
}

fn Cursor.enter_block(edit self, start: Size, block_records: Size, run_records: Size) {
  records = min(block_records, run_records - @next_block)
  @at = start
  @end = start + records
  @next_block += records
}

// The hot loop. Moves records to `output` until that's full or a block is empty. Returns how many
// it moved, and the run of the empty block, whose next key the tree then has to be told.
fn merge_some<T: Copy + Owned, K: Ordered + Copy + Owned>(
  records: [T],
  edit cursors: [Cursor],
  edit tree: Tournament<K>,
  edit output: [T],
  key: pure fn(T) -> K,
  edit done: ProofOnly<Ledger<K>>,
  supply: ProofOnly<Supply<T, K>>,
) -> (Size, Size?) {
  spec known = supply.history()
  spec earlier = old done.tags
  proved require identical(records, supply.memory.records) and supply.has_unmerged_keys(key)
  proved require every run in 0..supply.fronts.size { supply.has_current_block(run) }
  proved require done.is_valid(known) and cursors.size == supply.fronts.size
  proved require every run: Size { is_tracked(run, cursors, tree, done, supply) }
  claim done.is_valid(known) and min(1, output.size) <= result.0 <= output.size
  claim earlier.is_prefix_of(done.tags)
    and are_records_of(
      done.tags[earlier.size..],
      all_seen(output[..result.0]),
      supply.memory.inputs,
    )
  claim every run: Size {
    run == result.1 or is_tracked(run, cursors, tree, done, supply)
  }

  claim if result.1 is some(run) {
    supply.can_empty(run)
      and done.taken[run] == supply.block_end(run)
      and tree.key_of(run) is not none
      and cursors[run].next_block == supply.block_end(run)
  }

  for moved in 0..output.size {
    invariant done.is_valid(known) and earlier.is_prefix_of(done.tags)
    invariant are_records_of(
      done.tags[earlier.size..],
      all_seen(output[..moved]),
      supply.memory.inputs,
    )
    invariant every other: Size { is_tracked(other, cursors, tree, done, supply) }

    run = tree.winner() else panic("the caller stops when the last run has finished")
    prove is_tracked(run, cursors, tree, done, supply) and supply.has_current_block(run)
    spec tag = known.tags[run][done.taken[run]]
    proof {
      winner_is_next(run, cursors, tree, done, supply)
      take_one(done, tag, known)
    }

    done = proof_only(done.after(tag))
    edit cursor = cursors[run]
    output[moved] = records[cursor.at]
    cursor.at += 1
    if cursor.at == cursor.end { return (moved + 1, run) }
    prove known.has(known.tags[run][tag.position + 1])
    records.prefetch(cursor.at + prefetch_distance)
    tree.advance(run, key(records[cursor.at]))
  }

  (output.size, none)
}
