// The records in memory: all the buffers, side by side in one allocation.

part proofs/buffers

import ./extent { Extent }
import ./forecast { Read }
import ./history { History, Seen, Tag, all_seen }

// The record at this position has a smaller key than the one before it, or a key such as NaN that
// has no place in the order.
pub data Unsorted { run: Size, record: Size }

Unsorted is Shown {
  fn text(self) -> Text { "run {@run} is out of order at record {@record}" }
}

type KeyRange<K: Owned> { first: K, last: K }

pub type Buffers<T: Owned, K: Ordered + Owned> {
  pub readonly records: List<T>,
  pub readonly block_records: Size,
  last_key_of_run: List<K?>,
  key_ranges: List<KeyRange<K>?>,  // For each buffer, so that choosing among them needs no record.
  pub readonly blocks: ProofOnly<List<Read?>>,  // What each buffer holds.
  pub readonly inputs: ProofOnly<List<List<Seen<T>>>>,  // All that `read` has given of each run.
  pub readonly history: ProofOnly<History<K>>,
  pub readonly last_count: ProofOnly<Size> = proof_only(0),  // What `read` last answered.
}
  claim @records.size == @blocks.size * @block_records and @key_ranges.size == @blocks.size
  claim @history.is_valid()
    and @inputs.size == @history.tags.size
    and @last_key_of_run.size == @inputs.size
  claim every run, tags in @history.tags {
    @inputs[run].size == tags.size and @last_key_of_run[run] == @history.last_key(run)
  }
  // A block's records stay where they were put, until their buffer is loaded again.
  claim every buffer, held in @blocks {
    if held is some(block) {
      block.run < @inputs.size
        and 0 < block.records <= @block_records
        and (buffer + 1) * @block_records <= @records.size
        and is_laid_out(block, buffer * @block_records, @history.tags[block.run])
        and @key_ranges[buffer] is some(range)
        and range.first == @history.tags[block.run][block.first_record].key
        and range.last == @history.tags[block.run][block.first_record + block.records - 1].key
        and every position in block.first_record..block.first_record + block.records {
          identical(
            @inputs[block.run][position].value,
            @records[buffer * @block_records + position - block.first_record],
          )
        }
    }
  }

internal fn Buffers.new<T: Copy + Owned, K: Ordered + Copy + Owned>(
  runs: [Extent],
  buffers: Size,
  block_records: Size,
  blanks: fn(Size) -> List<T>,
) -> Buffers<T, K> {
  proved require extent.are_unread(runs)
  claim result.records.size == buffers * block_records
  claim result.blocks.size == buffers and result.block_records == block_records
  claim result.history.runs == runs and every tags in result.history.tags { tags.is_empty() }

  Buffers {
    records: blanks(buffers * block_records),
    block_records,
    last_key_of_run: List.filled(runs.size, none),
    key_ranges: List.filled(buffers, none),
    blocks: proof_only(List.filled(buffers, none)),
    inputs: proof_only(runs.map(_ => nothing<Seen<T>>())),
    history: proof_only(History<K> { runs, tags: runs.map(_ => nothing<Tag<K>>()) }),
  }
}

internal fn Buffers.start_of(self, buffer: Size) -> Size { buffer * @block_records }

internal fn Buffers.first_key(self, buffer: Size) -> read K {
  (@key_ranges[buffer] else panic("a buffer in a chain has been loaded")).first
}

internal fn Buffers.last_key(self, buffer: Size) -> read K {
  (@key_ranges[buffer] else panic("a buffer in a chain has been loaded")).last
}

// Has `fill` load a block of `file`. Returns what's then known of that run, and the block's last
// key if it has any records. The order is checked here, before any of the block is merged, because
// the forecast depends on it as much as the output does. Each call of `key` here counts toward the
// seven that peek.stet adds up.
internal fn Buffers.load<T: Owned, K: Ordered + Copy + Owned, E>(
  edit self,
  block: Read,
  buffer: Size,
  file: Extent,
  key: pure fn(T) -> K,
  fill: fn(Read, edit [T]) -> Size fails E,
) -> (Extent, K?) fails E | Unsorted {
  proved require @can_load(block, buffer) and @is_keyed_by(key) and file == @history.runs[block.run]

  // A run that has ended is never read again.
  proved require @history.may_have_more(block.run)
  claim @records.size == old @records.size and @block_records == old @block_records
  claim if succeeds { result.0.follows_read(file, block.records, @last_count) }
  claim if succeeds {
    @has_added(Read { ..block, records: @last_count }, buffer, result.0, old self)
  }

  claim if succeeds { @is_keyed_by(key) }
  claim if succeeds {
    result.1 == if @last_count > 0 { @history.last_key(block.run) } else { none }
  }

  claim if succeeds {
    every run in 0..@inputs.size {
      run == block.run or @history.last_key(run) == (old @history).last_key(run)
    }
  }

  // A block is only refused if what `fill` counted is out of order.
  claim if fails Unsorted(fault) {
    given = @records[buffer * @block_records..buffer * @block_records + @last_count]
    fault.run == block.run and not is_sorted_after((old @history).last_key(block.run), given, key)
  }

  start = @start_of(buffer)
  @blocks = proof_only(@blocks.with_item_at(buffer, none))
  count = fill(block, edit @records[start..start + block.records])
  @last_count = proof_only(count)
  found = file.after_read(block.records, count)
  if count == 0 {
    @history =
      proof_only(History { ..@history, runs: @history.runs.with_item_at(block.run, found) })
    return (found, none)
  }

  records = @records[start..start + count]
  keys = check_order(block, @last_key_of_run[block.run], records, key)
  range = KeyRange { first: key(records[0]), last: key(records[records.size - 1]) }
  @note_block(Read { ..block, records: count }, buffer, range, keys, proof_only(found))
  (found, range.last)
}

fn Buffers.note_block<T: Owned, K: Ordered + Copy + Owned>(
  edit self,
  block: Read,
  buffer: Size,
  range: KeyRange<K>,
  keys: ProofOnly<List<Seen<K>>>,
  found: ProofOnly<Extent>,
) {
  spec from = buffer * old @block_records
  proved require @can_load(block, buffer) and keys.size == block.records
  proved require if @history.runs[block.run].is_open() {
    found.disk == @history.runs[block.run].disk
      and found.records == block.first_record + block.records
  } else {
    found == @history.runs[block.run]
  }

  proved require range.first == keys[0].value and range.last == keys[keys.size - 1].value
  proved require if @last_key_of_run[block.run] is some(previous) { previous <= keys[0].value }
  proved require every at in 1..keys.size { keys[at - 1].value <= keys[at].value }
  claim identical(@records, old @records) and @block_records == old @block_records
  claim @last_count == old @last_count
  claim @has_added(block, buffer, found, old self) and @last_key_of_run[block.run] == range.last
  claim every position in block.first_record..@inputs[block.run].size {
    at = position - block.first_record
    identical(@inputs[block.run][position].value, @records[from + at])
      and @history.tags[block.run][position].key == keys[at].value
  }

  @last_key_of_run[block.run] = range.last
  @key_ranges[buffer] = range

  proof buffers_are_apart(@blocks.size, @block_records, buffer)
  spec tags = with_block(@history.tags[block.run], block.run, from, keys)
  proof neighbors_give_order(tags)
  @blocks = proof_only(@blocks.with_item_at(buffer, block))
  @inputs = proof_only(with_records(@inputs, block.run, @records[from..from + block.records]))
  @history = proof_only(
    History<K> {
      runs: @history.runs.with_item_at(block.run, found),
      tags: @history.tags.with_item_at(block.run, tags),
    }
  )
}

// Returns the records' keys, for proofs. `previous` is the last key of the run's block before.
fn check_order<T: Owned, K: Ordered + Copy + Owned>(
  block: Read,
  previous: K?,
  records: [T],
  key: pure fn(T) -> K,
) -> ProofOnly<List<Seen<K>>> fails Unsorted {
  // A block is refused if and only if it's out of order, and by the first record that's at fault.
  claim succeeds == is_sorted_after(previous, records, key)
  claim if fails Unsorted(fault) {
    at = fault.record - block.first_record
    fault.run == block.run
      and 0 <= at < records.size
      and is_sorted_after(previous, records[..at], key)
      and not is_sorted_after(previous, records[..at + 1], key)
  }

  claim if succeeds { are_keys_of(result, records, key) }

  previous_key = previous else key(records[0])
  (unsorted, keys) = count_unsorted(previous_key, records, key)
  if unsorted == 0 { return keys }

  var index: Size = 0, before = previous_key
  while count_unsorted(before, records[index..index + 1], key).0 == 0 {
    invariant index <= records.size and is_sorted_after(previous_key, records[..index], key)
    invariant identical(before, if index == 0 { previous_key } else { key(records[index - 1]) })

    before = key(records[index])
    index += 1
  }

  fail Unsorted { run: block.run, record: block.first_record + index }
}

// Counts the records that are out of order. It doesn't stop at the first, so that it's vectorized.
// Proofs also get the records' keys.
simd fn count_unsorted<T: Owned, K: Ordered + Copy + Owned>(
  previous_key: K,
  records: [T],
  key: pure fn(T) -> K,
) -> (Int, ProofOnly<List<Seen<K>>>) {
  claim result.0 >= 0
  claim (result.0 == 0) == is_sorted_after(previous_key, records, key)
  claim are_keys_of(result.1, records, key)

  var last_key = previous_key, count = 0
  var keys: ProofOnly<List<Seen<K>>> = proof_only([])
  for _at, record in records {
    invariant identical(last_key, if _at == 0 { previous_key } else { key(records[_at - 1]) })

    next_key = key(record)
    keys = proof_only(keys + [Seen { value: next_key }])

    // A key with a NaN anywhere in it isn't equal to itself.
    count += Int((not last_key <= next_key) | (next_key != next_key))
    last_key = next_key
  }

  (count, keys)
}

spec fn is_sorted_after<T: Exact, K: Ordered + Exact>(
  previous: K?,
  records: [T],
  key: pure fn(T) -> K,
) -> Bool {
  every at, record in records {
    key(record) == key(record)
      and if at > 0 {
        key(records[at - 1]) <= key(record)
      } else {
        if previous is some(last) { last <= key(record) }
      }
  }
}
