// The records in memory: all the buffers, side by side in one allocation.

import ./forecast { Read }

// The record at this position has a smaller key than the one before it, or a key such as NaN that
// has no place in the order.
pub data Unsorted { run: Size, record: Size }

Unsorted is Shown {
  fn text(self) -> Text { "run {@run} is out of order at record {@record}" }
}

type KeyRange<K: Owned> { first: K, last: K }

pub type Buffers<T: Owned, K: Owned> {
  pub readonly records: List<T>,
  block_records: Size,
  last_key_of_run: List<K?>,
  key_ranges: List<KeyRange<K>?>,  // For each buffer, so that choosing among them needs no record.
}

internal fn Buffers.new<T: Copy + Owned, K: Copy + Owned>(
  runs: Size,
  buffers: Size,
  block_records: Size,
  blank: T,
) -> Buffers<T, K> {
  claim result.records.size == buffers * block_records

  Buffers {
    records: List.filled(buffers * block_records, blank),
    block_records,
    last_key_of_run: List.filled(runs, none),
    key_ranges: List.filled(buffers, none),
  }
}

internal fn Buffers.start_of(self, buffer: Size) -> Size { buffer * @block_records }

internal fn Buffers.first_key(self, buffer: Size) -> read K {
  (@key_ranges[buffer] else panic("a buffer in a chain has been loaded")).first
}

internal fn Buffers.last_key(self, buffer: Size) -> read K {
  (@key_ranges[buffer] else panic("a buffer in a chain has been loaded")).last
}

// Has `fill` load a block, and returns its last key. The order is checked here, before any of the
// block is merged, because the forecast depends on it as much as the output does.
internal fn Buffers.load<T: Owned, K: Ordered + Copy + Owned, E>(
  edit self,
  block: Read,
  buffer: Size,
  key: pure fn(T) -> K,
  fill: fn(Read, edit [T]) fails E,
) -> K fails E | Unsorted {
  spec from = buffer * old @block_records
  spec to = from + block.records
  spec previous = (old @last_key_of_run)[block.run]

  claim @records.size == old @records.size

  // A block is only accepted if it's in order, after the run's block before it.
  claim if succeeds {
    is_sorted_after(previous, @records[from..to], key)
      and result == key(@records[to - 1])
      and @last_key_of_run[block.run] == result
  }

  // A refusal names the first record that's out of order.
  claim if fails Unsorted(fault) {
    at = from + fault.record - block.first_record
    fault.run == block.run
      and from <= at < to
      and is_sorted_after(previous, @records[from..at], key)
      and not is_sorted_after(previous, @records[from..at + 1], key)
  }

  start = @start_of(buffer)
  edit records = @records[start..start + block.records]
  fill(block, edit records)

  first_key = key(records[0])
  previous_key = @last_key_of_run[block.run] else first_key
  if count_unsorted(previous_key, records, key) > 0 {
    var index: Size = 0, before = previous_key
    while count_unsorted(before, records[index..index + 1], key) == 0 {
      invariant index <= records.size and is_sorted_after(previous_key, records[..index], key)
      invariant identical(before, if index == 0 { previous_key } else { key(records[index - 1]) })

      before = key(records[index])
      index += 1
    }

    fail Unsorted { run: block.run, record: block.first_record + index }
  }

  last_key = key(records[records.size - 1])
  @last_key_of_run[block.run] = last_key
  @key_ranges[buffer] = KeyRange { first: first_key, last: last_key }
  last_key
}

// Counts the records that are out of order. It doesn't stop at the first, so that it's vectorized.
simd fn count_unsorted<T: Owned, K: Ordered + Copy + Owned>(
  previous_key: K,
  records: [T],
  key: pure fn(T) -> K,
) -> Int {
  claim result >= 0
  claim (result == 0) == is_sorted_after(previous_key, records, key)

  var last_key = previous_key, count = 0
  for _at, record in records {
    invariant count >= 0, (count == 0) == is_sorted_after(previous_key, records[.._at], key)
    invariant identical(last_key, if _at == 0 { previous_key } else { key(records[_at - 1]) })

    next_key = key(record)

    // A key with a NaN anywhere in it isn't equal to itself.
    count += Int((not last_key <= next_key) | (next_key != next_key))
    last_key = next_key
  }

  count
}

spec fn is_sorted_after<T: Exact, K: Ordered + Exact>(
  previous: K?,
  records: [T],
  key: pure fn(T) -> K,
) -> Bool {
  every at, record in records {
    key(record) == key(record)
      and if at > 0 {
        key(records[at - 1]) <= key(record)
      } else {
        if previous is some(last) { last <= key(record) }
      }
  }
}
