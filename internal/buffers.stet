// The records in memory: all the buffers, side by side in one allocation.

import ./forecast { Read }

// The record at this position has a smaller key than the one before it, or a key such as NaN that
// has no place in the order.
pub data Unsorted { run: Size, record: Size }

Unsorted is Shown {
  fn text(self) -> Text { "run {@run} is out of order at record {@record}" }
}

type KeyRange<K: Owned> { first: K, last: K }

pub type Buffers<T: Owned, K: Owned> {
  pub readonly records: List<T>,
  block_records: Size,
  last_key_of_run: List<K?>,
  key_ranges: List<KeyRange<K>?>,  // For each buffer, so that choosing among them needs no record.
}

pub fn Buffers.new<T: Copy + Owned, K: Copy + Owned>(
  runs: Size,
  buffers: Size,
  block_records: Size,
  blank: T,
) -> Buffers<T, K> {
  Buffers {
    records: List.filled(buffers * block_records, blank),
    block_records,
    last_key_of_run: List.filled(runs, none),
    key_ranges: List.filled(buffers, none),
  }
}

pub fn Buffers.start_of(self, buffer: Size) -> Size { buffer * @block_records }

pub fn Buffers.first_key(self, buffer: Size) -> read K {
  (@key_ranges[buffer] else panic("a buffer in a chain has been loaded")).first
}

pub fn Buffers.last_key(self, buffer: Size) -> read K {
  (@key_ranges[buffer] else panic("a buffer in a chain has been loaded")).last
}

// Has `fill` load a block, and returns its last key. The order is checked here, before any of the
// block is merged, because the forecast depends on it as much as the output does.
pub fn Buffers.load<T: Owned, K: Ordered + Copy + Owned, E>(
  edit self,
  block: Read,
  buffer: Size,
  key: pure fn(T) -> K,
  fill: fn(Read, edit [T]) fails E,
) -> K fails E | Unsorted {
  start = @start_of(buffer)
  edit records = @records[start..start + block.records]
  fill(block, edit records)

  first_key = key(records[0])
  previous_key = @last_key_of_run[block.run] else first_key
  if count_unsorted(previous_key, records, key) > 0 {
    var index: Size = 0, before = previous_key
    while count_unsorted(before, records[index..index + 1], key) == 0 {
      before = key(records[index])
      index += 1
    }

    fail Unsorted { run: block.run, record: block.first_record + index }
  }

  last_key = key(records[records.size - 1])
  @last_key_of_run[block.run] = last_key
  @key_ranges[buffer] = KeyRange { first: first_key, last: last_key }
  last_key
}

// Counts the records that are out of order. It doesn't stop at the first, so that it's vectorized.
simd fn count_unsorted<T: Owned, K: Ordered + Copy + Owned>(
  previous_key: K,
  records: [T],
  key: pure fn(T) -> K,
) -> Int {
  var last_key = previous_key, count = 0
  for record in records {
    next_key = key(record)

    // A key with a NaN anywhere in it isn't equal to itself.
    count += Int((not last_key <= next_key) | (next_key != next_key))
    last_key = next_key
  }

  count
}
