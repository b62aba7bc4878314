// The records in memory: all the buffers, side by side in one allocation.

import ./forecast { Read }

// The record at this position has a smaller key than the one before it, or a key such as NaN that
// has no place in the order.
pub data Unsorted { run: Size, record: Size }

Unsorted is Shown {
  fn text(self) -> Text { "run {@run} is out of order at record {@record}" }
}

type KeyRange<K: Owned> { first: K, last: K }

pub type Buffers<T: Owned, K: Owned> {
  pub readonly records: List<T>,
  block_records: Size,
  last_key_of_run: List<K?>,
  key_ranges: List<KeyRange<K>?>,  // For each buffer, so that choosing among them needs no record.
}

pub fn Buffers.new<T: Copy + Owned, K: Copy + Owned>(
  runs: Size,
  buffers: Size,
  block_records: Size,
  blank: T,
) -> Buffers<T, K> {
  Buffers {
    records: List.filled(buffers * block_records, blank),
    block_records,
    last_key_of_run: List.filled(runs, none),
    key_ranges: List.filled(buffers, none),
  }
}

pub fn Buffers.start_of(self, buffer: Size) -> Size { buffer * @block_records }

pub fn Buffers.first_key(self, buffer: Size) -> read K {
  (@key_ranges[buffer] else panic("a buffer in a chain has been loaded")).first
}

pub fn Buffers.last_key(self, buffer: Size) -> read K {
  (@key_ranges[buffer] else panic("a buffer in a chain has been loaded")).last
}

// Has `fill` load a block, and returns its last key. The order is checked here, before any of the
// block is merged, because the forecast depends on it as much as the output does.
pub fn Buffers.load<T: Owned, K: Ordered + Copy + Owned, E>(
  edit self,
  block: Read,
  buffer: Size,
  key: pure fn(T) -> K,
  fill: fn(Read, edit [T]) fails E,
) -> K fails E | Unsorted {
  start = @start_of(buffer)
  edit records = @records[start..start + block.records]
  fill(block, edit records)

  var last_key = @last_key_of_run[block.run] else key(records[0])
  for index, record in records {
    next_key = key(record)

    // A key with a NaN anywhere in it isn't equal to itself.
    if not last_key <= next_key or next_key != next_key {
      fail Unsorted { run: block.run, record: block.first_record + index }
    }

    last_key = next_key
  }

  @last_key_of_run[block.run] = last_key
  @key_ranges[buffer] = KeyRange { first: key(records[0]), last: last_key }
  last_key
}
