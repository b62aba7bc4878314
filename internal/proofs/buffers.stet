// How the buffers' records are tied to their tags.

part of buffers

internal spec fn Buffers.extends(self, before: Buffers<T, K>) -> Bool {
  @history.extends(before.history) and history.each_extends(@inputs, before.inputs)
}

// Facts about `key` are opaque, so that a proof that only passes one on doesn't search through an
// importer's code. A JSON decoder there is enough to use up its steps.
internal spec fn Buffers.is_keyed_by(self, key: pure fn(T) -> K) -> Bool {
  opaque

  @history.has_keys_of(@inputs, key)
}

// Whether a run's tags have this block's records side by side, from `start` on.
internal spec fn is_laid_out<K: Ordered + Owned>(block: Read, start: Int, tags: [Tag<K>]) -> Bool {
  end = block.first_record + block.records
  end <= tags.size and every position in block.first_record..end {
    tags[position].place == start + position - block.first_record
      and tags[position].ends_block == (position == end - 1)
  }
}

spec fn nothing<T: Exact>() -> [T] { [] }

// A run's tags, after a block with these keys has been loaded at `start`.
spec fn with_block<K: Ordered + Owned>(
  tags: [Tag<K>],
  run: Int,
  start: Int,
  keys: [Seen<K>],
) -> [Tag<K>] {
  opaque

  claim result.size == tags.size + keys.size
  claim every position, tag in result {
    at = position - tags.size
    tag
      == if at < 0 {
        tags[position]
      } else {
        Tag<K> {
          key: keys[at].value,
          run,
          position,
          place: start + at,
          ends_block: at == keys.size - 1,
        }
      }
  }

  tags + range_list(0, keys.size).map(at => Tag<K> {
    key: keys[at].value,
    run,
    position: tags.size + at,
    place: start + at,
    ends_block: at == keys.size - 1,
  })
}

spec fn with_records<T: Owned>(
  inputs: [List<Seen<T>>],
  run: Size,
  records: [T],
) -> [List<Seen<T>>] {
  require run < inputs.size

  inputs.with_item_at(run, inputs[run] + all_seen(records))
}

spec fn are_keys_of<T: Owned, K: Ordered + Owned>(
  keys: [Seen<K>],
  records: [T],
  key: pure fn(T) -> K,
) -> Bool {
  keys.size == records.size and every at, record in records { keys[at].value == key(record) }
}

// Whether this is the run's next block, and fits the buffer.
internal spec fn Buffers.can_load(self, block: Read, buffer: Size) -> Bool {
  buffer < @blocks.size
    and 0 < block.records <= @block_records
    and block.run < @inputs.size
    and block.first_record == @history.tags[block.run].size
    and (@history.runs[block.run].is_open()
      or block.first_record + block.records <= @history.runs[block.run].records)
}

internal spec fn Buffers.has_added(
  self,
  block: Read,
  buffer: Size,
  found: Extent,
  before: Buffers<T, K>,
) -> Bool {
  @extends(before)
    and buffer < before.blocks.size
    and @blocks == before.blocks.with_item_at(buffer, if block.records > 0 { block } else { none })
    and block.run < before.history.runs.size
    and @history.runs == before.history.runs.with_item_at(block.run, found)
    and every run, tags in @history.tags {
      tags.size == before.history.tags[run].size + if run == block.run { block.records } else { 0 }
    }
}

proof fn buffers_are_apart(count: Int, size: Size, buffer: Size) {
  require buffer < count
  claim (buffer + 1) * size <= count * size
  claim every other in 0..count {
    other == buffer or (other + 1) * size <= buffer * size or (buffer + 1) * size <= other * size
  }
}

proof fn neighbors_give_order<K: Ordered + Owned>(tags: [Tag<K>]) {
  require every at in 1..tags.size { tags[at - 1].key <= tags[at].key }
  claim every later in 0..tags.size {
    every earlier in 0..later { tags[earlier].key <= tags[later].key }
  }

  if tags.size > 1 { neighbors_give_order(tags[..tags.size - 1]) }
}
