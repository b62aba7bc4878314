// What the proofs know of the records that have been read. Nothing here is compiled.

import ./extent { Extent, have_grown }

// A record or a key in a proof's list. A bare text or list there could be of any length, so it
// couldn't be compared, or given to the caller's `key`.
pub data Seen<T: Owned> { value: T }

internal spec fn all_seen<T: Owned>(values: [T]) -> [Seen<T>] {
  opaque

  claim result.size == values.size
  claim every at, seen in result { identical(seen.value, values[at]) }

  values.map(value => Seen<T> { value })
}

// One record: its key, where it is in its run, and where it was put in `Buffers.records`.
pub spec data Tag<K: Ordered + Owned> {
  key: K,
  run: Int,
  position: Int,
  place: Int,
  ends_block: Bool,
}

// The order of the output: by key, then by run number, and then as they were in the run.
pub spec fn Tag.precedes(self, other: Tag<K>) -> Bool {
  @key < other.key or (@key == other.key and @wins_tie_with(other))
}

pub spec fn Tag.wins_tie_with(self, other: Tag<K>) -> Bool {
  @run < other.run or (@run == other.run and @position < other.position)
}

internal spec fn are_in_order<K: Ordered + Owned>(tags: [Tag<K>]) -> Bool {
  every j in 0..tags.size {
    every i in 0..j { tags[i].precedes(tags[j]) }
  }
}

// For each run, a tag for every record that has been read, even if its buffer has been used again.
pub spec data History<K: Ordered + Owned> { runs: List<Extent>, tags: List<List<Tag<K>>> }

pub spec fn History.is_valid(self) -> Bool {
  @tags.size == @runs.size
    and (every run, tags in @tags {
      tags.size <= @runs[run].records
        and if @runs[run].is_open() { tags.size == @runs[run].records }
    })
    and (every run, tags in @tags {
      every position, tag in tags { tag.run == run and tag.position == position }
    })
    and every tags in @tags {
      every later in 0..tags.size {
        every earlier in 0..later { tags[earlier].key <= tags[later].key }
      }
    }
}

pub spec fn History.has(self, tag: Tag<K>) -> Bool {
  0 <= tag.run < @tags.size
    and 0 <= tag.position < @tags[tag.run].size
    and @tags[tag.run][tag.position] == tag
}

pub spec fn History.may_have_more(self, run: Int) -> Bool {
  0 <= run < @runs.size
    and run < @tags.size
    and (@runs[run].is_open() or @tags[run].size < @runs[run].records)
}

// Whether no record that's still on a disk could come before this one.
pub spec fn History.is_settled(self, tag: Tag<K>) -> Bool {
  @tags.size == @runs.size and every run, tags in @tags {
    if @may_have_more(run) { tags.size > 0 and not tags[tags.size - 1].precedes(tag) }
  }
}

pub spec fn History.extends(self, before: History<K>) -> Bool {
  have_grown(@runs, before.runs) and each_extends(@tags, before.tags)
}

pub spec fn each_extends<T: Exact>(lists: [List<T>], before: [List<T>]) -> Bool {
  lists.size == before.size and every run, list in before {
    list.size <= lists[run].size
      and every position, item in list { identical(lists[run][position], item) }
  }
}

pub spec fn History.last_key(self, run: Int) -> K? {
  if 0 <= run < @tags.size and @tags[run].size > 0 {
    @tags[run][@tags[run].size - 1].key
  } else {
    none
  }
}

internal spec fn History.has_keys_of<K: Ordered + Owned, T: Owned>(
  self,
  inputs: [List<Seen<T>>],
  key: pure fn(T) -> K,
) -> Bool {
  inputs.size == @tags.size and every run, input in inputs {
    input.size == @tags[run].size
      and every position, record in input { @tags[run][position].key == key(record.value) }
  }
}

internal spec fn stays_settled<K: Ordered + Owned>(
  tag: Tag<K>,
  before: History<K>,
  after: History<K>,
) -> Bool {
  after.has(tag) and after.is_settled(tag) and every other: Tag<K> {
    if after.has(other) { before.has(other) or tag.precedes(other) }
  }
}

internal proof fn settled_for_good<K: Ordered + Owned>(
  tag: Tag<K>,
  before: History<K>,
  after: History<K>,
) {
  require before.is_valid(),
    after.is_valid(),
    after.extends(before),
    before.has(tag),
    before.is_settled(tag)
  claim stays_settled(tag, before, after)
}

internal proof fn last_key_rises<K: Ordered + Owned>(
  before: History<K>,
  after: History<K>,
  run: Int,
) {
  require after.is_valid(), after.extends(before)
  claim if before.last_key(run) is some(previous) {
    after.last_key(run) is some(loaded) and previous <= loaded
  }
}
