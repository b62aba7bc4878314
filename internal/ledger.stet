// What the proofs know of the output, and what it means to be a merge. Nothing here is compiled.
//
// Both ways of merging show that each record that they take `is_next`. The rest follows from that.

part proofs/ledger

import ./extent
import ./history { History, Seen, Tag, are_in_order, settled_for_good, stays_settled }

pub spec data Origin { run: Int, position: Int }

// All the records that `emit` has accepted, and where each one came from.
pub spec data Output<T: Owned> { records: List<Seen<T>>, origins: List<Origin> }

// The spec's first rule.
pub spec fn Output.is_merge_of<T: Owned, K: Ordered + Owned>(
  self,
  inputs: [List<Seen<T>>],
  key: pure fn(T) -> K,
) -> Bool {
  // Each record is one of the inputs', unchanged.
  @origins.size == @records.size
    and (every at, origin in @origins {
      0 <= origin.run < inputs.size
        and 0 <= origin.position < inputs[origin.run].size
        and identical(@records[at].value, inputs[origin.run][origin.position].value)
    })
    // None is left out.
    and (every run, input in inputs {
      every position in 0..input.size { @origins.has(Origin { run, position }) }
    })
    // They rise strictly by key, run and position, so none comes out twice.
    and every at in 1..@records.size {
      (a, b) = (@origins[at - 1], @origins[at])
      (a_key, b_key) = (key(inputs[a.run][a.position].value), key(inputs[b.run][b.position].value))
      a_key < b_key
        or (a_key == b_key and (a.run < b.run or (a.run == b.run and a.position < b.position)))
    }
}

// The records that a merge has taken, in order, and how many that is of each run.
pub spec data Ledger<K: Ordered + Owned> { tags: List<Tag<K>>, taken: List<Int> }

internal spec fn Ledger.new(history: History<K>) -> Ledger<K> {
  claim if history.is_valid() { result.is_valid(history) }

  Ledger { tags: [], taken: history.runs.map(_ => 0) }
}

// Whether this is how the merge has to begin, whatever the unread records are.
internal spec fn Ledger.is_valid(self, history: History<K>) -> Bool {
  opaque

  claim if result {
    history.is_valid() and @fits(history) and @tags.size == @taken.sum()
  }

  history.is_valid()
    and @fits(history)
    and @tags.size == @taken.sum()
    and (every tag in @tags { history.has(tag) and history.is_settled(tag) })
    and (every at in 1..@tags.size { @tags[at - 1].precedes(@tags[at]) })
    and every other: Tag<K> {
      if history.has(other) {
        if @has_taken(other) {
          @tags.has(other)
        } else {
          every tag in @tags { tag.precedes(other) }
        }
      }
    }
}

internal spec fn Ledger.fits(self, history: History<K>) -> Bool {
  @taken.size == history.tags.size
    and every run, count in @taken { 0 <= count <= history.tags[run].size }
}

internal spec fn Ledger.has_taken(self, tag: Tag<K>) -> Bool {
  0 <= tag.run < @taken.size and tag.position < @taken[tag.run]
}

// Whether this is the first of all the records that are left, in memory or on a disk.
internal spec fn Ledger.is_next(self, tag: Tag<K>, history: History<K>) -> Bool {
  history.has(tag) and history.is_settled(tag) and not @has_taken(tag) and every other: Tag<K> {
    if history.has(other) and other.precedes(tag) { @has_taken(other) }
  }
}

internal spec fn Ledger.after(self, tag: Tag<K>) -> Ledger<K> {
  if not 0 <= tag.run < @taken.size { return self }
  Ledger { tags: @tags + [tag], taken: @taken.with_item_at(tag.run, tag.position + 1) }
}

// Whether these are the next records of the merge, in order.
internal spec fn Ledger.are_next(self, tags: [Tag<K>], history: History<K>) -> Bool {
  opaque

  are_in_order(tags) and every tag in tags {
    history.has(tag) and history.is_settled(tag) and not @has_taken(tag) and every other: Tag<K> {
      if history.has(other) and other.precedes(tag) { @has_taken(other) or tags.has(other) }
    }
  }
}

// Whether it has taken just these records more than `before` had.
internal spec fn Ledger.adds(self, tags: [Tag<K>], before: Ledger<K>) -> Bool {
  opaque

  claim if result { @tags == before.tags + tags }

  @tags == before.tags + tags
    and @taken.size == before.taken.size
    and (every tag in tags { @has_taken(tag) })
    and every run, count in @taken {
      before.taken[run] <= count
        and every position in before.taken[run]..count { has_record(tags, run, position) }
    }
}

internal spec fn has_record<K: Ordered + Owned>(tags: [Tag<K>], run: Int, position: Int) -> Bool {
  any tag in tags { tag.run == run and tag.position == position }
}

internal spec fn Ledger.after_all(self, tags: [Tag<K>]) -> Ledger<K> {
  last = tags.last() else return self
  @after_all(tags[..tags.size - 1]).after(last)
}

internal spec fn are_records_of<T: Owned, K: Ordered + Owned>(
  tags: [Tag<K>],
  records: [Seen<T>],
  inputs: [List<Seen<T>>],
) -> Bool {
  records.size == tags.size and every at, tag in tags {
    0 <= tag.run < inputs.size
      and 0 <= tag.position < inputs[tag.run].size
      and identical(records[at].value, inputs[tag.run][tag.position].value)
  }
}

internal spec fn Ledger.output<K: Ordered + Owned, T: Owned>(
  self,
  records: [Seen<T>],
) -> Output<T> {
  Output { records, origins: @tags.map(tag => Origin { run: tag.run, position: tag.position }) }
}
