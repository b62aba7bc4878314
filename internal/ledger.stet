// What the proofs know of the output, and what it means to be a merge. Nothing here is compiled.
//
// Both ways of merging show that each record that they take `is_next`. The rest follows from that.

import ./history { History, Tag, are_in_order, settled_for_good, stays_settled }
import ./plan

pub spec data Origin { run: Int, position: Int }

// All the records that `emit` has accepted, and where each one came from.
pub spec data Output<T: Owned> { records: List<T>, origins: List<Origin> }

// The spec's first rule.
pub spec fn Output.is_merge_of<T: Owned, K: Ordered + Owned>(
  self,
  inputs: [List<T>],
  key: pure fn(T) -> K,
) -> Bool {
  // Each record is one of the inputs', unchanged.
  @origins.size == @records.size
    and (every at, origin in @origins {
      0 <= origin.run < inputs.size
        and 0 <= origin.position < inputs[origin.run].size
        and identical(@records[at], inputs[origin.run][origin.position])
    })
    // None is left out.
    and (every run, input in inputs {
      every position in 0..input.size { @origins.has(Origin { run, position }) }
    })
    // They rise strictly by key, run and position, so none comes out twice.
    and every at in 1..@records.size {
      (a, b) = (@origins[at - 1], @origins[at])
      (a_key, b_key) = (key(inputs[a.run][a.position]), key(inputs[b.run][b.position]))
      a_key < b_key
        or (a_key == b_key and (a.run < b.run or (a.run == b.run and a.position < b.position)))
    }
}

// The records that a merge has taken, in order, and how many that is of each run.
pub spec data Ledger<K: Ordered + Owned> { tags: List<Tag<K>>, taken: List<Int> }

internal spec fn Ledger.new(history: History<K>) -> Ledger<K> {
  claim if history.is_valid() { result.is_valid(history) }

  Ledger { tags: [], taken: history.runs.map(_ => 0) }
}

// Whether this is how the merge has to begin, whatever the unread records are.
internal spec fn Ledger.is_valid(self, history: History<K>) -> Bool {
  opaque

  claim if result {
    history.is_valid() and @fits(history) and @tags.size == @taken.sum()
  }

  history.is_valid()
    and @fits(history)
    and @tags.size == @taken.sum()
    and (every tag in @tags { history.has(tag) and history.is_settled(tag) })
    and (every at in 1..@tags.size { @tags[at - 1].precedes(@tags[at]) })
    and every other: Tag<K> {
      if history.has(other) {
        if @has_taken(other) {
          @tags.has(other)
        } else {
          every tag in @tags { tag.precedes(other) }
        }
      }
    }
}

internal spec fn Ledger.fits(self, history: History<K>) -> Bool {
  @taken.size == history.tags.size
    and every run, count in @taken { 0 <= count <= history.tags[run].size }
}

internal spec fn Ledger.has_taken(self, tag: Tag<K>) -> Bool {
  0 <= tag.run < @taken.size and tag.position < @taken[tag.run]
}

// Whether this is the first of all the records that are left, in memory or on a disk.
internal spec fn Ledger.is_next(self, tag: Tag<K>, history: History<K>) -> Bool {
  history.has(tag) and history.is_settled(tag) and not @has_taken(tag) and every other: Tag<K> {
    if history.has(other) and other.precedes(tag) { @has_taken(other) }
  }
}

internal spec fn Ledger.after(self, tag: Tag<K>) -> Ledger<K> {
  if not 0 <= tag.run < @taken.size { return self }
  Ledger { tags: @tags + [tag], taken: @taken.with_item_at(tag.run, tag.position + 1) }
}

internal proof fn take_next<K: Ordered + Owned>(
  ledger: Ledger<K>,
  tag: Tag<K>,
  history: History<K>,
) {
  require ledger.is_valid(history), ledger.is_next(tag, history)
  claim tag.position == ledger.taken[tag.run]
  claim ledger.after(tag).is_valid(history)

  prove history.has(history.tags[tag.run][ledger.taken[tag.run]])
  prove tag.position == ledger.taken[tag.run]

  unfold ledger.is_valid(history)
  unfold ledger.after(tag).is_valid(history)
}

internal proof fn read_more<K: Ordered + Owned>(
  ledger: Ledger<K>,
  before: History<K>,
  after: History<K>,
) {
  require ledger.is_valid(before), after.is_valid(), after.extends(before)
  claim ledger.is_valid(after)

  unfold ledger.is_valid(before)
  prove every tag in ledger.tags { stays_settled(tag, before, after) } by {
    settled_for_good(tag, before, after)
  }

  unfold ledger.is_valid(after)
}

// Whether these are the next records of the merge, in order.
internal spec fn Ledger.are_next(self, tags: [Tag<K>], history: History<K>) -> Bool {
  opaque

  are_in_order(tags) and every tag in tags {
    history.has(tag) and history.is_settled(tag) and not @has_taken(tag) and every other: Tag<K> {
      if history.has(other) and other.precedes(tag) { @has_taken(other) or tags.has(other) }
    }
  }
}

// Whether it has taken just these records more than `before` had.
internal spec fn Ledger.adds(self, tags: [Tag<K>], before: Ledger<K>) -> Bool {
  opaque

  claim if result { @tags == before.tags + tags }

  @tags == before.tags + tags
    and @taken.size == before.taken.size
    and (every tag in tags { @has_taken(tag) })
    and every run, count in @taken {
      before.taken[run] <= count
        and every position in before.taken[run]..count { has_record(tags, run, position) }
    }
}

internal spec fn has_record<K: Ordered + Owned>(tags: [Tag<K>], run: Int, position: Int) -> Bool {
  any tag in tags { tag.run == run and tag.position == position }
}

internal spec fn Ledger.after_all(self, tags: [Tag<K>]) -> Ledger<K> {
  last = tags.last() else return self
  @after_all(tags[..tags.size - 1]).after(last)
}

internal proof fn take_all<K: Ordered + Owned>(
  ledger: Ledger<K>,
  tags: [Tag<K>],
  history: History<K>,
) {
  require ledger.is_valid(history), ledger.are_next(tags, history)
  decreases tags.size
  claim ledger.after_all(tags).is_valid(history) and ledger.after_all(tags).adds(tags, ledger)

  if tags.is_empty() { return }
  count = tags.size - 1
  so_far = ledger.after_all(tags[..count])
  first_are_next(ledger, tags, count, history)
  take_all(ledger, tags[..count], history)
  rest_are_next(ledger, so_far, tags, count, history)
  unfold so_far.are_next(tags[count..], history)
  prove tags[count..] == [tags[count]]
  take_next(so_far, tags[count], history)
  prove so_far.after(tags[count]).adds([tags[count]], so_far)
  adds_up(ledger, so_far, so_far.after(tags[count]), tags[..count], [tags[count]])
  prove tags[..count] + [tags[count]] == tags
}

internal proof fn first_are_next<K: Ordered + Owned>(
  ledger: Ledger<K>,
  tags: [Tag<K>],
  count: Int,
  history: History<K>,
) {
  require ledger.are_next(tags, history), 0 <= count <= tags.size
  claim ledger.are_next(tags[..count], history)

  unfold ledger.are_next(tags, history)
  prove every at in 0..count { tags[..count].has(tags[at]) }
  unfold ledger.are_next(tags[..count], history)
}

internal proof fn rest_are_next<K: Ordered + Owned>(
  before: Ledger<K>,
  after: Ledger<K>,
  tags: [Tag<K>],
  count: Int,
  history: History<K>,
) {
  require before.are_next(tags, history), 0 <= count <= tags.size, after.adds(tags[..count], before)
  claim after.are_next(tags[count..], history)

  unfold before.are_next(tags, history)
  unfold after.adds(tags[..count], before)
  prove every at in 0..count {
    after.has_taken(tags[..count][at]) and after.has_taken(tags[at])
  }

  prove every at in count..tags.size {
    tags[count..].has(tags[at]) and not has_record(tags[..count], tags[at].run, tags[at].position)
  }

  unfold after.are_next(tags[count..], history)
}

internal proof fn still_next<K: Ordered + Owned>(
  ledger: Ledger<K>,
  tags: [Tag<K>],
  before: History<K>,
  after: History<K>,
) {
  require ledger.are_next(tags, before), before.is_valid(), after.is_valid(), after.extends(before)
  claim ledger.are_next(tags, after)

  unfold ledger.are_next(tags, before)
  prove every tag in tags { stays_settled(tag, before, after) } by {
    settled_for_good(tag, before, after)
  }

  unfold ledger.are_next(tags, after)
}

internal proof fn adds_up<K: Ordered + Owned>(
  a: Ledger<K>,
  b: Ledger<K>,
  c: Ledger<K>,
  first: [Tag<K>],
  second: [Tag<K>],
) {
  require b.adds(first, a), c.adds(second, b)
  claim c.adds(first + second, a)

  unfold b.adds(first, a)
  unfold c.adds(second, b)
  unfold c.adds(first + second, a)
}

internal proof fn within_total<K: Ordered + Owned>(ledger: Ledger<K>, history: History<K>) {
  require ledger.is_valid(history)
  claim ledger.tags.size <= plan.total_records(history.runs)

  unfold ledger.is_valid(history)
  counts_within_total(ledger.taken, history.runs)
}

proof fn counts_within_total(counts: [Int], runs: [plan.Run]) {
  require counts.size == runs.size, every run, count in counts { count <= runs[run].records }
  claim counts.sum() <= plan.total_records(runs)
  claim if every run, count in counts { count == runs[run].records } {
    counts.sum() == plan.total_records(runs)
  }

  if runs.size > 0 {
    counts_within_total(counts[..runs.size - 1], runs[..runs.size - 1])
  }
}

internal spec fn are_records_of<T: Owned, K: Ordered + Owned>(
  tags: [Tag<K>],
  records: [T],
  inputs: [List<T>],
) -> Bool {
  records.size == tags.size and every at, tag in tags {
    0 <= tag.run < inputs.size
      and 0 <= tag.position < inputs[tag.run].size
      and identical(records[at], inputs[tag.run][tag.position])
  }
}

internal spec fn Ledger.output<K: Ordered + Owned, T: Owned>(self, records: [T]) -> Output<T> {
  Output { records, origins: @tags.map(tag => Origin { run: tag.run, position: tag.position }) }
}

internal proof fn finish<T: Owned, K: Ordered + Owned>(
  ledger: Ledger<K>,
  history: History<K>,
  records: [T],
  inputs: [List<T>],
  key: pure fn(T) -> K,
) {
  require ledger.is_valid(history), are_records_of(ledger.tags, records, inputs)
  require history.has_keys_of(inputs, key)
  require every run, count in ledger.taken { count == history.runs[run].records }
  claim ledger.output(records).is_merge_of(inputs, key)
  claim ledger.tags.size == plan.total_records(history.runs)

  counts_within_total(ledger.taken, history.runs)
  unfold ledger.is_valid(history)
  spec origins = ledger.output(records).origins
  prove every at, tag in ledger.tags {
    origins[at] == Origin { run: tag.run, position: tag.position }
  }

  prove every run, input in inputs {
    every position in 0..input.size { origins.has(Origin { run, position }) }
  } by {
    prove history.has(history.tags[run][position])
  }
}
