// How a ledger stays valid as records are taken and read, and ends as the merge.

part of ledger

internal proof fn take_one<K: Ordered + Owned>(
  ledger: Ledger<K>,
  tag: Tag<K>,
  history: History<K>,
) {
  require ledger.is_valid(history), ledger.is_next(tag, history)
  claim tag.position == ledger.taken[tag.run]
  claim ledger.after(tag).is_valid(history)

  prove history.has(history.tags[tag.run][ledger.taken[tag.run]])
}

internal proof fn read_more<K: Ordered + Owned>(
  ledger: Ledger<K>,
  before: History<K>,
  after: History<K>,
) {
  require ledger.is_valid(before), after.is_valid(), after.extends(before)
  claim ledger.is_valid(after)

  unfold ledger.is_valid(before)
}

internal proof fn take_all<K: Ordered + Owned>(
  ledger: Ledger<K>,
  tags: [Tag<K>],
  history: History<K>,
) {
  require ledger.is_valid(history), ledger.are_next(tags, history)
  decreases tags.size
  claim ledger.after_all(tags).is_valid(history) and ledger.after_all(tags).adds(tags, ledger)

  if tags.is_empty() { return }
  count = tags.size - 1
  so_far = ledger.after_all(tags[..count])
  take_all(ledger, tags[..count], history)
  rest_are_next(ledger, so_far, tags, count, history)
  take_one(so_far, tags[count], history)
  adds_up(ledger, so_far, so_far.after(tags[count]), tags[..count], [tags[count]])
}

internal proof fn first_are_next<K: Ordered + Owned>(
  ledger: Ledger<K>,
  tags: [Tag<K>],
  count: Int,
  history: History<K>,
) {
  require ledger.are_next(tags, history), 0 <= count <= tags.size
  claim ledger.are_next(tags[..count], history)
}

internal proof fn rest_are_next<K: Ordered + Owned>(
  before: Ledger<K>,
  after: Ledger<K>,
  tags: [Tag<K>],
  count: Int,
  history: History<K>,
) {
  require before.are_next(tags, history), 0 <= count <= tags.size, after.adds(tags[..count], before)
  claim after.are_next(tags[count..], history)

  prove every at in count..tags.size {
    tags[count..].has(tags[at]) and not has_record(tags[..count], tags[at].run, tags[at].position)
  }
}

internal proof fn still_next<K: Ordered + Owned>(
  ledger: Ledger<K>,
  tags: [Tag<K>],
  before: History<K>,
  after: History<K>,
) {
  require ledger.are_next(tags, before), before.is_valid(), after.is_valid(), after.extends(before)
  claim ledger.are_next(tags, after)
}

internal proof fn adds_up<K: Ordered + Owned>(
  a: Ledger<K>,
  b: Ledger<K>,
  c: Ledger<K>,
  first: [Tag<K>],
  second: [Tag<K>],
) {
  require b.adds(first, a), c.adds(second, b)
  claim c.adds(first + second, a)
}

internal proof fn within_total<K: Ordered + Owned>(ledger: Ledger<K>, history: History<K>) {
  require ledger.is_valid(history)
  claim ledger.tags.size <= extent.total_records(history.runs)
}

internal proof fn finish<T: Owned, K: Ordered + Owned>(
  ledger: Ledger<K>,
  history: History<K>,
  records: [Seen<T>],
  inputs: [List<Seen<T>>],
  key: pure fn(T) -> K,
) {
  require ledger.is_valid(history), are_records_of(ledger.tags, records, inputs)
  require history.has_keys_of(inputs, key)
  require every run, count in ledger.taken { count == history.runs[run].records }
  claim ledger.output(records).is_merge_of(inputs, key)
  claim ledger.tags.size == extent.total_records(history.runs)

  spec origins = ledger.output(records).origins

  prove every run, input in inputs {
    every position in 0..input.size { origins.has(Origin { run, position }) }
  }
}
