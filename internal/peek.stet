// Keeps the keys that had to be made before their records' turn. A record may wait for any number
// of windows and parts, and its key may take a lot of work to make.

import ./history { History }

// The key of the record at this position in its run.
pub data Peek<K: Owned> { position: Int, key: K }

pub type Peeks<K: Ordered + Owned> {
  // For each run, the record that a part will take next.
  next: List<Peek<K>?>,
  // For each run, the records that searches have found to be beyond a window, with the nearest
  // last. They're the steps of one binary search of a block, so there are only a few.
  later: List<List<Peek<K>>>,
}

internal fn Peeks.new<K: Ordered + Owned>(runs: Size, known: ProofOnly<History<K>>) -> Peeks<K> {
  claim result.are_right(known)

  Peeks { next: List.filled_by(runs, _ => none), later: List.filled_by(runs, _ => List()) }
}

internal inline fn Peeks.keep_next(
  edit self,
  run: Size,
  take peek: Peek<K>,
  known: ProofOnly<History<K>>,
) {
  proved require @are_right(known) and peek.is_right(run, known)
  claim @are_right(known)

  @next[run] = peek
}

// Hands over the key of the record at this position, if that's the one that was kept.
internal inline fn Peeks.take_kept_key(
  edit self,
  run: Size,
  position: Int,
  known: ProofOnly<History<K>>,
) -> K? {
  proved require @are_right(known)
  claim @are_right(known)
  claim if result is some(key) { Peek { position, key }.is_right(run, known) }

  // There's usually none, and this saves the write that `take` makes.
  if @next[run] is none { return none }
  peek = try @next[run].take()
  if peek.position == position { peek.key } else { none }
}

// It's pushed either way, so that the caller needs no branch.
internal inline fn Peeks.keep_later_unless(
  edit self,
  is_in_window: Bool,
  run: Size,
  take peek: Peek<K>,
  known: ProofOnly<History<K>>,
) {
  proved require @are_right(known) and peek.is_right(run, known)
  claim @are_right(known)

  edit later = @later[run]
  later.push(peek)
  later.truncate(later.size - Int(is_in_window))
}

internal fn Peeks.nearest(self, run: Size, known: ProofOnly<History<K>>) -> read Peek<K>? {
  proved require @are_right(known)
  claim if result is some(peek) { peek.is_right(run, known) }

  @later[run].last()
}

// A window that starts at this position in the run has reached its nearest record.
internal fn Peeks.reach_nearest(edit self, run: Size, first: Int, known: ProofOnly<History<K>>) {
  proved require @are_right(known)
  claim @are_right(known)

  if take @later[run].pop() is some(peek) and peek.position == first { @next[run] = peek }
}

internal spec fn Peek.is_right<K: Ordered + Owned>(self, run: Int, known: History<K>) -> Bool {
  0 <= run < known.tags.size
    and 0 <= @position < known.tags[run].size
    and @key == known.tags[run][@position].key
}

internal spec fn Peeks.are_right(self, known: History<K>) -> Bool {
  opaque

  (every run, kept in @next {
    if kept is some(peek) { peek.is_right(run, known) }
  })
    and every run, peeks in @later {
      every peek in peeks { peek.is_right(run, known) }
    }
}

internal proof fn peeks_stay_right<K: Ordered + Owned>(
  peeks: Peeks<K>,
  before: History<K>,
  after: History<K>,
) {
  require peeks.are_right(before), after.extends(before)
  claim peeks.are_right(after)
}
