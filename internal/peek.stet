// Keeps the keys that had to be made before their records' turn. A record may wait for any number
// of windows and parts, and its key may take a lot of work to make.
//
// This is what limits a record's key to being made seven times. These are all the places that make
// one, so a new call of `key` belongs in this list, and has to leave the totals at seven or less:
// - `Buffers.load` makes it once to check the order, once more if it's the first of its block, once
//   more if it's the last, and once more if it's the first of its run. Finding the record at fault
//   in an unsorted block also stays within four, and ends the merge.
// - `Search.halve` makes it once at most. Either it's in the window, and is never searched again,
//   or it's kept in `later`.
// - `choose_bounds` samples it once at most, since a record is only in one window.
// - A part makes it once to take it, or to keep it in `next`. Before that, `Part.take_while` may
//   have made it once and stopped there, but not if it's the first of its block.
//
// So the only record of a run's first block can reach 4 + 1 + 1 + 1, and any other at most 6. The
// winner tree makes a key once after loading it. by_window.tests counts them on generated merges.

import ./history { History }

// The key of the record at this position in its run.
pub data Peek<K: Owned> { position: Int, key: K }

pub type Peeks<K: Ordered + Owned> {
  // For each run, the record that a part will take next. One place is enough, since a part goes no
  // further in a run than the first record that it can't take.
  next: List<Peek<K>?>,
  // For each run, the records that searches have found to be beyond a window, with the nearest
  // last. They're the steps of one binary search of a block, so there are only a few.
  //
  // They're all in the run's current block, and no window has taken any of them. That's because a
  // window only stops partway through a run's last piece, and the next one to list that block drops
  // each key that it reaches. `start_search` relies on this, and checks it, since it isn't proved.
  later: List<List<Peek<K>>>,
}

internal fn Peeks.new<K: Ordered + Owned>(runs: Size, known: ProofOnly<History<K>>) -> Peeks<K> {
  claim result.are_right(known)

  Peeks { next: List.filled_by(runs, _ => none), later: List.filled_by(runs, _ => List()) }
}

internal inline fn Peeks.keep_next(
  edit self,
  run: Size,
  take peek: Peek<K>,
  known: ProofOnly<History<K>>,
) {
  proved require @are_right(known) and peek.is_right(run, known)
  claim @are_right(known)

  @next[run] = peek
}

// Hands over the key of the record at this position, if that's the one that was kept.
internal inline fn Peeks.take_kept_key(
  edit self,
  run: Size,
  position: Int,
  known: ProofOnly<History<K>>,
) -> K? {
  proved require @are_right(known)
  claim @are_right(known)
  claim if result is some(key) { Peek { position, key }.is_right(run, known) }

  // There's usually none, and this saves the write that `take` makes.
  if @next[run] is none { return none }
  peek = try @next[run].take()
  if peek.position == position { peek.key } else { none }
}

// It's pushed either way, so that the caller needs no branch.
internal inline fn Peeks.keep_later_unless(
  edit self,
  is_in_window: Bool,
  run: Size,
  take peek: Peek<K>,
  known: ProofOnly<History<K>>,
) {
  proved require @are_right(known) and peek.is_right(run, known)
  claim @are_right(known)

  edit later = @later[run]
  later.push(peek)
  later.truncate(later.size - Int(is_in_window))
}

internal fn Peeks.nearest(self, run: Size, known: ProofOnly<History<K>>) -> read Peek<K>? {
  proved require @are_right(known)
  claim if result is some(peek) { peek.is_right(run, known) }

  @later[run].last()
}

// A window that starts at this position in the run has reached its nearest record, so no search
// will need that key again. If it's the window's first in the run, it's handed on to the parts.
// Otherwise it's dropped, which is harmless: a kept key only saves work, and the part that takes
// the record makes it again, as it does for any key that a search made inside a window.
internal fn Peeks.reach_nearest(edit self, run: Size, first: Int, known: ProofOnly<History<K>>) {
  proved require @are_right(known)
  claim @are_right(known)

  if take @later[run].pop() is some(peek) and peek.position == first { @next[run] = peek }
}

internal spec fn Peek.is_right<K: Ordered + Owned>(self, run: Int, known: History<K>) -> Bool {
  0 <= run < known.tags.size
    and 0 <= @position < known.tags[run].size
    and @key == known.tags[run][@position].key
}

internal spec fn Peeks.are_right(self, known: History<K>) -> Bool {
  opaque

  (every run, kept in @next {
    if kept is some(peek) { peek.is_right(run, known) }
  })
    and every run, peeks in @later {
      every peek in peeks { peek.is_right(run, known) }
    }
}

internal proof fn peeks_stay_right<K: Ordered + Owned>(
  peeks: Peeks<K>,
  before: History<K>,
  after: History<K>,
) {
  require peeks.are_right(before), after.extends(before)
  claim peeks.are_right(after)
}
