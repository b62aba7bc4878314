// How the windows' records add up to the merge.

part of by_window

// A window's pieces before and after a round of parts was taken, how far it reaches in each run,
// and what had been read when it was found.
spec data Round<K: Ordered + Owned> {
  uncut: List<Piece>,
  left: List<Piece>,
  to: List<Int>,
  known: History<K>,
}

// Whether the sink has the start of the merge, and the clocks have counted no more than that.
spec fn Sink.is_valid(self, supply: Supply<T, K>) -> Bool {
  @ledger.is_valid(supply.history())
    and @outlet.has_room()
    and are_records_of(@ledger.tags, @outlet.gathered(), supply.memory.inputs)
    and supply.timed_records <= @merged
    and @merged == @ledger.tags.size
}

// Whether the supply has also heard of every block that emptied. The clocks then only lag while a
// block is partly merged.
spec fn Sink.is_in_step(self, supply: Supply<T, K>, key: pure fn(T) -> K) -> Bool {
  supply.is_ready(key)
    and @is_valid(supply)
    and is_up_to_date(supply, @ledger.taken)
    and (supply.timed_records == @merged
      or any run, count in @ledger.taken { supply.fronts[run] < count })
}

spec fn has_gone_on<T: Owned, K: Ordered + Copy + Owned>(
  supply: Supply<T, K>,
  before: Supply<T, K>,
) -> Bool {
  supply.history().extends(before.history()) and supply.setup == before.setup
}

// Records that end no block, except perhaps the last, are all in their runs' current blocks.
proof fn only_last_ends_block<T: Owned, K: Ordered + Copy + Owned>(
  tags: [Tag<K>],
  before: Ledger<K>,
  after: Ledger<K>,
  supply: Supply<T, K>,
) {
  spec known = supply.history()

  require before.fits(known), after.fits(known), is_up_to_date(supply, before.taken)
  require before.are_next(tags, known), after.adds(tags, before)
  require every at in 0..tags.size - 1 { not tags[at].ends_block }
  require every run in 0..supply.fronts.size { supply.has_current_block(run) }

  claim every run, count in after.taken {
    count >= before.taken[run]
      and (starts_block(known.tags[run], supply.fronts[run], count)
        or (tags.last() is some(last) and last.ends_block and last.run == run))
  }

  claim if tags.last() is some(last) {
    known.has(last)
      and supply.fronts[last.run] < after.taken[last.run]
      and if last.ends_block {
        supply.can_empty(last.run)
          and after.taken[last.run] == supply.block_end(last.run)
          and last.position + 1 == supply.block_end(last.run)
      }
  }

  unfold before.are_next(tags, known)
  unfold after.adds(tags, before)
  prove every run, count in after.taken {
    every position in before.taken[run]..count { tags.has(known.tags[run][position]) }
  }

  if tags.last() is some(last) and last.ends_block {
    prove supply.has_current_block(last.run)
    prove known.tags[last.run][supply.block_end(last.run) - 1].ends_block
    prove tags.has(known.tags[last.run][after.taken[last.run] - 1])
  }
}

proof fn front_is_next<K: Ordered + Owned>(
  tags: [Tag<K>],
  before: [Piece],
  after: [Piece],
  ledger: Ledger<K>,
  to: [Int],
  known: History<K>,
  now: History<K>,
) {
  require known.is_valid(), now.is_valid(), now.extends(known)
  require is_window(before, ledger.taken, to, known),
    are_front_of(tags, before, after, known),
    are_in_order(tags)
  claim ledger.are_next(tags, now)
}

proof fn rest_is_a_window<K: Ordered + Owned>(
  tags: [Tag<K>],
  before: [Piece],
  after: [Piece],
  was: Ledger<K>,
  ledger: Ledger<K>,
  to: [Int],
  known: History<K>,
) {
  require known.is_valid(), ledger.adds(tags, was)
  require is_window(before, was.taken, to, known), are_front_of(tags, before, after, known)
  claim is_window(after, ledger.taken, to, known)
}

proof fn pieces_span_window<K: Ordered + Owned>(
  pieces: [Piece],
  from: [Int],
  to: [Int],
  known: History<K>,
) {
  require are_pieces(pieces, known), is_window(pieces, from, to, known)
  claim every piece in pieces {
    piece.start == piece.end or from[piece.run] <= piece.first() < to[piece.run]
  }

  claim if every piece in pieces { piece.start == piece.end } { from == to }

  prove every piece in pieces {
    piece.start == piece.end
      or (known.has(known.tags[piece.run][piece.first()])
        and hold(pieces, known.tags[piece.run][piece.first()]))
  }

  prove every run, count in from {
    count == to[run] or (known.has(known.tags[run][count]) and hold(pieces, known.tags[run][count]))
  }
}

proof fn window_takes_more<K: Ordered + Owned>(
  pieces: [Piece],
  from: [Int],
  to: [Int],
  known: History<K>,
) {
  require are_pieces(pieces, known), is_window(pieces, from, to, known)
  require any piece in pieces { piece.start < piece.end }
  claim from.sum() < to.sum()

  pieces_span_window(pieces, from, to, known)
}

proof fn window_is_in_memory<T: Owned, K: Ordered + Copy + Owned>(
  pieces: [Piece],
  from: [Int],
  to: [Int],
  known: History<K>,
  supply: Supply<T, K>,
  key: pure fn(T) -> K,
) {
  require are_pieces(pieces, known), is_window(pieces, from, to, known)
  require supply.is_ready(key), supply.history().extends(known), is_up_to_date(supply, from)
  claim every piece in pieces { piece.is_in(supply.memory.records, known, key) }

  pieces_span_window(pieces, from, to, known)
  ready_to_merge(supply, key)
  window.unmerged_pieces_are_in_memory(pieces, known, supply, key)
}

proof fn all_blocks_emptied<T: Owned, K: Ordered + Copy + Owned>(
  supply: Supply<T, K>,
  taken: [Int],
  key: pure fn(T) -> K,
) {
  require supply.is_ready(key), is_up_to_date(supply, taken)
  require every run, count in taken { count == supply.history().runs[run].records }
  claim every run, count in taken { supply.fronts[run] == count }
  claim extent.have_ends(supply.history().runs)

  ready_to_merge(supply, key)
}
