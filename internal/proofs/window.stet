// What a window, its horizon and the runs' progress stand for, in terms of the records that have
// been read.

part of window

// Whether a block starts at `front`, and hasn't ended before `position`.
internal spec fn starts_block<K: Ordered + Owned>(
  tags: [Tag<K>],
  front: Int,
  position: Int,
) -> Bool {
  0 <= front <= position <= tags.size
    and (front == 0 or tags[front - 1].ends_block)
    and every at in front..position { not tags[at].ends_block }
}

// How many records windows have taken from each run.
internal spec fn taken_by(progress: [Progress]) -> [Int] {
  opaque

  claim result.size == progress.size
  claim every run, count in result { count == progress[run].taken }

  progress.map(each => Int(each.taken))
}

internal spec fn is_progress<K: Ordered + Owned>(progress: [Progress], known: History<K>) -> Bool {
  progress.size == known.runs.size
    and known.tags.size == known.runs.size
    and every run, each in progress {
      starts_block(known.tags[run], each.taken - each.offset, each.taken)
    }
}

// Whether the supply has heard of every block that these records emptied, and of no other.
internal spec fn is_up_to_date<T: Owned, K: Ordered + Copy + Owned>(
  supply: Supply<T, K>,
  taken: [Int],
) -> Bool {
  taken.size == supply.fronts.size
    and taken.size == supply.history().tags.size
    and every run, count in taken {
      starts_block(supply.history().tags[run], supply.fronts[run], count)
    }
}

// Whether the pieces have each run's records from `from` up to `to`, and no record that's left out,
// in memory or on a disk, comes before any of those.
internal spec fn is_window<K: Ordered + Owned>(
  pieces: [Piece],
  from: [Int],
  to: [Int],
  known: History<K>,
) -> Bool {
  are_counted(pieces, from, to, known) and every tag: Tag<K> {
    if known.has(tag) and from[tag.run] <= tag.position < to[tag.run] {
      known.is_settled(tag) and every other: Tag<K> {
        if known.has(other) and other.precedes(tag) { other.position < to[other.run] }
      }
    }
  }
}

// Whether the run's progress is in its current block, or the run has finished.
spec fn Progress.is_current<T: Owned, K: Ordered + Copy + Owned>(
  self,
  run: Int,
  supply: Supply<T, K>,
) -> Bool {
  supply.has_current_block(run)
    and supply.fronts[run] + @offset == @taken
    and (supply.chain(run).is_empty() or supply.fronts[run] + @offset < supply.block_end(run))
}

proof fn progress_is_current<T: Owned, K: Ordered + Copy + Owned>(
  progress: Progress,
  run: Int,
  supply: Supply<T, K>,
) {
  spec tags = supply.history().tags[run]
  spec taken = progress.taken

  require supply.has_current_block(run)
  require starts_block(tags, taken - progress.offset, taken),
    starts_block(tags, supply.fronts[run], taken)

  claim progress.is_current(run, supply)
}

// Whether the horizon's record is the last one in its buffer.
spec fn Horizon.is_in<K: Ordered + Copy + Owned, T: Owned>(self, supply: Supply<T, K>) -> Bool {
  size = supply.setup.block_records
  supply.history().has(@last)
    and @last.run < supply.fronts.size
    and supply.chain(@last.run).get(@link) == @buffer
    and @last.position + 1 == min(
      supply.fronts[@last.run] + @link * size + size,
      supply.history().runs[@last.run].records,
    )
}

spec fn is_within<K: Ordered + Owned>(tag: Tag<K>, horizon: Horizon<K>?) -> Bool {
  if horizon is some(found) { not found.last.precedes(tag) }
}

proof fn pieces_leave_no_gap<K: Ordered + Owned>(
  pieces: [Piece],
  taken: [Int],
  horizon: Horizon<K>?,
  known: History<K>,
) {
  require known.is_valid(), taken.size == known.tags.size, every count in taken { count >= 0 }
  require every tag: Tag<K> {
    if known.has(tag) {
      hold(pieces, tag) == (tag.position >= taken[tag.run] and is_within(tag, horizon))
    }
  }

  claim every tag: Tag<K> {
    if known.has(tag) and hold(pieces, tag) {
      every earlier in taken[tag.run]..tag.position { hold(pieces, known.tags[tag.run][earlier]) }
    }
  }
}

// Whether the pieces have every record that's within the horizon and not taken yet, as far as this
// position of this run, and the bound is at the horizon if they've reached that.
spec fn is_listed_to<K: Ordered + Owned>(
  run: Int,
  position: Int,
  pieces: [Piece],
  bound: Bound<K>?,
  horizon: Horizon<K>?,
  taken: [Int],
  known: History<K>,
) -> Bool {
  opaque

  claim if result {
    (bound is not none) == (horizon is some(found) and is_earlier(found.last, run, position))
  }

  are_pieces(pieces, known)
    and taken.size == known.tags.size
    and (every piece in pieces {
      piece.start < piece.end
        and piece.ends_block
        and piece.first() >= taken[piece.run]
        and piece.ends_by(run, position)
    })
    and (every tag: Tag<K> {
      if known.has(tag)
          and tag.position >= taken[tag.run]
          and is_within(tag, horizon)
          and is_earlier(tag, run, position) {
        hold(pieces, tag)
      }
    })
    and (bound is not none) == (horizon is some(found) and is_earlier(found.last, run, position))
    and if bound is some(end) and horizon is some(found) {
      end.last == found.last
        and end.marks(pieces, known)
        and pieces[end.piece].start < end.end == pieces[end.piece].end
    }
}

spec fn is_earlier<K: Ordered + Owned>(tag: Tag<K>, run: Int, position: Int) -> Bool {
  tag.run < run or (tag.run == run and tag.position < position)
}

proof fn list_piece<K: Ordered + Owned>(
  piece: Piece,
  pieces: [Piece],
  before: Bound<K>?,
  after: Bound<K>?,
  horizon: Horizon<K>?,
  taken: [Int],
  known: History<K>,
) {
  require is_listed_to(piece.run, piece.first(), pieces, before, horizon, taken, known)
  require piece.fits(known),
    piece.start < piece.end,
    piece.ends_block,
    piece.run < taken.size,
    piece.first() >= taken[piece.run]
  require if horizon is some(found) and piece.has(found.last) {
    known.has(found.last)
      and found.last.position == piece.beyond() - 1
      and after is some(end)
      and end.last == found.last
      and end.key == found.last.key
      and end.piece == pieces.size
      and end.end == piece.end
  } else {
    identical(after, before)
  }

  claim is_listed_to(piece.run, piece.beyond(), pieces + [piece], after, horizon, taken, known)
}

proof fn skip_rest_of_run<K: Ordered + Owned>(
  run: Int,
  position: Int,
  pieces: [Piece],
  bound: Bound<K>?,
  horizon: Horizon<K>?,
  taken: [Int],
  known: History<K>,
) {
  require is_listed_to(run, position, pieces, bound, horizon, taken, known)
  require 0 <= run < known.tags.size,
    0 <= position,
    if horizon is some(found) { known.has(found.last) }
  require position >= known.tags[run].size or not is_within(known.tags[run][position], horizon)
  claim is_listed_to(run + 1, 0, pieces, bound, horizon, taken, known)
}

proof fn skip_taken<K: Ordered + Owned>(
  run: Int,
  pieces: [Piece],
  bound: Bound<K>?,
  horizon: Horizon<K>?,
  taken: [Int],
  known: History<K>,
) {
  require is_listed_to(run, 0, pieces, bound, horizon, taken, known),
    0 <= run < taken.size,
    taken[run] >= 0
  require if horizon is some(found) and found.last.run == run { found.last.position >= taken[run] }
  claim is_listed_to(run, taken[run], pieces, bound, horizon, taken, known)
}

internal proof fn unmerged_pieces_are_in_memory<T: Owned, K: Ordered + Copy + Owned>(
  pieces: [Piece],
  known: History<K>,
  supply: Supply<T, K>,
  key: pure fn(T) -> K,
) {
  require are_pieces(pieces, known), supply.history().extends(known), supply.has_unmerged_keys(key)
  require every piece in pieces {
    piece.start == piece.end or piece.first() >= supply.fronts[piece.run]
  }

  claim every piece in pieces { piece.is_in(supply.memory.records, known, key) }
}

spec fn are_counted<K: Ordered + Owned>(
  pieces: [Piece],
  from: [Int],
  to: [Int],
  known: History<K>,
) -> Bool {
  from.size == known.tags.size
    and to.size == from.size
    and (every run, tags in known.tags { 0 <= from[run] <= to[run] <= tags.size })
    and every tag: Tag<K> {
      if known.has(tag) {
        hold(pieces, tag) == (from[tag.run] <= tag.position < to[tag.run])
      }
    }
}

// Whether all of the run's records that are within the horizon have been read.
spec fn is_loaded_to<K: Ordered + Owned>(
  horizon: Horizon<K>?,
  run: Int,
  known: History<K>,
) -> Bool {
  require 0 <= run < known.tags.size, run < known.runs.size

  tags = known.tags[run]
  not known.may_have_more(run)
    or (horizon is some(found) and tags.size > 0 and not tags[tags.size - 1].precedes(found.last))
}
