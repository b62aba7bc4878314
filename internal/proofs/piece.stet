// What pieces stand for, in terms of the records that have been read.

part of piece

// Where the piece starts and ends in its run.
internal spec fn Piece.first(self) -> Int { @start + @shift }
internal spec fn Piece.beyond(self) -> Int { @end + @shift }

internal spec fn Piece.has<K: Ordered + Owned>(self, tag: Tag<K>) -> Bool {
  tag.run == @run and @first() <= tag.position < @beyond()
}

internal spec fn hold<K: Ordered + Owned>(pieces: [Piece], tag: Tag<K>) -> Bool {
  any piece in pieces { piece.has(tag) }
}

internal spec fn Piece.fits<K: Ordered + Owned>(self, known: History<K>) -> Bool {
  @run < known.tags.size
    and 0 <= @first() <= @beyond() <= known.tags[@run].size
    and every position in @first()..@beyond() {
      tag = known.tags[@run][position]
      tag.place == position - @shift
        and tag.ends_block == (@ends_block and position == @beyond() - 1)
    }
}

internal spec fn Piece.ends_by(self, run: Int, position: Int) -> Bool {
  @run < run or (@run == run and @beyond() <= position)
}

internal spec fn are_pieces<K: Ordered + Owned>(pieces: [Piece], known: History<K>) -> Bool {
  known.is_valid() and (every piece in pieces { piece.fits(known) }) and every j in 0..pieces.size {
    every i in 0..j { pieces[i].ends_by(pieces[j].run, pieces[j].first()) }
  }
}

// Whether the piece's records are still in memory.
internal spec fn Piece.is_in<T: Owned, K: Ordered + Owned>(
  self,
  records: [T],
  known: History<K>,
  key: pure fn(T) -> K,
) -> Bool {
  opaque

  @run < known.tags.size
    and 0 <= @first()
    and @beyond() <= known.tags[@run].size
    and every position in @first()..@beyond() {
      position - @shift < records.size
        and key(records[position - @shift]) == known.tags[@run][position].key
    }
}

// Whether these are the same pieces as before, less some records at their fronts.
internal spec fn are_rest_of(pieces: [Piece], before: [Piece]) -> Bool {
  pieces.size == before.size and every number, piece in pieces {
    was = before[number]
    was.start <= piece.start <= piece.end
      and piece.end == was.end
      and piece.run == was.run
      and piece.shift == was.shift
      and piece.ends_block == was.ends_block
  }
}

// Whether the piece's keys that are before the bound all come first.
internal spec fn Piece.is_divided_by<K: Ordered + Owned>(
  self,
  known: History<K>,
  is_before: pure fn(K) -> Bool,
) -> Bool {
  opaque

  @run < known.tags.size
    and 0 <= @first() <= @beyond() <= known.tags[@run].size
    and every j in @first()..@beyond() {
      every i in @first()..j {
        is_before(known.tags[@run][i].key) or not is_before(known.tags[@run][j].key)
      }
    }
}

// Whether its keys are before the bound up to the place `low`, and aren't from `high` on.
internal spec fn Piece.divides_within<K: Ordered + Owned>(
  self,
  low: Int,
  high: Int,
  known: History<K>,
  is_before: pure fn(K) -> Bool,
) -> Bool {
  @run < known.tags.size
    and 0 <= @first() <= @beyond() <= known.tags[@run].size
    and @start <= low <= high <= @end
    and every position in @first()..@beyond() {
      place = position - @shift
      low <= place < high or is_before(known.tags[@run][position].key) == (place < low)
    }
}
