// Finds where a bound falls in each piece, starting from the keys that earlier searches kept.

import ./bound { Bound, bound_divides_piece }
import ./history { History }
import ./peek { Peek, Peeks }
import ./piece { Piece, are_pieces }

// A binary search that has narrowed its answer to `at..=at + size`.
type Search { at: Size, size: Size }

// Returns, for each piece, where the records that come after the bound begin.
internal fn cut<T: Owned, K: Ordered + Copy + Owned>(
  records: [T],
  pieces: [Piece],
  bound: Bound<K>,
  edit peeks: Peeks<K>,
  key: pure fn(T) -> K,
  known: ProofOnly<History<K>>,
) -> List<Size> {
  proved require are_pieces(pieces, known)
    and bound.marks(pieces, known)
    and pieces[bound.piece].start < bound.end == pieces[bound.piece].end
  proved require every piece in pieces { piece.is_in(records, known, key) }
  proved require peeks.are_right(known)
  claim peeks.are_right(known)
  claim result.size == pieces.size and every number, piece in pieces {
    piece.start <= result[number] <= piece.end and every position in piece.first()..piece.beyond() {
      (position - piece.shift >= result[number])
        == bound.last.precedes(known.tags[piece.run][position])
    }
  }

  // A key that ties with the bound's is only before it in the bound's piece and those before that.
  prove every number, piece in pieces { bound.divides(piece, number, known) } by {
    bound_divides_piece(bound, pieces, number, known)
  }

  split = bound.piece + 1
  search_all(records, pieces[..split], edit peeks, key, next => next <= bound.key, known)
    + search_all(records, pieces[split..], edit peeks, key, next => next < bound.key, known)
}

// Returns, for each piece, where the keys that are before the bound end. Most steps miss the cache.
// The searches take turns, so that many of those misses overlap.
//
// No two searches make the same record's key: either it's in this window, or its key is kept. The
// count of keys in peek.stet depends on that.
fn search_all<T: Owned, K: Ordered + Copy + Owned>(
  records: [T],
  pieces: [Piece],
  edit peeks: Peeks<K>,
  key: pure fn(T) -> K,
  is_before: pure fn(K) -> Bool,
  known: ProofOnly<History<K>>,
) -> List<Size> {
  proved require peeks.are_right(known)
  proved require every piece in pieces {
    piece.is_in(records, known, key) and piece.is_divided_by(known, is_before)
  }

  claim peeks.are_right(known)
  claim result.size == pieces.size and every number, piece in pieces {
    piece.divides_within(result[number], result[number], known, is_before)
  }

  var searches = List.filled(pieces.size, Search { at: 0, size: 0 })
  for number, piece in pieces {
    invariant every done in 0..number { searches[done].narrows(pieces[done], known, is_before) }

    search = start_search(piece, edit peeks, is_before, known)
    records.prefetch(search.at + search.size / 2)
    searches[number] = search
  }

  var unfinished = List.filled_by(searches.size, number => number)
  while not unfinished.is_empty() {
    invariant every at, search in searches { search.size == 0 or unfinished.has(at) }

    unfinished.retain(number => searches[number].size > 0)
    for number in unfinished {
      invariant every at, piece in pieces { searches[at].narrows(piece, known, is_before) }
      invariant every at, search in searches { search.size == 0 or unfinished.has(at) }

      searches[number].halve(records, pieces[number], edit peeks, key, is_before, known)
    }
  }

  searches.map(search => search.at)
}

// Goes as far as it can with the keys that earlier searches kept. A run's pieces come here in
// order, so any keys that it still has are in this piece, as `Peeks.later` explains.
inline fn start_search<K: Ordered + Owned>(
  piece: Piece,
  edit peeks: Peeks<K>,
  is_before: pure fn(K) -> Bool,
  known: ProofOnly<History<K>>,
) -> Search {
  proved require peeks.are_right(known) and piece.is_divided_by(known, is_before)
  claim peeks.are_right(known) and result.narrows(piece, known, is_before)

  var at = piece.start
  while peeks.nearest(piece.run, known) is some(nearest) {
    place = nearest.position - piece.shift
    if not at <= place < piece.end { panic("keys are only kept for the rest of a run's block") }
    if not is_before(nearest.key) { return Search { at, size: place - at } }
    at = place + 1
    peeks.reach_nearest(piece.run, piece.start + piece.shift, known)
  }

  Search { at, size: piece.end - at }
}

// The comparison's result can't be predicted, so this is written to compile with no branch on it.
inline fn Search.halve<T: Owned, K: Ordered + Owned>(
  edit self,
  records: [T],
  piece: Piece,
  edit peeks: Peeks<K>,
  key: pure fn(T) -> K,
  is_before: pure fn(K) -> Bool,
  known: ProofOnly<History<K>>,
) {
  require @size > 0
  proved require piece.is_in(records, known, key) and piece.is_divided_by(known, is_before)
  proved require peeks.are_right(known) and @narrows(piece, known, is_before)
  claim peeks.are_right(known) and @narrows(piece, known, is_before)

  half = @size / 2
  middle = Peek { position: @at + half + piece.shift, key: key(records[@at + half]) }
  is_passed = is_before(middle.key)
  peeks.keep_later_unless(is_passed, piece.run, middle, known)
  @at += (half + 1) * Int(is_passed)
  @size = (@size - Int(is_passed)) / 2
  records.prefetch(@at + @size / 2)
}

spec fn Search.narrows<K: Ordered + Owned>(
  self,
  piece: Piece,
  known: History<K>,
  is_before: pure fn(K) -> Bool,
) -> Bool {
  opaque

  piece.divides_within(@at, @at + @size, known, is_before)
}
