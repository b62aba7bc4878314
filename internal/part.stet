// Works out the order of one range of a window's keys, and leaves its records where they are.
//
// Only keys go to other threads. A record may hold a handle, such as an open file, that can't, and
// a parallel loop that saw the records wouldn't compile for such a caller.

part proofs/part

import parallel
import ./bound { Bound, bound_divides_piece }
import ./history { History, Tag, are_in_order }
import ./merge_order { are_run_edges, comes_first, is_order_of }
import ./peek { Peek, Peeks }
import ./piece { Piece, are_pieces, are_rest_of, hold }

// How far ahead to prefetch. The records were loaded long ago, so they've often left the cache.
const pieces_ahead = 6
const records_ahead = 48

// With hundreds of runs, most spans have no more records than this.
const short_span = 32

// The run's current block is empty once this many of the part's records have been merged.
pub data BlockEnd { merged: Size, run: Size }

// Neighboring positions in `Buffers.records`. It's small, since it has to go to another core.
type Span { start: u32, end: u32 }

// The lists are used again for later parts.
pub type Part<K: Ordered + Owned> {
  spans: List<Span> = [],
  keys: List<K> = [],  // The first `size` are those of the spans' records.
  size: Size = 0,
  order: List<u32> = [],
  // Until the part is merged, these count the keys in the order that they were taken.
  pub readonly block_ends: List<BlockEnd> = [],
  // These are also in that order, until the part is merged.
  pub readonly tags: ProofOnly<List<Tag<K>>> = proof_only([]),
  pub readonly pieces_left: ProofOnly<List<Piece>> = proof_only([]),
}

internal fn Part.new<K: Ordered + Owned>() -> Part<K> { Part {} }

// The positions of the part's records in `Buffers.records`, in the order that they come out.
internal fn Part.places(self) -> [u32] { @order[..@size] }

// Takes parts off the front of the pieces, and merges them. They end at the first bounds, except
// that the last takes all that's left if the bounds have run out. This thread takes each part's
// keys in turn, while other threads merge those that it has taken.
//
// There are at most `most` parts. That makes each level a function of its own. If one called itself
// through `both_complete`, an importer whose `read` or `emit` edits a variable couldn't prove it.
internal fn merge_all<T: Owned, K: Ordered + Copy + Owned, most>(
  edit parts: [Part<K>],
  records: [T],
  edit pieces: [Piece],
  edit peeks: Peeks<K>,
  bounds: [Bound<K>],
  key: pure fn(T) -> K,
  known: ProofOnly<History<K>>,
) {
  proved require are_pieces(pieces, known)
    and every piece in pieces { piece.is_in(records, known, key) }
  proved require parts.size <= most and every bound in bounds { bound.marks(pieces, known) }
  proved require peeks.are_right(known)
  claim are_pieces(pieces, known) and are_rest_of(pieces, old pieces) and peeks.are_right(known)
  claim are_merged_fronts(parts, old pieces, pieces, known)
  claim if bounds.size < parts.size {
    every piece in pieces { piece.start == piece.end }
  }

  parts[0].take_keys(records, edit pieces, edit peeks, bounds.first(), key, known)
  spec (tags, left) = (parts[0].tags, pieces)
  if parts.size == 1 {
    parts[0].merge()
  } else if most > 1 {
    // This is always true here, as 1 < parts.size <= most. It stops the compiler from making levels
    // without end.
    parts.edit_split(1, (edit taken, edit later) => {
      _ = parallel.both_complete(
        () => merge_all<T, K, most - 1>(
          edit later,
          records,
          edit pieces,
          edit peeks,
          bounds[1..],
          key,
          known,
        ),
        () => taken[0].merge(),
      )
    })
  }

  proof first_joins_fronts(parts, tags, old pieces, left, pieces, known)
}

fn Part.take_keys<K: Ordered + Copy + Owned, T: Owned>(
  edit self,
  records: [T],
  edit pieces: [Piece],
  edit peeks: Peeks<K>,
  bound: read Bound<K>?,
  key: pure fn(T) -> K,
  known: ProofOnly<History<K>>,
) {
  proved require are_pieces(pieces, known)
    and every piece in pieces { piece.is_in(records, known, key) }
  proved require if bound is some(last) { last.marks(pieces, known) }
  proved require peeks.are_right(known)
  claim are_pieces(pieces, known) and are_rest_of(pieces, old pieces) and peeks.are_right(known)
  claim @is_taken()
    and are_front_of(@tags, old pieces, pieces, known)
    and identical(@pieces_left, pieces)
  claim if bound is none {
    every piece in pieces { piece.start == piece.end }
  }

  @tags = proof_only([])
  @spans.clear()
  @block_ends.clear()
  @size = 0
  for number in 0..pieces.size {
    invariant @is_taken() and are_rest_of(pieces, old pieces) and peeks.are_right(known)
    invariant every at, each in pieces {
      if at < number {
        is_cut_at(each, (old pieces)[at], bound, known)
          and (bound is not none or each.start == each.end)
      } else {
        each.start == (old pieces)[at].start
      }
    }

    invariant every tag: Tag<K> {
      @tags.has(tag)
        == (known.has(tag) and hold((old pieces)[..number], tag) and is_within(tag, bound))
    }

    if pieces.get(number + pieces_ahead) is some(later) {
      for line in 0..3 { records.prefetch(later.start + 8 * line) }
    }

    if pieces[number].size() == 0 { continue }

    // A run that has stopped in one block has nothing to give from its next.
    if pieces.get(number - 1) is some(earlier)
        and earlier.run == pieces[number].run
        and earlier.size() > 0 {
      spec stop = known.tags[earlier.run][earlier.first()]
      prove known.has(stop)
        and not is_within(stop, bound)
        and stop.position < pieces[number].first()
      prove every tag: Tag<K> {
        if known.has(tag) and pieces[number].has(tag) { not is_within(tag, bound) }
      }

      continue
    }

    edit piece = pieces[number]
    spec in_run = known.tags[piece.run]
    end = @take_from(records, piece, number, edit peeks, bound, key, known)
    if end == piece.start { continue }
    spec added = in_run[piece.first()..end + piece.shift]
    prove every tag: Tag<K> {
      added.has(tag) == (known.has(tag) and piece.has(tag) and is_within(tag, bound))
    }

    @add_span(piece, end, proof_only(added))
    piece.start = end
  }

  @pieces_left = proof_only(pieces)
  prove every tag: Tag<K> {
    if known.has(tag) {
      hold(pieces, tag) == (hold(old pieces, tag) and not is_within(tag, bound))
    }
  }
}

// Takes the keys of the piece's records that are within the bound, and returns where it stopped. If
// there are none, it keeps the first key for the next part.
inline fn Part.take_from<K: Ordered + Copy + Owned, T: Owned>(
  edit self,
  records: [T],
  piece: Piece,
  number: Size,
  edit peeks: Peeks<K>,
  bound: read Bound<K>?,
  key: pure fn(T) -> K,
  known: ProofOnly<History<K>>,
) -> Size {
  proved require known.is_valid() and piece.is_in(records, known, key) and piece.start < piece.end
  proved require peeks.are_right(known) and @size <= @keys.size
  proved require if bound is some(last) { last.divides(piece, number, known) }
  claim peeks.are_right(known)
  claim piece.start <= result <= piece.end <= records.size
    and @size == old @size + result - piece.start
  claim has_added_keys(@keys, old @keys, old @size, records[piece.start..result], key)
  claim every position in piece.first()..piece.beyond() {
    is_within(known.tags[piece.run][position], bound) == (position < result + piece.shift)
  }

  front = piece.start + piece.shift
  first = peeks.take_kept_key(piece.run, front, known) else key(records[piece.start])
  if bound is some(last) and not last.is_after(first, number, piece.start) {
    peeks.keep_next(piece.run, Peek { position: front, key: first }, known)
    return piece.start
  }

  put(edit @keys, @size, first)
  @size += 1
  second = piece.start + 1
  match bound {
    none => @take_while(records, second, piece.end, key, _ => true)
    some(last) if number < last.piece =>
      @take_while(records, second, piece.end, key, next => next <= last.key)
    some(last) if number > last.piece =>
      @take_while(records, second, piece.end, key, next => next < last.key)
    some(last) => @take_while(records, second, last.end, key, _ => true)
  }
}

// Notes where the keys that were just taken came from.
inline fn Part.add_span(edit self, piece: Piece, end: Size, added: ProofOnly<List<Tag<K>>>) {
  proved require Part { ..self, size: min(@tags.size, @size) }.is_taken()
  proved require added.size == end - piece.start > 0
    and @tags.size + added.size == @size <= @keys.size
  proved require every at, tag in added {
    tag.run == piece.run
      and tag.position == piece.first() + at
      and tag.place == piece.start + at
      and tag.key == @keys[@tags.size + at]
      and tag.ends_block == (piece.ends_block and tag.place == piece.end - 1)
  }

  proved require end <= piece.end and every tag in @tags { tag.wins_tie_with(added[0]) }
  claim @is_taken() and @tags == old @tags + added

  @tags = proof_only(@tags + added)
  @spans.push(Span { start: u32(piece.start), end: u32(end) })
  if piece.ends_block and end == piece.end {
    @block_ends.push(BlockEnd { merged: @size, run: piece.run })
  }
}

// Takes keys from `start` on, and returns where it stopped. The key that stopped it is dropped. The
// next part makes that again, and keeps it if it has to wait longer.
inline fn Part.take_while<K: Ordered + Owned, T>(
  edit self,
  records: [T],
  start: Size,
  end: Size,
  key: pure fn(T) -> K,
  is_wanted: fn(K) -> Bool,
) -> Size {
  claim start <= result <= end <= records.size and @size == old @size + result - start
  claim if old @size <= old @keys.size {
    has_added_keys(@keys, old @keys, old @size, records[start..result], key)
  }

  claim every place in start..result { is_wanted(key(records[place])) }
  claim result == end or not is_wanted(key(records[result]))

  var size = @size
  for at, record in records[start..end] {
    records.prefetch(start + at + records_ahead)
    next = key(record)
    if not is_wanted(next) { break }
    put(edit @keys, size, next)
    size += 1
  }

  stopped = start + size - @size
  @size = size
  stopped
}

// An earlier part's keys are replaced one at a time, since freeing many at once and then allocating
// them again is slow.
inline fn put<K: Owned>(edit keys: List<K>, at: Size, take key: K) {
  if at < keys.size { keys[at] = key } else { keys.push(key) }
}

fn Part.merge<K: Ordered + Owned>(edit self) {
  proved require @is_taken()
  claim @is_merged() and identical(@pieces_left, old @pieces_left)
  claim every tag: Tag<K> { @tags.has(tag) == (old @tags).has(tag) }

  keys = @keys[..@size]
  @order.grow_to(2 * keys.size, 0)
  edit order = @order[..2 * keys.size]
  merge_order.find(keys, run_edges(keys, @spans.size), edit order)

  // The tags were taken in the order that settles ties, so a stable order of their keys sorts them.
  proof reordering_sorts(@tags, keys, order[..keys.size])
  recount(edit @block_ends, keys, order[..keys.size], @tags)
  @tags = proof_only(reordered(@tags, order[..keys.size]))
  look_up_places(edit order, keys.size, @spans)
}

// Has the block ends count the keys in the order that they come out.
fn recount<K: Ordered + Owned>(
  edit ends: [BlockEnd],
  keys: [K],
  order: [u32],
  tags: ProofOnly<List<Tag<K>>>,
) {
  proved require order.size == keys.size
    and tags.size == keys.size
    and is_order_of(keys, order)
    and are_block_ends(ends, tags)
  claim are_block_ends(ends, reordered(tags, order))

  for _number, edit end in ends {
    invariant every at, each in ends {
      was = (old ends)[at]
      each.run == was.run
        and if at < _number {
          1 <= each.merged <= order.size and order[each.merged - 1] == was.merged - 1
        } else {
          each == was
        }
    }

    end.merged = count_through(keys, order, end.merged - 1)
  }

  prove has_block_ends(ends, reordered(tags, order))
  prove every j in 0..ends.size {
    every i in 0..j { ends[i].merged != ends[j].merged }
  }

  ends.sort_by(end => end.merged)
}

// Turns the indexes of the spans' keys, in the first half of `order`, into their records' places.
fn look_up_places(edit order: [u32], size: Size, spans: [Span]) {
  require order.size == 2 * size
  proved require places_in(spans).size == size and every at in 0..size { order[at] < size }
  claim every at in 0..size { order[at] == places_in(spans)[Int((old order)[at])] }

  // The scratch half of `order` is free now. It gets each key's place, to look the indexes up in.
  var filled = size
  for _number, span in spans {
    invariant filled == size + places_in(spans[.._number]).size and filled <= order.size
    invariant every at in 0..filled {
      order[at]
        == if at < size { Int((old order)[at]) } else { places_in(spans[.._number])[at - size] }
    }

    length = Int(span.end - span.start)
    if length <= short_span and filled + short_span <= order.size {
      // A fixed count needs no unpredictable branch. Later spans overwrite what's beyond this one.
      for at, edit place in order[filled..filled + short_span] { place = span.start +% u32(at) }
    } else {
      for at, edit place in order[filled..filled + length] { place = span.start + u32(at) }
    }

    filled += length
  }

  for at in 0..size { order[at] = order[size + order[at]] }
}

// Where each sorted stretch of keys starts, and then where the last one ends. Spans that follow on
// from each other make one stretch. Reading the keys in order also brings them to this core
// quickly.
fn run_edges<K: Ordered>(keys: [K], spans: Size) -> List<Size> {
  claim are_run_edges(keys, result)

  var edges = List.filled(spans + 2, Size(0)), count: Size = 1
  for at in 1..keys.size {
    edges[count] = at
    count += Int(keys[at] < keys[at - 1])
  }

  edges[count] = keys.size
  edges.truncate(count + 1)
  edges
}

// Returns how many keys come out before the one at `last`, plus one for that.
fn count_through<K: Ordered>(keys: [K], order: [u32], last: Size) -> Size {
  proved require order.size == keys.size and is_order_of(keys, order) and last < keys.size
  claim 1 <= result <= order.size and order[result - 1] == last

  order.partition_point(index => {
    if index <= last { keys[Int(index)] <= keys[last] } else { keys[Int(index)] < keys[last] }
  })
}
