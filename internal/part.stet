// Works out the order of one range of a window's keys, and leaves its records where they are.
//
// Only keys go to other threads. A record may hold a handle, such as an open file, that can't, and
// a parallel loop that saw the records wouldn't compile for such a caller.

import parallel
import ./merge_order
import ./window { Bound, Piece }

// How far ahead to prefetch. The records were loaded long ago, so they've often left the cache.
const pieces_ahead = 6
const records_ahead = 48

// The run's current block is empty once this many of the part's records have been merged.
pub data BlockEnd { merged: Size, run: Size }

// Neighboring positions in `Buffers.records`. It's small, since it has to go to another core.
type Span { start: u32, end: u32 }

// The lists are used again for later parts.
pub type Part<K: Owned> {
  spans: List<Span> = [],
  keys: List<K> = [],  // The first `size` are those of the spans' records.
  size: Size = 0,
  order: List<u32> = [],
  // Until the part is merged, these count the keys in the order that they were taken.
  pub readonly block_ends: List<BlockEnd> = [],
}

internal fn Part.new<K: Owned>() -> Part<K> { Part {} }

// The positions of the part's records in `Buffers.records`, in the order that they come out.
internal fn Part.places(self) -> [u32] { @order[..@size] }

// Takes parts off the front of the pieces, and merges them. They end at the first bounds, except
// that the last takes all that's left if the bounds have run out. This thread takes each part's
// keys in turn, while other threads merge those that it has taken.
// allow(may-not-terminate): each call has one part fewer, and there are only a handful.
internal fn merge_all<T: Owned, K: Ordered + Copy + Owned>(
  edit parts: [Part<K>],
  records: [T],
  edit pieces: [Piece],
  bounds: [Bound<K>],
  key: pure fn(T) -> K,
) {
  parts[0].take_keys(records, edit pieces, bounds.first(), key)
  if parts.size == 1 { return parts[0].merge() }
  parts.edit_split(1, (edit taken, edit later) => {
    _ = parallel.both_complete(
      () => merge_all(edit later, records, edit pieces, bounds[1..], key),
      () => taken[0].merge(),
    )
  })
}

fn Part.take_keys<K: Ordered + Copy + Owned, T: Owned>(
  edit self,
  records: [T],
  edit pieces: [Piece],
  bound: read Bound<K>?,
  key: pure fn(T) -> K,
) {
  @spans.clear()
  @block_ends.clear()
  @size = 0
  for number in 0..pieces.size {
    if pieces.get(number + pieces_ahead) is some(later) {
      for line in 0..3 { records.prefetch(later.start + 8 * line) }
    }

    edit piece = pieces[number]
    end = match bound {
      none => @take_while(records, piece.start, piece.end, key, _ => true)
      some(last) if number < last.piece =>
        @take_while(records, piece.start, piece.end, key, next => next <= last.key)
      some(last) if number > last.piece =>
        @take_while(records, piece.start, piece.end, key, next => next < last.key)
      some(last) => @take_while(records, piece.start, last.end, key, _ => true)
    }

    if end == piece.start { continue }
    @spans.push(Span { start: u32(piece.start), end: u32(end) })
    if piece.ends_block and end == piece.end {
      @block_ends.push(BlockEnd { merged: @size, run: piece.run })
    }

    piece.start = end
  }
}

// Takes keys from `start` on, and returns where it stopped. An earlier part's keys are replaced one
// at a time, since freeing many at once and then allocating them again is slow.
inline fn Part.take_while<K: Owned, T>(
  edit self,
  records: [T],
  start: Size,
  end: Size,
  key: pure fn(T) -> K,
  is_wanted: fn(K) -> Bool,
) -> Size {
  var size = @size
  for at, record in records[start..end] {
    records.prefetch(start + at + records_ahead)
    next = key(record)
    if not is_wanted(next) { break }
    if size < @keys.size { @keys[size] = next } else { @keys.push(next) }
    size += 1
  }

  stopped = start + size - @size
  @size = size
  stopped
}

fn Part.merge<K: Ordered + Owned>(edit self) {
  keys = @keys[..@size]
  @order.grow_to(2 * keys.size, 0)
  edit order = @order[..2 * keys.size]
  merge_order.find(keys, run_edges(keys, @spans.size), edit order)

  for edit end in @block_ends {
    end.merged = count_through(keys, order[..keys.size], end.merged - 1)
  }

  @block_ends.sort_by(end => end.merged)

  // The scratch half of `order` is free now. It gets each key's place, to look the indexes up in.
  var filled = keys.size
  for span in @spans {
    size = Int(span.end - span.start)
    for at, edit place in order[filled..filled + size] { place = span.start + u32(at) }
    filled += size
  }

  for at in 0..keys.size { order[at] = order[keys.size + order[at]] }
}

// Where each sorted stretch of keys starts, and then where the last one ends. Spans that follow on
// from each other make one stretch. Reading the keys in order also brings them to this core
// quickly.
fn run_edges<K: Ordered>(keys: [K], spans: Size) -> List<Size> {
  var edges = List.filled(spans + 2, Size(0)), count: Size = 1
  for at in 1..keys.size {
    edges[count] = at
    count += Int(keys[at] < keys[at - 1])
  }

  edges[count] = keys.size
  edges.truncate(count + 1)
  edges
}

// Returns how many keys come out before the one at `last`, plus one for that.
fn count_through<K: Ordered>(keys: [K], order: [u32], last: Size) -> Size {
  order.partition_point(index => {
    if index <= last { keys[Int(index)] <= keys[last] } else { keys[Int(index)] < keys[last] }
  })
}
