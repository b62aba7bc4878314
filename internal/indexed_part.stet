// Works out the order of one range of keys, and leaves its records where they are.
//
// Only the keys go to another thread. Once another core has read a record, it takes several times
// as long to load a new one over it, which for a large record costs more than the merge does.

import parallel
import ./merge_order
import ./window { BlockEnd, Division, Piece }

// In records. They were loaded long ago, so they come from main memory.
const prefetch_distance = 64

// Record i of the part has `keys[i]`, and is at `places[i]` in `Buffers.records`. The lists are
// used again for later parts, so only their first `size` items count.
pub type IndexedPart<K: Owned> {
  pub readonly size: Size = 0,
  keys: List<K> = [],
  pub readonly places: List<Size> = [],
  pub readonly order: List<u32> = [],
  pub readonly block_ends: List<BlockEnd> = [],
}

pub fn IndexedPart.new<K: Owned>() -> IndexedPart<K> { IndexedPart {} }

// This thread takes each part's keys in turn, while other threads merge those that it has taken.
// `parts[0]` is for the division's part `first`.
pub fn merge_all<T: Owned, K: Ordered + Copy + Owned>(
  edit parts: [IndexedPart<K>],
  records: [T],
  division: Division,
  key: pure fn(T) -> K,
  first: Size = 0,
) {
  pieces = division.pieces_of(first)
  parts[0].take_keys(records, pieces, key)
  if parts.size == 1 { return parts[0].merge(pieces) }
  parts.edit_split(1, (edit taken, edit later) => {
    _ = parallel.both_complete(
      () => merge_all(edit later, records, division, key, first + 1),
      () => taken[0].merge(pieces),
    )
  })
}

fn IndexedPart.take_keys<K: Copy + Owned, T: Owned>(
  edit self,
  records: [T],
  pieces: [Piece],
  key: pure fn(T) -> K,
) {
  @size = window.count_records(pieces)
  if @keys.size < @size { @keys.grow_to(@size, key(records[pieces[0].start])) }
  @places.grow_to(@size, 0)
  var filled: Size = 0
  for piece in pieces {
    source = records[piece.start..piece.end]
    edit keys = @keys[filled..filled + source.size]
    edit places = @places[filled..filled + source.size]
    for at, record in source {
      records.prefetch(piece.start + at + prefetch_distance)
      keys[at] = key(record)
      places[at] = piece.start + at
    }

    filled += source.size
  }
}

fn IndexedPart.merge<K: Ordered + Owned>(edit self, pieces: [Piece]) {
  var run_edges: List<Size> = [0], last_records = List<(Size, Size)>(), filled: Size = 0
  for number, piece in pieces {
    filled += piece.size()
    if pieces.get(number + 1)?.run != piece.run { run_edges.push(filled) }
    if piece.ends_block { last_records.push((filled - 1, piece.run)) }
  }

  @order.grow_to(2 * @size, 0)
  merge_order.find(@keys[..@size], run_edges, edit @order[..2 * @size])

  @block_ends.clear()
  for (last, run) in last_records {
    merged = @order[..@size].partition_point(index => {
      if index <= last { @keys[Int(index)] <= @keys[last] } else { @keys[Int(index)] < @keys[last] }
    })

    @block_ends.push(BlockEnd { merged, run })
  }

  @block_ends.sort_by(end => end.merged)
}
