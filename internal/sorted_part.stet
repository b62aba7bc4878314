// Merges one range of keys by copying its records out and sorting them. With hundreds of runs,
// std's sort beats merging, since it knows how to sort numbers and text with few comparisons.

import ./window { BlockEnd, Division, Piece }

// `output` is used again for later parts, so only its first `size` records count.
pub type SortedPart<T: Owned> {
  pub output: List<T> = [],
  pub readonly size: Size = 0,
  pub readonly block_ends: List<BlockEnd> = [],
}

pub fn SortedPart.new<T: Owned>() -> SortedPart<T> { SortedPart {} }

pub fn merge_all<T: Copy + Owned, K: Ordered + Copy + Owned>(
  edit parts: [SortedPart<T>],
  records: [T],
  division: Division,
  key: pure fn(T) -> K,
) {
  parts.parallel_each((number, edit part) => part.merge(records, division.pieces_of(number), key))
}

fn SortedPart.merge<T: Copy + Owned, K: Ordered + Copy + Owned>(
  edit self,
  records: [T],
  pieces: [Piece],
  key: pure fn(T) -> K,
) {
  @size = window.count_records(pieces)
  if @output.size < @size { @output.grow_to(@size, records[pieces[0].start]) }

  // Threads share a lock when they free or allocate in bulk, so old records are replaced singly.
  edit output = @output[..@size]
  var filled: Size = 0
  for piece in pieces {
    source = records[piece.start..piece.end]
    for at, edit record in output[filled..filled + source.size] { record = source[at] }
    filled += source.size
  }

  output.sort_by(key)

  @block_ends.clear()
  for number, piece in pieces {
    if piece.ends_block {
      merged = count_through(output, records, pieces[..number + 1], key)
      @block_ends.push(BlockEnd { merged, run: piece.run })
    }
  }

  @block_ends.sort_by(end => end.merged)
}

// Returns how many records of the output come before the last one of these pieces, or are that one.
fn count_through<T: Owned, K: Ordered + Copy + Owned>(
  output: [T],
  records: [T],
  pieces: [Piece],
  key: pure fn(T) -> K,
) -> Size {
  last = key(records[pieces[pieces.size - 1].end - 1])
  smaller = output.partition_point(record => key(record) < last)
  if smaller + 1 == output.size or key(output[smaller + 1]) != last { return smaller + 1 }

  smaller + pieces.sum(piece => {
    block = records[piece.start..piece.end]
    rest = block[block.partition_point(record => key(record) < last)..]
    if rest.is_empty() or key(rest[0]) != last { return 0 }
    rest.partition_point(record => key(record) == last)
  })
}
