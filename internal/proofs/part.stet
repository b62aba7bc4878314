// What a part stands for, in terms of the records that have been read.

part of part

// Whether `ends` lists, in order, each of these records that's the last of its block.
internal spec fn are_block_ends<K: Ordered + Owned>(ends: [BlockEnd], tags: [Tag<K>]) -> Bool {
  has_block_ends(ends, tags) and every j in 0..ends.size {
    every i in 0..j { ends[i].merged < ends[j].merged }
  }
}

internal spec fn has_block_ends<K: Ordered + Owned>(ends: [BlockEnd], tags: [Tag<K>]) -> Bool {
  (every end in ends {
    1 <= end.merged <= tags.size
      and tags[end.merged - 1].ends_block
      and tags[end.merged - 1].run == end.run
  })
    and every at, tag in tags {
      if tag.ends_block {
        any end in ends { end.merged == at + 1 }
      }
    }
}

spec fn places_in(spans: [Span]) -> [Int] {
  last = spans.last() else return []
  places_in(spans[..spans.size - 1]) + range_list(last.start, last.end)
}

// Whether the part has its records' keys and places, by run and then by position.
spec fn Part.is_taken(self) -> Bool {
  @tags.size == @size
    and @size <= @keys.size
    and places_in(@spans).size == @size
    and (every at, tag in @tags { @keys[at] == tag.key and places_in(@spans)[at] == tag.place })
    and (every j in 0..@size {
      every i in 0..j { @tags[i].wins_tie_with(@tags[j]) }
    })
    and are_block_ends(@block_ends, @tags)
}

// Whether it has their places in the order that they come out.
internal spec fn Part.is_merged(self) -> Bool {
  @tags.size == @size
    and @size <= @order.size
    and (every at, tag in @tags { @order[at] == tag.place })
    and are_in_order(@tags)
    and are_block_ends(@block_ends, @tags)
}

// Whether these are the records that the pieces have lost, and they come before all that are left.
internal spec fn are_front_of<K: Ordered + Owned>(
  tags: [Tag<K>],
  before: [Piece],
  after: [Piece],
  known: History<K>,
) -> Bool {
  opaque

  (every tag: Tag<K> {
    tags.has(tag) == (known.has(tag) and hold(before, tag) and not hold(after, tag))
  })
    and every other: Tag<K> {
      if known.has(other) and hold(after, other) {
        hold(before, other) and every tag in tags { tag.precedes(other) }
      }
    }
}

// Whether the parts were taken one after another, from the pieces `before`, and left those `after`.
internal spec fn are_merged_fronts<K: Ordered + Owned>(
  parts: [Part<K>],
  before: [Piece],
  after: [Piece],
  known: History<K>,
) -> Bool {
  opaque

  identical(left_after(parts.size, parts, before), after) and every number, part in parts {
    part.is_merged()
      and are_front_of(part.tags, left_after(number, parts, before), part.pieces_left, known)
  }
}

// `tags` are those that the first part had before it was merged, and it left the pieces `between`.
proof fn first_joins_fronts<K: Ordered + Owned>(
  parts: [Part<K>],
  tags: [Tag<K>],
  before: [Piece],
  between: [Piece],
  after: [Piece],
  known: History<K>,
) {
  require parts.size > 0, parts[0].is_merged(), identical(parts[0].pieces_left, between)
  require are_front_of(tags, before, between, known)
  require every tag: Tag<K> { parts[0].tags.has(tag) == tags.has(tag) }
  require if parts.size == 1 {
    identical(between, after)
  } else {
    are_merged_fronts(parts[1..], between, after, known)
  }

  claim are_merged_fronts(parts, before, after, known)

  // The later parts are fronts of what the first one left.
  prove are_front_of(parts[0].tags, before, between, known)

  unfold are_merged_fronts(parts[1..], between, after, known)
  prove every number in 1..=parts.size {
    identical(left_after(number, parts, before), left_after(number - 1, parts[1..], between))
  }
}

internal spec fn left_after<K: Ordered + Owned>(
  count: Int,
  parts: [Part<K>],
  before: [Piece],
) -> [Piece] {
  if 0 < count <= parts.size { parts[count - 1].pieces_left } else { before }
}

spec fn is_within<K: Ordered + Owned>(tag: Tag<K>, bound: read Bound<K>?) -> Bool {
  if bound is some(end) { not end.last.precedes(tag) }
}

// Whether the piece has lost just its records that are within the bound.
spec fn is_cut_at<K: Ordered + Owned>(
  piece: Piece,
  was: Piece,
  bound: read Bound<K>?,
  known: History<K>,
) -> Bool {
  every tag: Tag<K> {
    if known.has(tag) {
      piece.has(tag) == (was.has(tag) and not is_within(tag, bound))
    }
  }
}

// Whether the records' keys follow the first `size` of those that were there before.
spec fn has_added_keys<K: Ordered + Owned, T>(
  keys: [K],
  before: [K],
  size: Size,
  records: [T],
  key: pure fn(T) -> K,
) -> Bool {
  size <= before.size and size + records.size <= keys.size and every at in 0..size + records.size {
    keys[at] == if at < size { before[at] } else { key(records[at - size]) }
  }
}

spec fn reordered<K: Ordered + Owned>(tags: [Tag<K>], order: [u32]) -> [Tag<K>] {
  opaque

  require every index in order { index < tags.size }
  claim result.size == order.size and every at, index in order { result[at] == tags[Int(index)] }

  range_list(0, order.size).map(at => tags[Int(order[at])])
}

proof fn reordering_sorts<K: Ordered + Owned>(tags: [Tag<K>], keys: [K], order: [u32]) {
  require keys.size == tags.size, order.size == tags.size, is_order_of(keys, order)
  require every at, tag in tags { keys[at] == tag.key }
  require every j in 0..tags.size {
    every i in 0..j { tags[i].wins_tie_with(tags[j]) }
  }

  claim are_in_order(reordered(tags, order))
  claim every tag: Tag<K> { reordered(tags, order).has(tag) == tags.has(tag) }
}
