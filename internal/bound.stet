// Divides a window by key, into parts that can be merged independently.

part proofs/bound

import ./history { History, Tag }
import ./piece { Piece, are_pieces, count_records }

// A place in the output: just after the record with this key that's at `end - 1`, in this piece.
pub data Bound<K: Ordered + Owned> { key: K, piece: Size, end: Size, last: ProofOnly<Tag<K>> }

// Whether the record with this key, at this place in this piece, comes out before the bound.
internal inline fn Bound.is_after(self, key: K, piece: Size, place: Size) -> Bool {
  if piece < @piece { key <= @key } else if piece > @piece { key < @key } else { place < @end }
}

// Part sizes are then within about a seventh of each other.
const samples_per_part = 48

// Chooses the bounds between this many parts of about equal size, from an even sample of the keys.
internal fn choose_bounds<T: Owned, K: Ordered + Copy + Owned>(
  records: [T],
  pieces: [Piece],
  parts: Size,
  key: pure fn(T) -> K,
  known: ProofOnly<History<K>>,
) -> List<Bound<K>> {
  proved require are_pieces(pieces, known)
    and every piece in pieces { piece.is_in(records, known, key) }
  claim result.size == max(parts - 1, 0) and every bound in result { bound.marks(pieces, known) }

  if parts <= 1 { return [] }
  stride = max(1, count_records(pieces) / (parts * samples_per_part))
  var samples = List<Bound<K>>()
  for number, piece in pieces {
    invariant every sample in samples { sample.marks(pieces, known) }

    // If every piece were sampled at the same places, the samples of similar runs would bunch up.
    var at = piece.start + Int((u64(number) *% 0x9e37_79b9_7f4a_7c15).mul_high(u64(stride)))
    while at < piece.end {
      spec last = known.tags[piece.run][at + piece.shift]
      samples.push(Bound {
        key: key(records[at]),
        piece: number,
        end: at + 1,
        last: proof_only(last),
      })

      at += stride
    }
  }

  samples.sort_by(sample => sample.key)
  List.filled_by(parts - 1, part => samples[(part + 1) * samples.size / parts])
}
