// What a bound stands for, in terms of the records that have been read.

part of bound

// Whether the bound is just after this record.
internal spec fn Bound.marks(self, pieces: [Piece], known: History<K>) -> Bool {
  known.has(@last)
    and @key == @last.key
    and @piece < pieces.size
    and @last.run == pieces[@piece].run
    and @last.position == @end - 1 + pieces[@piece].shift
    and @end <= pieces[@piece].end
    and every earlier in 0..@piece { pieces[earlier].ends_by(@last.run, @last.position) }
}

// Whether `is_after` is right about each record of the piece that has this number.
internal spec fn Bound.divides(self, piece: Piece, number: Int, known: History<K>) -> Bool {
  piece.fits(known)
    and (number != @piece or @end <= piece.end)
    and every position in piece.first()..piece.beyond() {
      tag = known.tags[piece.run][position]
      @last.precedes(tag)
        == if number < @piece {
          tag.key > @key
        } else if number > @piece {
          tag.key >= @key
        } else {
          position - piece.shift >= @end
        }
    }
}

internal proof fn bound_divides_piece<K: Ordered + Owned>(
  bound: Bound<K>,
  pieces: [Piece],
  number: Int,
  known: History<K>,
) {
  require are_pieces(pieces, known), bound.marks(pieces, known), 0 <= number < pieces.size
  claim bound.divides(pieces[number], number, known)
}
