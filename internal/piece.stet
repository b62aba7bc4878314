// The stretches of loaded records that make up a window.

part proofs/piece

import ./history { History, Tag }

// Records of one block, as positions in `Buffers.records`. Pieces are always listed by run and then
// by block, which is the order in which their equal keys come out.
pub data Piece {
  run: Size,
  start: Size,
  end: Size,
  ends_block: Bool,
  shift: Int,  // What to add to those positions, to get positions in the run.
}

internal fn Piece.size(self) -> Size { @end - @start }

internal fn count_records(pieces: [Piece]) -> Size { pieces.sum(piece => Int(piece.size())) }
