// Finds the loaded records that can be merged without waiting for another read, and divides them by
// key into parts that can be merged independently.

import ./supply { Supply }

// Records of one block, as positions in `Buffers.records`. Pieces are always listed by run and then
// by block, which is the order in which their equal keys come out.
pub data Piece { run: Size, start: Size, end: Size, ends_block: Bool }

internal fn Piece.size(self) -> Size { @end - @start }

// A place in the output: just after the record with this key that's at `end - 1`, in this piece.
pub data Bound<K: Owned> { key: K, piece: Size, end: Size }

// How much of a run no window has taken yet, and where that starts in the run's current block.
pub data Progress { records_left: Size, offset: Size = 0 }

// The runs offer a window about this many blocks between them, beyond three each. Every part
// looks at each piece, so a window has to stay short even if the pool holds the whole input.
const blocks_on_offer = 256

// Part sizes are then within about a tenth of each other.
const samples_per_part = 96

// Takes every record up to the horizon, which is where a run that has more to come first runs out.
// Returns none when the runs are finished.
internal fn take_next<T: Owned, K: Ordered + Copy + Owned>(
  supply: Supply<T, K>,
  edit runs: [Progress],
  key: pure fn(T) -> K,
) -> List<Piece>? {
  unfinished = runs.count(run => run.records_left > 0)
  if unfinished == 0 { return none }

  horizon = find_horizon(supply, runs, 3 + blocks_on_offer / unfinished)
  var pieces = List<Piece>(), bound: Bound<K>? = none
  pieces.reserve(2 * unfinished)
  for run, progress in runs {
    var left = progress.records_left, offset = progress.offset
    var next = supply.forecaster.current_buffer(run)
    while next is some(buffer) {
      if horizon is some(last) {
        // Ties only come before the horizon in its own run and those before it.
        first = supply.memory.first_key(buffer)
        if first > last.key or (bound is not none and first == last.key) { break }
      }

      start = supply.memory.start_of(buffer) + offset
      end = start + min(left, supply.setup.block_records - offset)
      pieces.push(Piece { run, start, end, ends_block: true })
      if horizon is some(last) and last.buffer == buffer {
        bound = Bound { key: last.key, piece: pieces.size - 1, end }
        break
      }

      (left, offset) = (left - (end - start), 0)
      next = supply.forecaster.buffer_after(run, buffer)
    }
  }

  if bound is some(last) {
    ends = cut(supply.memory.records, pieces, last, key)
    for number, edit piece in pieces {
      piece.ends_block = ends[number] == piece.end
      piece.end = ends[number]
    }

    pieces.retain(piece => piece.size() > 0)
  }

  for piece in pieces {
    edit progress = runs[piece.run]
    progress.records_left -= piece.size()
    progress.offset = if piece.ends_block { 0 } else { progress.offset + piece.size() }
  }

  pieces
}

// A buffer and its last key.
type Horizon<K: Owned> { key: K, buffer: Size }

// Each run offers its loaded blocks, up to a limit. This finds the offer that runs out first, of
// those that don't finish their run.
fn find_horizon<T: Owned, K: Ordered + Copy + Owned>(
  supply: Supply<T, K>,
  runs: [Progress],
  most_blocks: Size,
) -> Horizon<K>? {
  block_records = supply.setup.block_records
  var horizon: Horizon<K>? = none
  for run, progress in runs {
    var buffer = supply.forecaster.current_buffer(run) else continue
    var blocks = 1
    while blocks < most_blocks and supply.forecaster.buffer_after(run, buffer) is some(next) {
      (buffer, blocks) = (next, blocks + 1)
    }

    if progress.offset + progress.records_left <= blocks * block_records { continue }
    if horizon is some(first) and first.key <= supply.memory.last_key(buffer) { continue }
    horizon = Horizon { key: supply.memory.last_key(buffer), buffer }
  }

  horizon
}

internal fn count_records(pieces: [Piece]) -> Size { pieces.sum(piece => Int(piece.size())) }

// Chooses the bounds between this many parts of about equal size, from an even sample of the keys.
internal fn choose_bounds<T: Owned, K: Ordered + Copy + Owned>(
  records: [T],
  pieces: [Piece],
  parts: Size,
  key: pure fn(T) -> K,
) -> List<Bound<K>> {
  if parts <= 1 { return [] }
  stride = max(1, count_records(pieces) / (parts * samples_per_part))
  var samples = List<Bound<K>>()
  for number, piece in pieces {
    // If every piece were sampled at the same places, the samples of similar runs would bunch up.
    var at = piece.start + Int((u64(number) *% 0x9e37_79b9_7f4a_7c15).mul_high(u64(stride)))
    while at < piece.end {
      samples.push(Bound { key: key(records[at]), piece: number, end: at + 1 })
      at += stride
    }
  }

  samples.sort_by(sample => sample.key)
  List.filled_by(parts - 1, part => samples[(part + 1) * samples.size / parts])
}

// A binary search that has narrowed its answer to `at..=at + size`.
type Search { at: Size, size: Size }

// Returns, for each piece, where the records that come after the bound begin.
fn cut<T: Owned, K: Ordered + Copy + Owned>(
  records: [T],
  pieces: [Piece],
  bound: Bound<K>,
  key: pure fn(T) -> K,
) -> List<Size> {
  var searches = pieces.map(piece => Search { at: piece.start, size: piece.size() })
  searches[bound.piece] = Search { at: bound.end, size: 0 }
  search_all(records, edit searches[..bound.piece], record => key(record) <= bound.key)
  search_all(records, edit searches[bound.piece..], record => key(record) < bound.key)
  searches.map(search => search.at)
}

// Most steps miss the cache. The searches take turns, so that many of those misses overlap.
fn search_all<T>(records: [T], edit searches: [Search], is_before: pure fn(T) -> Bool) {
  var longest: Size = 0
  for search in searches {
    records.prefetch(search.at + search.size / 2)
    longest = max(longest, search.size)
  }

  for _ in 0..u64(longest).bit_width() {
    for edit search in searches {
      if search.size == 0 { continue }
      half = search.size / 2
      search.at += (search.size - half) * Int(is_before(records[search.at + half]))
      search.size = half
      records.prefetch(search.at + half / 2)
    }
  }
}
