// Finds the loaded records that can be merged without waiting for another read, and divides them by
// key into parts that can be merged independently.

part proofs/window

import ./history { History, Tag }
import ./supply { Supply, chains_are_in_order, ready_to_merge }

// Records of one block, as positions in `Buffers.records`. Pieces are always listed by run and then
// by block, which is the order in which their equal keys come out.
pub data Piece {
  run: Size,
  start: Size,
  end: Size,
  ends_block: Bool,
  shift: ProofOnly<Int>,  // What to add to those positions, to get positions in the run.
}

internal fn Piece.size(self) -> Size { @end - @start }

// A place in the output: just after the record with this key that's at `end - 1`, in this piece.
pub data Bound<K: Ordered + Owned> { key: K, piece: Size, end: Size, last: ProofOnly<Tag<K>> }

// How many records windows have taken from a run, and how many of those are in its current block.
pub data Progress { taken: Size = 0, offset: Size = 0 }

// The runs offer a window about this many blocks between them, beyond three each. Every part
// looks at each piece, so a window has to stay short even if the pool holds the whole input.
const blocks_on_offer = 256

// Part sizes are then within about a tenth of each other.
const samples_per_part = 96

// Takes every record up to the horizon, which is where a run that has more to come first runs out.
// Returns none when the runs are finished.
internal fn take_next<T: Owned, K: Ordered + Copy + Owned>(
  supply: Supply<T, K>,
  edit runs: [Progress],
  key: pure fn(T) -> K,
) -> List<Piece>? {
  spec known = supply.history()
  spec taken = taken_by(old runs)
  proved require supply.is_ready(key) and is_progress(runs, known) and is_up_to_date(supply, taken)
  claim is_progress(runs, known)
  claim (result is none) == every run, count in taken { count == known.runs[run].records }
  claim if result is some(pieces) {
    are_pieces(pieces, known)
      and is_window(pieces, taken, taken_by(runs), known)
      and any piece in pieces { piece.start < piece.end }
  }

  var unfinished: Size = 0
  for run, progress in runs {
    invariant (unfinished == 0)
      == every earlier in 0..run { taken[earlier] == known.runs[earlier].records }

    unfinished += Int(progress.taken < supply.records_in(run))
  }

  if unfinished == 0 { return none }

  proof ready_to_merge(supply, key)
  prove every run, progress in runs { progress.is_current(run, supply) } by {
    progress_is_current(progress, run, supply)
  }

  horizon = find_horizon(supply, runs, 3 + blocks_on_offer / unfinished)
  prove if horizon is some(limit) { limit.last.position >= taken[limit.last.run] }
  prove every run, progress in runs {
    progress.taken == known.runs[run].records
      or (taken[run] < known.tags[run].size and known.has(known.tags[run][taken[run]]))
  }

  var pieces = List<Piece>(), bound: Bound<K>? = none
  pieces.reserve(2 * unfinished)
  for run, progress in runs {
    invariant is_listed_to(run, 0, pieces, bound, horizon, taken, known)

    list_pieces(supply, run, progress, horizon, edit pieces, edit bound, proof_only(taken))
  }

  proof unfold is_listed_to(runs.size, 0, pieces, bound, horizon, taken, known)
  if bound is some(last) {
    proof unmerged_pieces_are_in_memory(pieces, known, supply, key)
    trim(supply.memory.records, edit pieces, last, key, proof_only(known))
  }

  prove every tag: Tag<K> {
    if known.has(tag) {
      hold(pieces, tag) == (tag.position >= taken[tag.run] and is_within(tag, horizon))
    }
  }

  prove not pieces.is_empty()
  prove every tag: Tag<K> {
    if is_within(tag, horizon) { known.is_settled(tag) }
  }

  proof pieces_leave_no_gap(pieces, taken, horizon, known)
  count_taken<K>(pieces, edit runs, proof_only(known))
  pieces
}

// Adds the run's blocks that start within the horizon, and sets the bound if one of them ends
// there.
fn list_pieces<T: Owned, K: Ordered + Copy + Owned>(
  supply: Supply<T, K>,
  run: Size,
  progress: Progress,
  horizon: Horizon<K>?,
  edit pieces: List<Piece>,
  edit bound: Bound<K>?,
  taken: ProofOnly<List<Int>>,
) {
  spec known = supply.history()
  proved require supply.is_in_step()
    and supply.has_chains_loaded()
    and progress.is_current(run, supply)
  proved require taken.size == known.tags.size
    and taken[run] == supply.fronts[run] + progress.offset
  proved require if horizon is some(limit) {
    limit.is_in(supply) and limit.last.position >= taken[limit.last.run]
  }

  proved require is_listed_to(run, 0, pieces, bound, horizon, taken, known)
  claim is_listed_to(run + 1, 0, pieces, bound, horizon, taken, known)

  proof {
    chains_are_in_order(supply, run)
    skip_taken(run, pieces, bound, horizon, taken, known)
  }

  var left = supply.records_in(run) - progress.taken, offset = progress.offset
  var next = supply.forecaster.current_buffer(run)
  spec var link = 0
  spec var position = taken[run]
  while next is some(buffer) {
    invariant link >= 0 and next == supply.chain(run).get(link) and position >= taken[run]
    invariant position + left == known.runs[run].records
    invariant if next is some(held) {
      supply.has_block(run, position - offset, held)
        and left > 0
        and offset < supply.setup.block_records
    } else {
      position >= known.tags[run].size
    }

    invariant if horizon is some(limit) and limit.last.run == run {
      link <= limit.link and position <= limit.last.position
    }

    invariant is_listed_to(run, position, pieces, bound, horizon, taken, known)

    prove position - offset == supply.fronts[run] + link * supply.setup.block_records
    if horizon is some(limit) {
      // Ties only come before the horizon in its own run and those before it.
      first = supply.memory.first_key(buffer)
      prove first <= known.tags[run][position].key
      if first > limit.key or (bound is not none and first == limit.key) { break }
    }

    start = supply.memory.start_of(buffer) + offset
    end = start + min(left, supply.setup.block_records - offset)
    piece = Piece { run, start, end, ends_block: true, shift: proof_only(position - start) }
    prove piece.fits(known)
    spec (listed, unbounded) = (pieces, bound)
    pieces.push(piece)
    spec position = piece.beyond()
    if horizon is some(limit) and limit.buffer == buffer {
      proof chains_are_in_order(supply, limit.last.run)
      prove limit.last.run == run and limit.last.position == position - 1
      bound = Bound { key: limit.key, piece: pieces.size - 1, end, last: limit.last }
      proof list_piece(piece, listed, unbounded, bound, horizon, taken, known)
      break
    }

    prove if horizon is some(limit) and limit.last.run == run {
      link < limit.link
        and (link + 1) * supply.setup.block_records <= limit.link * supply.setup.block_records
        and position <= limit.last.position
    }

    proof list_piece(piece, listed, bound, bound, horizon, taken, known)
    (left, offset) = (left - (end - start), 0)
    next = supply.forecaster.buffer_after(run, buffer)
    spec link += 1
  }

  proof skip_rest_of_run(run, position, pieces, bound, horizon, taken, known)
}

// Leaves out the records that come after the bound.
fn trim<T: Owned, K: Ordered + Copy + Owned>(
  records: [T],
  edit pieces: List<Piece>,
  bound: Bound<K>,
  key: pure fn(T) -> K,
  known: ProofOnly<History<K>>,
) {
  proved require are_pieces(pieces, known)
    and bound.marks(pieces, known)
    and pieces[bound.piece].start < bound.end
  proved require every piece in pieces { piece.ends_block and piece.is_in(records, known, key) }
  claim are_pieces(pieces, known) and every piece in pieces { piece.start < piece.end }
  claim every tag: Tag<K> {
    if known.has(tag) {
      hold(pieces, tag) == (hold(old pieces, tag) and not bound.last.precedes(tag))
    }
  }

  ends = cut(records, pieces, bound, key, known)
  for number, edit piece in pieces {
    piece.ends_block = ends[number] == piece.end
    piece.end = ends[number]
  }

  pieces.retain(piece => piece.size() > 0)
}

fn count_taken<K: Ordered + Owned>(
  pieces: [Piece],
  edit runs: [Progress],
  known: ProofOnly<History<K>>,
) {
  spec from = taken_by(old runs)
  proved require are_pieces(pieces, known)
    and is_progress(runs, known)
    and every piece in pieces { piece.start < piece.end }

  // Each run's pieces go on from its progress, with no gap.
  proved require every tag: Tag<K> {
    if known.has(tag) and hold(pieces, tag) {
      tag.position >= from[tag.run] and every earlier in from[tag.run]..tag.position {
        hold(pieces, known.tags[tag.run][earlier])
      }
    }
  }

  claim is_progress(runs, known) and are_counted(pieces, from, taken_by(runs), known)

  for _number, piece in pieces {
    invariant is_progress(runs, known)
      and are_counted(pieces[.._number], from, taken_by(runs), known)

    spec next = taken_by(runs)[piece.run]
    spec first = known.tags[piece.run][piece.first()]
    prove known.has(first) and hold(pieces, first) and not hold(pieces[.._number], first)
    prove known.has(known.tags[piece.run][next]) and hold(pieces, known.tags[piece.run][next])

    edit progress = runs[piece.run]
    progress.taken += piece.size()
    progress.offset = if piece.ends_block { 0 } else { progress.offset + piece.size() }
  }
}

// A buffer and its last key.
type Horizon<K: Ordered + Owned> {
  key: K,
  buffer: Size,
  last: ProofOnly<Tag<K>>,
  link: ProofOnly<Size>,  // Where the buffer is in its run's chain.
}

// Each run offers its loaded blocks, up to a limit. This finds the offer that runs out first, of
// those that aren't known to finish their run.
fn find_horizon<T: Owned, K: Ordered + Copy + Owned>(
  supply: Supply<T, K>,
  runs: [Progress],
  most_blocks: Size,
) -> Horizon<K>? {
  spec known = supply.history()
  proved require supply.is_in_step() and supply.has_chains_loaded() and runs.size == known.runs.size
  proved require every run, progress in runs { progress.is_current(run, supply) }
  claim if result is some(limit) { limit.is_in(supply) }
  claim every run in 0..runs.size { is_loaded_to(result, run, known) }

  block_records = supply.setup.block_records
  var horizon: Horizon<K>? = none
  for run, progress in runs {
    invariant if horizon is some(limit) { limit.is_in(supply) and limit.last.run < run }
    invariant every earlier in 0..run { is_loaded_to(horizon, earlier, known) }

    proof chains_are_in_order(supply, run)
    var buffer = supply.forecaster.current_buffer(run) else continue
    var blocks = 1
    while blocks < most_blocks and supply.forecaster.buffer_after(run, buffer) is some(next) {
      invariant supply.chain(run).get(blocks - 1) == buffer

      (buffer, blocks) = (next, blocks + 1)
    }

    prove blocks * block_records <= supply.chain(run).size * block_records
    left = supply.records_in(run) - progress.taken
    if progress.offset + left <= blocks * block_records and not supply.is_open(run) { continue }
    prove supply.has_block(run, supply.fronts[run] + (blocks - 1) * block_records, buffer)
    spec last = known.tags[run][supply.fronts[run] + blocks * block_records - 1]
    if horizon is some(first) and first.key <= supply.memory.last_key(buffer) { continue }
    horizon = Horizon {
      key: supply.memory.last_key(buffer),
      buffer,
      last: proof_only(last),
      link: proof_only(blocks - 1),
    }
  }

  horizon
}

internal fn count_records(pieces: [Piece]) -> Size { pieces.sum(piece => Int(piece.size())) }

// Chooses the bounds between this many parts of about equal size, from an even sample of the keys.
internal fn choose_bounds<T: Owned, K: Ordered + Copy + Owned>(
  records: [T],
  pieces: [Piece],
  parts: Size,
  key: pure fn(T) -> K,
  known: ProofOnly<History<K>>,
) -> List<Bound<K>> {
  proved require are_pieces(pieces, known)
    and every piece in pieces { piece.is_in(records, known, key) }
  claim result.size == max(parts - 1, 0) and every bound in result { bound.marks(pieces, known) }

  if parts <= 1 { return [] }
  stride = max(1, count_records(pieces) / (parts * samples_per_part))
  var samples = List<Bound<K>>()
  for number, piece in pieces {
    invariant every sample in samples { sample.marks(pieces, known) }

    // If every piece were sampled at the same places, the samples of similar runs would bunch up.
    var at = piece.start + Int((u64(number) *% 0x9e37_79b9_7f4a_7c15).mul_high(u64(stride)))
    while at < piece.end {
      spec last = known.tags[piece.run][at + piece.shift]
      samples.push(Bound {
        key: key(records[at]),
        piece: number,
        end: at + 1,
        last: proof_only(last),
      })

      at += stride
    }
  }

  samples.sort_by(sample => sample.key)
  List.filled_by(parts - 1, part => samples[(part + 1) * samples.size / parts])
}

// A binary search that has narrowed its answer to `at..=at + size`.
type Search { at: Size, size: Size }

// Returns, for each piece, where the records that come after the bound begin.
fn cut<T: Owned, K: Ordered + Copy + Owned>(
  records: [T],
  pieces: [Piece],
  bound: Bound<K>,
  key: pure fn(T) -> K,
  known: ProofOnly<History<K>>,
) -> List<Size> {
  proved require are_pieces(pieces, known)
    and bound.marks(pieces, known)
    and pieces[bound.piece].start < bound.end
  proved require every piece in pieces { piece.is_in(records, known, key) }
  claim result.size == pieces.size and every number, piece in pieces {
    piece.start <= result[number] <= piece.end and every position in piece.first()..piece.beyond() {
      (position - piece.shift >= result[number])
        == bound.last.precedes(known.tags[piece.run][position])
    }
  }

  var searches = pieces.map(piece => Search { at: piece.start, size: piece.size() })
  searches[bound.piece] = Search { at: bound.end, size: 0 }
  search_all(records, edit searches[..bound.piece], record => key(record) <= bound.key)
  search_all(records, edit searches[bound.piece..], record => key(record) < bound.key)
  searches.map(search => search.at)
}

// Most steps miss the cache. The searches take turns, so that many of those misses overlap.
fn search_all<T>(records: [T], edit searches: [Search], is_before: pure fn(T) -> Bool) {
  proved require every search in searches {
    every j in search.at..search.at + search.size {
      j < records.size
        and every i in search.at..j { is_before(records[i]) or not is_before(records[j]) }
    }
  }

  claim every number, search in searches {
    search.size == 0 and search.narrows((old searches)[number], records, is_before)
  }

  var longest: Size = 0
  for _number, search in searches {
    invariant every earlier in 0.._number { searches[earlier].size <= longest }

    records.prefetch(search.at + search.size / 2)
    longest = max(longest, search.size)
  }

  for _round in 0..u64(longest).bit_width() {
    invariant every number, search in searches {
      search.size <= longest >> _round
        and search.narrows((old searches)[number], records, is_before)
    }

    prove longest >> (_round + 1) == (longest >> _round) / 2
    for edit search in searches {
      if search.size == 0 { continue }
      half = search.size / 2
      search.at += (search.size - half) * Int(is_before(records[search.at + half]))
      search.size = half
      records.prefetch(search.at + half / 2)
    }
  }
}
