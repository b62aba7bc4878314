// Finds the loaded records that can be merged without waiting for another read, and divides them by
// key into parts that can be merged independently.

part proofs/window

import ./history { History, Tag }
import ./peek { Peek, Peeks }
import ./supply { Supply, chains_are_in_order, ready_to_merge }

// Records of one block, as positions in `Buffers.records`. Pieces are always listed by run and then
// by block, which is the order in which their equal keys come out.
pub data Piece {
  run: Size,
  start: Size,
  end: Size,
  ends_block: Bool,
  shift: Int,  // What to add to those positions, to get positions in the run.
}

internal fn Piece.size(self) -> Size { @end - @start }

// A place in the output: just after the record with this key that's at `end - 1`, in this piece.
pub data Bound<K: Ordered + Owned> { key: K, piece: Size, end: Size, last: ProofOnly<Tag<K>> }

// Whether the record with this key, at this place in this piece, comes out before the bound.
internal inline fn Bound.is_after(self, key: K, piece: Size, place: Size) -> Bool {
  if piece < @piece { key <= @key } else if piece > @piece { key < @key } else { place < @end }
}

// How many records windows have taken from a run, and how many of those are in its current block.
pub data Progress { taken: Size = 0, offset: Size = 0 }

// The runs offer a window about this many blocks between them, beyond three each. Every part
// looks at each piece, so a window has to stay short even if the pool holds the whole input.
const blocks_on_offer = 256

// Part sizes are then within about a seventh of each other.
const samples_per_part = 48

// Takes every record up to the horizon, which is where a run that has more to come first runs out.
// Returns none when the runs are finished.
internal fn take_window<T: Owned, K: Ordered + Copy + Owned>(
  supply: Supply<T, K>,
  edit runs: [Progress],
  edit peeks: Peeks<K>,
  key: pure fn(T) -> K,
) -> List<Piece>? {
  spec known = supply.history()
  spec taken = taken_by(old runs)
  proved require supply.is_ready(key) and is_progress(runs, known) and is_up_to_date(supply, taken)
  proved require peeks.are_right(known)
  claim is_progress(runs, known) and peeks.are_right(known)
  claim (result is none) == every run, count in taken { count == known.runs[run].records }
  claim if result is some(pieces) {
    are_pieces(pieces, known)
      and is_window(pieces, taken, taken_by(runs), known)
      and any piece in pieces { piece.start < piece.end }
  }

  var unfinished: Size = 0
  for run, progress in runs {
    invariant (unfinished == 0)
      == every earlier in 0..run { taken[earlier] == known.runs[earlier].records }

    unfinished += Int(progress.taken < supply.records_in(run))
  }

  if unfinished == 0 { return none }

  proof ready_to_merge(supply, key)
  prove every run, progress in runs { progress.is_current(run, supply) } by {
    progress_is_current(progress, run, supply)
  }

  horizon = find_horizon(supply, runs, 3 + blocks_on_offer / unfinished)
  prove if horizon is some(found) { found.last.position >= taken[found.last.run] }
  prove every run, progress in runs {
    progress.taken == known.runs[run].records
      or (taken[run] < known.tags[run].size and known.has(known.tags[run][taken[run]]))
  }

  var pieces = List<Piece>(), bound: Bound<K>? = none
  pieces.reserve(2 * unfinished)
  for run, progress in runs {
    invariant is_listed_to(run, 0, pieces, bound, horizon, taken, known)

    list_pieces(supply, run, progress, horizon, edit pieces, edit bound, proof_only(taken))
  }

  proof unfold is_listed_to(runs.size, 0, pieces, bound, horizon, taken, known)
  if bound is some(last) {
    proof unmerged_pieces_are_in_memory(pieces, known, supply, key)
    trim(supply.memory.records, edit pieces, last, edit peeks, key, proof_only(known))
  }

  prove every tag: Tag<K> {
    if known.has(tag) {
      hold(pieces, tag) == (tag.position >= taken[tag.run] and is_within(tag, horizon))
    }
  }

  prove not pieces.is_empty()
  prove every tag: Tag<K> {
    if is_within(tag, horizon) { known.is_settled(tag) }
  }

  proof pieces_leave_no_gap(pieces, taken, horizon, known)
  count_taken<K>(pieces, edit runs, proof_only(known))
  pieces
}

// Adds the run's blocks that start within the horizon, and sets the bound if one of them ends
// there.
fn list_pieces<T: Owned, K: Ordered + Copy + Owned>(
  supply: Supply<T, K>,
  run: Size,
  progress: Progress,
  horizon: Horizon<K>?,
  edit pieces: List<Piece>,
  edit bound: Bound<K>?,
  taken: ProofOnly<List<Int>>,
) {
  spec known = supply.history()
  proved require supply.is_in_step()
    and supply.has_chains_loaded()
    and progress.is_current(run, supply)
  proved require taken.size == known.tags.size
    and taken[run] == supply.fronts[run] + progress.offset
  proved require if horizon is some(found) {
    found.is_in(supply) and found.last.position >= taken[found.last.run]
  }

  proved require is_listed_to(run, 0, pieces, bound, horizon, taken, known)
  claim is_listed_to(run + 1, 0, pieces, bound, horizon, taken, known)

  proof {
    chains_are_in_order(supply, run)
    skip_taken(run, pieces, bound, horizon, taken, known)
  }

  var left = supply.records_in(run) - progress.taken, offset = progress.offset
  var next = supply.forecaster.current_buffer(run)
  spec var link = 0
  spec var position = taken[run]
  while next is some(buffer) {
    invariant link >= 0 and next == supply.chain(run).get(link) and position >= taken[run]
    invariant position + left == known.runs[run].records
    invariant if next is some(held) {
      supply.has_block(run, position - offset, held)
        and left > 0
        and offset < supply.setup.block_records
    } else {
      position >= known.tags[run].size
    }

    invariant if horizon is some(found) and found.last.run == run {
      link <= found.link and position <= found.last.position
    }

    invariant is_listed_to(run, position, pieces, bound, horizon, taken, known)

    prove position - offset == supply.fronts[run] + link * supply.setup.block_records
    if horizon is some(found) {
      // Ties only come before the horizon in its own run and those before it.
      first = supply.memory.first_key(buffer)
      prove first <= known.tags[run][position].key
      last = found.key(supply)
      if first > last or (bound is not none and first == last) { break }
    }

    start = supply.memory.start_of(buffer) + offset
    end = start + min(left, supply.setup.block_records - offset)
    shift = supply.records_in(run) - left - start
    piece = Piece { run, start, end, ends_block: true, shift }
    prove piece.fits(known)
    spec (listed, unbounded) = (pieces, bound)
    pieces.push(piece)
    spec position = piece.beyond()
    if horizon is some(found) and found.buffer == buffer {
      proof chains_are_in_order(supply, found.last.run)
      prove found.last.run == run and found.last.position == position - 1
      bound = Bound { key: found.key(supply), piece: pieces.size - 1, end, last: found.last }
      proof list_piece(piece, listed, unbounded, bound, horizon, taken, known)
      break
    }

    prove if horizon is some(found) and found.last.run == run {
      link < found.link
        and (link + 1) * supply.setup.block_records <= found.link * supply.setup.block_records
        and position <= found.last.position
    }

    proof list_piece(piece, listed, bound, bound, horizon, taken, known)
    (left, offset) = (left - (end - start), 0)
    next = supply.forecaster.buffer_after(run, buffer)
    spec link += 1
  }

  proof skip_rest_of_run(run, position, pieces, bound, horizon, taken, known)
}

// Leaves out the records that come after the bound.
fn trim<T: Owned, K: Ordered + Copy + Owned>(
  records: [T],
  edit pieces: List<Piece>,
  bound: Bound<K>,
  edit peeks: Peeks<K>,
  key: pure fn(T) -> K,
  known: ProofOnly<History<K>>,
) {
  proved require are_pieces(pieces, known)
    and bound.marks(pieces, known)
    and pieces[bound.piece].start < bound.end == pieces[bound.piece].end
  proved require every piece in pieces { piece.ends_block and piece.is_in(records, known, key) }
  proved require peeks.are_right(known)
  claim peeks.are_right(known)
  claim are_pieces(pieces, known) and every piece in pieces { piece.start < piece.end }
  claim every tag: Tag<K> {
    if known.has(tag) {
      hold(pieces, tag) == (hold(old pieces, tag) and not bound.last.precedes(tag))
    }
  }

  ends = cut(records, pieces, bound, edit peeks, key, known)
  for number, edit piece in pieces {
    piece.ends_block = ends[number] == piece.end
    piece.end = ends[number]
  }

  pieces.retain(piece => piece.size() > 0)
}

fn count_taken<K: Ordered + Owned>(
  pieces: [Piece],
  edit runs: [Progress],
  known: ProofOnly<History<K>>,
) {
  spec from = taken_by(old runs)
  proved require are_pieces(pieces, known)
    and is_progress(runs, known)
    and every piece in pieces { piece.start < piece.end }

  // Each run's pieces go on from its progress, with no gap.
  proved require every tag: Tag<K> {
    if known.has(tag) and hold(pieces, tag) {
      tag.position >= from[tag.run] and every earlier in from[tag.run]..tag.position {
        hold(pieces, known.tags[tag.run][earlier])
      }
    }
  }

  claim is_progress(runs, known) and are_counted(pieces, from, taken_by(runs), known)

  for _number, piece in pieces {
    invariant is_progress(runs, known)
      and are_counted(pieces[.._number], from, taken_by(runs), known)

    spec next = taken_by(runs)[piece.run]
    spec first = known.tags[piece.run][piece.first()]
    prove known.has(first) and hold(pieces, first) and not hold(pieces[.._number], first)
    prove known.has(known.tags[piece.run][next]) and hold(pieces, known.tags[piece.run][next])

    edit progress = runs[piece.run]
    progress.taken += piece.size()
    progress.offset = if piece.ends_block { 0 } else { progress.offset + piece.size() }
  }
}

// The end of a buffer. Its key stays there, since a run may offer the same one for many windows.
type Horizon<K: Ordered + Owned> {
  buffer: Size,
  last: ProofOnly<Tag<K>>,
  link: ProofOnly<Size>,  // Where the buffer is in its run's chain.
}

inline fn Horizon.key<K: Ordered + Copy + Owned, T: Owned>(self, supply: Supply<T, K>) -> read K {
  proved require supply.is_in_step() and supply.has_chains_loaded() and @is_in(supply)
  claim result == @last.key

  proof chains_are_in_order(supply, @last.run)
  supply.memory.last_key(@buffer)
}

// Each run offers at most `most_blocks` loaded blocks. This finds the offer that runs out first, of
// those that aren't known to finish their run.
fn find_horizon<T: Owned, K: Ordered + Copy + Owned>(
  supply: Supply<T, K>,
  runs: [Progress],
  most_blocks: Size,
) -> Horizon<K>? {
  spec known = supply.history()
  proved require supply.is_in_step() and supply.has_chains_loaded() and runs.size == known.runs.size
  proved require every run, progress in runs { progress.is_current(run, supply) }
  claim if result is some(found) { found.is_in(supply) }
  claim every run in 0..runs.size { is_loaded_to(result, run, known) }

  block_records = supply.setup.block_records
  var horizon: Horizon<K>? = none
  for run, progress in runs {
    invariant if horizon is some(found) { found.is_in(supply) and found.last.run < run }
    invariant every earlier in 0..run { is_loaded_to(horizon, earlier, known) }

    proof chains_are_in_order(supply, run)
    var buffer = supply.forecaster.current_buffer(run) else continue
    var blocks = 1
    while blocks < most_blocks and supply.forecaster.buffer_after(run, buffer) is some(next) {
      invariant supply.chain(run).get(blocks - 1) == buffer

      (buffer, blocks) = (next, blocks + 1)
    }

    prove blocks * block_records <= supply.chain(run).size * block_records
    left = supply.records_in(run) - progress.taken
    if progress.offset + left <= blocks * block_records and not supply.is_open(run) { continue }
    prove supply.has_block(run, supply.fronts[run] + (blocks - 1) * block_records, buffer)
    spec last = known.tags[run][supply.fronts[run] + blocks * block_records - 1]
    if horizon is some(first) and first.key(supply) <= supply.memory.last_key(buffer) { continue }
    horizon = Horizon { buffer, last: proof_only(last), link: proof_only(blocks - 1) }
  }

  horizon
}

internal fn count_records(pieces: [Piece]) -> Size { pieces.sum(piece => Int(piece.size())) }

// Chooses the bounds between this many parts of about equal size, from an even sample of the keys.
internal fn choose_bounds<T: Owned, K: Ordered + Copy + Owned>(
  records: [T],
  pieces: [Piece],
  parts: Size,
  key: pure fn(T) -> K,
  known: ProofOnly<History<K>>,
) -> List<Bound<K>> {
  proved require are_pieces(pieces, known)
    and every piece in pieces { piece.is_in(records, known, key) }
  claim result.size == max(parts - 1, 0) and every bound in result { bound.marks(pieces, known) }

  if parts <= 1 { return [] }
  stride = max(1, count_records(pieces) / (parts * samples_per_part))
  var samples = List<Bound<K>>()
  for number, piece in pieces {
    invariant every sample in samples { sample.marks(pieces, known) }

    // If every piece were sampled at the same places, the samples of similar runs would bunch up.
    var at = piece.start + Int((u64(number) *% 0x9e37_79b9_7f4a_7c15).mul_high(u64(stride)))
    while at < piece.end {
      spec last = known.tags[piece.run][at + piece.shift]
      samples.push(Bound {
        key: key(records[at]),
        piece: number,
        end: at + 1,
        last: proof_only(last),
      })

      at += stride
    }
  }

  samples.sort_by(sample => sample.key)
  List.filled_by(parts - 1, part => samples[(part + 1) * samples.size / parts])
}

// A binary search that has narrowed its answer to `at..=at + size`.
type Search { at: Size, size: Size }

// Returns, for each piece, where the records that come after the bound begin.
fn cut<T: Owned, K: Ordered + Copy + Owned>(
  records: [T],
  pieces: [Piece],
  bound: Bound<K>,
  edit peeks: Peeks<K>,
  key: pure fn(T) -> K,
  known: ProofOnly<History<K>>,
) -> List<Size> {
  proved require are_pieces(pieces, known)
    and bound.marks(pieces, known)
    and pieces[bound.piece].start < bound.end == pieces[bound.piece].end
  proved require every piece in pieces { piece.is_in(records, known, key) }
  proved require peeks.are_right(known)
  claim peeks.are_right(known)
  claim result.size == pieces.size and every number, piece in pieces {
    piece.start <= result[number] <= piece.end and every position in piece.first()..piece.beyond() {
      (position - piece.shift >= result[number])
        == bound.last.precedes(known.tags[piece.run][position])
    }
  }

  // A key that ties with the bound's is only before it in the bound's piece and those before that.
  prove every number, piece in pieces { bound.divides(piece, number, known) } by {
    bound_divides_piece(bound, pieces, number, known)
  }

  split = bound.piece + 1
  search_all(records, pieces[..split], edit peeks, key, next => next <= bound.key, known)
    + search_all(records, pieces[split..], edit peeks, key, next => next < bound.key, known)
}

// Returns, for each piece, where the keys that are before the bound end. Most steps miss the cache.
// The searches take turns, so that many of those misses overlap.
//
// No two searches make the same record's key: either it's in this window, or its key is kept.
fn search_all<T: Owned, K: Ordered + Copy + Owned>(
  records: [T],
  pieces: [Piece],
  edit peeks: Peeks<K>,
  key: pure fn(T) -> K,
  is_before: pure fn(K) -> Bool,
  known: ProofOnly<History<K>>,
) -> List<Size> {
  proved require peeks.are_right(known)
  proved require every piece in pieces {
    piece.is_in(records, known, key) and piece.is_divided_by(known, is_before)
  }

  claim peeks.are_right(known)
  claim result.size == pieces.size and every number, piece in pieces {
    piece.divides_within(result[number], result[number], known, is_before)
  }

  var searches = List.filled(pieces.size, Search { at: 0, size: 0 })
  for number, piece in pieces {
    invariant every done in 0..number { searches[done].narrows(pieces[done], known, is_before) }

    search = start_search(piece, edit peeks, is_before, known)
    records.prefetch(search.at + search.size / 2)
    searches[number] = search
  }

  var unfinished = List.filled_by(searches.size, number => number)
  while not unfinished.is_empty() {
    invariant every at, search in searches { search.size == 0 or unfinished.has(at) }

    unfinished.retain(number => searches[number].size > 0)
    for number in unfinished {
      invariant every at, piece in pieces { searches[at].narrows(piece, known, is_before) }
      invariant every at, search in searches { search.size == 0 or unfinished.has(at) }

      searches[number].halve(records, pieces[number], edit peeks, key, is_before, known)
    }
  }

  searches.map(search => search.at)
}

// Goes as far as it can with the keys that earlier searches kept.
inline fn start_search<K: Ordered + Owned>(
  piece: Piece,
  edit peeks: Peeks<K>,
  is_before: pure fn(K) -> Bool,
  known: ProofOnly<History<K>>,
) -> Search {
  proved require peeks.are_right(known) and piece.is_divided_by(known, is_before)
  claim peeks.are_right(known) and result.narrows(piece, known, is_before)

  var at = piece.start
  while peeks.nearest(piece.run, known) is some(nearest) {
    place = nearest.position - piece.shift
    if not at <= place < piece.end { panic("keys are only kept for the rest of a run's block") }
    if not is_before(nearest.key) { return Search { at, size: place - at } }
    at = place + 1
    peeks.reach_nearest(piece.run, piece.start + piece.shift, known)
  }

  Search { at, size: piece.end - at }
}

// The comparison's result can't be predicted, so this is written to compile with no branch on it.
inline fn Search.halve<T: Owned, K: Ordered + Owned>(
  edit self,
  records: [T],
  piece: Piece,
  edit peeks: Peeks<K>,
  key: pure fn(T) -> K,
  is_before: pure fn(K) -> Bool,
  known: ProofOnly<History<K>>,
) {
  require @size > 0
  proved require piece.is_in(records, known, key) and piece.is_divided_by(known, is_before)
  proved require peeks.are_right(known) and @narrows(piece, known, is_before)
  claim peeks.are_right(known) and @narrows(piece, known, is_before)

  half = @size / 2
  middle = Peek { position: @at + half + piece.shift, key: key(records[@at + half]) }
  is_passed = is_before(middle.key)
  peeks.keep_later_unless(is_passed, piece.run, middle, known)
  @at += (half + 1) * Int(is_passed)
  @size = (@size - Int(is_passed)) / 2
  records.prefetch(@at + @size / 2)
}
