// Finds the loaded records that can be merged without waiting for another read.

part proofs/window

import ./bound { Bound }
import ./history { History, Tag }
import ./peek { Peeks }
import ./piece { Piece, are_pieces, hold }
import ./search
import ./supply { Supply, chains_are_in_order, ready_to_merge }

// How many records windows have taken from a run, and how many of those are in its current block.
pub data Progress { taken: Size = 0, offset: Size = 0 }

// The runs offer a window about this many blocks between them, beyond three each. Every part
// looks at each piece, so a window has to stay short even if the pool holds the whole input.
const blocks_on_offer = 256

// Takes every record up to the horizon, which is where a run that has more to come first runs out.
// Returns none when the runs are finished.
internal fn take_window<T: Owned, K: Ordered + Copy + Owned>(
  supply: Supply<T, K>,
  edit runs: [Progress],
  edit peeks: Peeks<K>,
  key: pure fn(T) -> K,
) -> List<Piece>? {
  spec known = supply.history()
  spec taken = taken_by(old runs)
  proved require supply.is_ready(key) and is_progress(runs, known) and is_up_to_date(supply, taken)
  proved require peeks.are_right(known)
  claim is_progress(runs, known) and peeks.are_right(known)
  claim (result is none) == every run, count in taken { count == known.runs[run].records }
  claim if result is some(pieces) {
    are_pieces(pieces, known)
      and is_window(pieces, taken, taken_by(runs), known)
      and any piece in pieces { piece.start < piece.end }
  }

  var unfinished: Size = 0
  for run, progress in runs {
    invariant (unfinished == 0)
      == every earlier in 0..run { taken[earlier] == known.runs[earlier].records }

    unfinished += Int(progress.taken < supply.records_in(run))
  }

  if unfinished == 0 { return none }

  proof ready_to_merge(supply, key)
  prove every run, progress in runs { progress.is_current(run, supply) } by {
    progress_is_current(progress, run, supply)
  }

  horizon = find_horizon(supply, runs, 3 + blocks_on_offer / unfinished)
  prove if horizon is some(found) { found.last.position >= taken[found.last.run] }
  prove every run, progress in runs {
    progress.taken == known.runs[run].records
      or (taken[run] < known.tags[run].size and known.has(known.tags[run][taken[run]]))
  }

  var pieces = List<Piece>(), bound: Bound<K>? = none
  pieces.reserve(2 * unfinished)
  for run, progress in runs {
    invariant is_listed_to(run, 0, pieces, bound, horizon, taken, known)

    list_pieces(supply, run, progress, horizon, edit pieces, edit bound, proof_only(taken))
  }

  proof unfold is_listed_to(runs.size, 0, pieces, bound, horizon, taken, known)
  if bound is some(last) {
    proof unmerged_pieces_are_in_memory(pieces, known, supply, key)
    trim(supply.memory.records, edit pieces, last, edit peeks, key, proof_only(known))
  }

  prove every tag: Tag<K> {
    if known.has(tag) {
      hold(pieces, tag) == (tag.position >= taken[tag.run] and is_within(tag, horizon))
    }
  }

  prove not pieces.is_empty()
  prove every tag: Tag<K> {
    if is_within(tag, horizon) { known.is_settled(tag) }
  }

  proof pieces_leave_no_gap(pieces, taken, horizon, known)
  count_taken<K>(pieces, edit runs, proof_only(known))
  pieces
}

// Adds the run's blocks that start within the horizon, and sets the bound if one of them ends
// there.
fn list_pieces<T: Owned, K: Ordered + Copy + Owned>(
  supply: Supply<T, K>,
  run: Size,
  progress: Progress,
  horizon: Horizon<K>?,
  edit pieces: List<Piece>,
  edit bound: Bound<K>?,
  taken: ProofOnly<List<Int>>,
) {
  spec known = supply.history()
  proved require supply.is_in_step()
    and supply.has_chains_loaded()
    and progress.is_current(run, supply)
  proved require taken.size == known.tags.size
    and taken[run] == supply.fronts[run] + progress.offset
  proved require if horizon is some(found) {
    found.is_in(supply) and found.last.position >= taken[found.last.run]
  }

  proved require is_listed_to(run, 0, pieces, bound, horizon, taken, known)
  claim is_listed_to(run + 1, 0, pieces, bound, horizon, taken, known)

  proof {
    chains_are_in_order(supply, run)
    skip_taken(run, pieces, bound, horizon, taken, known)
  }

  var left = supply.records_in(run) - progress.taken, offset = progress.offset
  var next = supply.forecaster.current_buffer(run)
  spec var link = 0
  spec var position = taken[run]
  while next is some(buffer) {
    invariant link >= 0 and next == supply.chain(run).get(link) and position >= taken[run]
    invariant position + left == known.runs[run].records
    invariant if next is some(held) {
      supply.has_block(run, position - offset, held)
        and left > 0
        and offset < supply.setup.block_records
    } else {
      position >= known.tags[run].size
    }

    invariant if horizon is some(found) and found.last.run == run {
      link <= found.link and position <= found.last.position
    }

    invariant is_listed_to(run, position, pieces, bound, horizon, taken, known)

    prove position - offset == supply.fronts[run] + link * supply.setup.block_records
    if horizon is some(found) {
      // Ties only come before the horizon in its own run and those before it.
      first = supply.memory.first_key(buffer)
      prove first <= known.tags[run][position].key
      last = found.key(supply)
      if first > last or (bound is not none and first == last) { break }
    }

    start = supply.memory.start_of(buffer) + offset
    end = start + min(left, supply.setup.block_records - offset)
    shift = supply.records_in(run) - left - start
    piece = Piece { run, start, end, ends_block: true, shift }
    prove piece.fits(known)
    spec (listed, unbounded) = (pieces, bound)
    pieces.push(piece)
    spec position = piece.beyond()
    if horizon is some(found) and found.buffer == buffer {
      proof chains_are_in_order(supply, found.last.run)
      prove found.last.run == run and found.last.position == position - 1
      bound = Bound { key: found.key(supply), piece: pieces.size - 1, end, last: found.last }
      proof list_piece(piece, listed, unbounded, bound, horizon, taken, known)
      break
    }

    prove if horizon is some(found) and found.last.run == run {
      link < found.link
        and (link + 1) * supply.setup.block_records <= found.link * supply.setup.block_records
        and position <= found.last.position
    }

    proof list_piece(piece, listed, bound, bound, horizon, taken, known)
    (left, offset) = (left - (end - start), 0)
    next = supply.forecaster.buffer_after(run, buffer)
    spec link += 1
  }

  proof skip_rest_of_run(run, position, pieces, bound, horizon, taken, known)
}

// Leaves out the records that come after the bound.
fn trim<T: Owned, K: Ordered + Copy + Owned>(
  records: [T],
  edit pieces: List<Piece>,
  bound: Bound<K>,
  edit peeks: Peeks<K>,
  key: pure fn(T) -> K,
  known: ProofOnly<History<K>>,
) {
  proved require are_pieces(pieces, known)
    and bound.marks(pieces, known)
    and pieces[bound.piece].start < bound.end == pieces[bound.piece].end
  proved require every piece in pieces { piece.ends_block and piece.is_in(records, known, key) }
  proved require peeks.are_right(known)
  claim peeks.are_right(known)
  claim are_pieces(pieces, known) and every piece in pieces { piece.start < piece.end }
  claim every tag: Tag<K> {
    if known.has(tag) {
      hold(pieces, tag) == (hold(old pieces, tag) and not bound.last.precedes(tag))
    }
  }

  ends = search.cut(records, pieces, bound, edit peeks, key, known)
  for number, edit piece in pieces {
    piece.ends_block = ends[number] == piece.end
    piece.end = ends[number]
  }

  pieces.retain(piece => piece.size() > 0)
}

fn count_taken<K: Ordered + Owned>(
  pieces: [Piece],
  edit runs: [Progress],
  known: ProofOnly<History<K>>,
) {
  spec from = taken_by(old runs)
  proved require are_pieces(pieces, known)
    and is_progress(runs, known)
    and every piece in pieces { piece.start < piece.end }

  // Each run's pieces go on from its progress, with no gap.
  proved require every tag: Tag<K> {
    if known.has(tag) and hold(pieces, tag) {
      tag.position >= from[tag.run] and every earlier in from[tag.run]..tag.position {
        hold(pieces, known.tags[tag.run][earlier])
      }
    }
  }

  claim is_progress(runs, known) and are_counted(pieces, from, taken_by(runs), known)

  for _number, piece in pieces {
    invariant is_progress(runs, known)
      and are_counted(pieces[.._number], from, taken_by(runs), known)

    spec next = taken_by(runs)[piece.run]
    spec first = known.tags[piece.run][piece.first()]
    prove known.has(first) and hold(pieces, first) and not hold(pieces[.._number], first)
    prove known.has(known.tags[piece.run][next]) and hold(pieces, known.tags[piece.run][next])

    edit progress = runs[piece.run]
    progress.taken += piece.size()
    progress.offset = if piece.ends_block { 0 } else { progress.offset + piece.size() }
  }
}

// The end of a buffer. Its key stays there, since a run may offer the same one for many windows.
type Horizon<K: Ordered + Owned> {
  buffer: Size,
  last: ProofOnly<Tag<K>>,
  link: ProofOnly<Size>,  // Where the buffer is in its run's chain.
}

inline fn Horizon.key<K: Ordered + Copy + Owned, T: Owned>(self, supply: Supply<T, K>) -> read K {
  proved require supply.is_in_step() and supply.has_chains_loaded() and @is_in(supply)
  claim result == @last.key

  proof chains_are_in_order(supply, @last.run)
  supply.memory.last_key(@buffer)
}

// Each run offers at most `most_blocks` loaded blocks. This finds the offer that runs out first, of
// those that aren't known to finish their run.
fn find_horizon<T: Owned, K: Ordered + Copy + Owned>(
  supply: Supply<T, K>,
  runs: [Progress],
  most_blocks: Size,
) -> Horizon<K>? {
  spec known = supply.history()
  proved require supply.is_in_step() and supply.has_chains_loaded() and runs.size == known.runs.size
  proved require every run, progress in runs { progress.is_current(run, supply) }
  claim if result is some(found) { found.is_in(supply) }
  claim every run in 0..runs.size { is_loaded_to(result, run, known) }

  block_records = supply.setup.block_records
  var horizon: Horizon<K>? = none
  for run, progress in runs {
    invariant if horizon is some(found) { found.is_in(supply) and found.last.run < run }
    invariant every earlier in 0..run { is_loaded_to(horizon, earlier, known) }

    proof chains_are_in_order(supply, run)
    var buffer = supply.forecaster.current_buffer(run) else continue
    var blocks = 1
    while blocks < most_blocks and supply.forecaster.buffer_after(run, buffer) is some(next) {
      invariant supply.chain(run).get(blocks - 1) == buffer

      (buffer, blocks) = (next, blocks + 1)
    }

    prove blocks * block_records <= supply.chain(run).size * block_records
    left = supply.records_in(run) - progress.taken
    if progress.offset + left <= blocks * block_records and not supply.is_open(run) { continue }
    prove supply.has_block(run, supply.fronts[run] + (blocks - 1) * block_records, buffer)
    spec last = known.tags[run][supply.fronts[run] + blocks * block_records - 1]
    if horizon is some(first) and first.key(supply) <= supply.memory.last_key(buffer) { continue }
    horizon = Horizon { buffer, last: proof_only(last), link: proof_only(blocks - 1) }
  }

  horizon
}
