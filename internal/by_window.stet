// Merges many blocks' worth of records at a time, on several threads.
//
// The forecast says which run will empty first, so everything up to that run's last loaded key can
// be merged before anything more is read. The supply then hears of each block that emptied, and the
// caller gets each slice, in just the order that a merge of one record at a time would give.

part proofs/by_window

import ./bound { choose_bounds }
import ./buffers { Unsorted }
import ./extent { Extent }
import ./forecast { Read }
import ./history { History, Tag, are_in_order }
import ./ledger {
  Ledger, Output, adds_up, are_records_of, finish, first_are_next, has_record, read_more,
  rest_are_next, still_next, take_all, within_total,
}
import ./outlet { Outlet }
import ./part { Part, are_front_of, are_merged_fronts, left_after }
import ./peek { Peeks, peeks_stay_right }
import ./piece { Piece, are_pieces, count_records, hold }
import ./plan { Positive, Setup, SetupError }
import ./supply { Supply, ready_to_merge }
import ./window { Progress, is_up_to_date, is_window, starts_block }

// How many parts are merged before their records are emitted. The caller's thread takes their keys
// one after another, and then has time to merge one while three other threads each merge two.
const parts_at_once = 7

// Tests use smaller numbers, to reach every case with a few records.
pub data Tuning {
  // About how many records are merged before any is emitted. The scratch space grows with this.
  round_records: Positive = 65_536,
  // A window isn't divided into parts with fewer records than this.
  least_part_records: Positive = 512,
}

// Whether windows would be faster than a winner tree, by measurements of both. A tree of a few runs
// is very quick, and finding a window takes a look at every run, so it has to hold enough records.
pub fn suits(runs: [Extent], setup: Setup) -> Bool {
  unfinished = runs.count(run => run.records > 0)
  if unfinished <= 4 { return false }

  // A part keeps its records' places as u32s.
  if i128(setup.buffers) * setup.block_records > u32.max_value() { return false }

  // A run that's still open after its first block is taken to be long.
  block_records = if runs.any(run => run.is_open()) {
    i128(setup.block_records)
  } else {
    runs.sum(run => i128(run.records)) / runs.sum(run => Int(setup.blocks_in_extent(run)))
  }

  // A window ends where any run's blocks do, so the disk with the least room to read ahead decides.
  var ahead: Int = setup.buffers - unfinished
  if setup.max_buffers_per_disk is some(limit) {
    ahead = min(ahead, max(limit - most_on_one_disk(runs, setup), 0))
  }

  // However slow the disks are, a window has about a block for each one that can read ahead.
  window_blocks = min(ahead + 1, min(setup.disk_read_ns.size, 8))
  block_records >= 64 and block_records * window_blocks >= max(512, 2 * runs.size)
}

fn most_on_one_disk(runs: [Extent], setup: Setup) -> Int {
  var counts = List.filled(setup.disk_read_ns.size, 0)
  for run in runs { counts[run.disk] += Int(run.records > 0) }
  counts.max() else 0
}

internal fn merge<T: Copy + Owned, K: Ordered + Copy + Owned, E>(
  edit supply: Supply<T, K>,
  tuning: Tuning,
  blanks: fn(Size) -> List<T>,
  key: pure fn(T) -> K,
  read: fn(Read, edit [T]) -> Size fails E,
  emit: fn([T]) fails E,
) -> ProofOnly<Output<T>> fails E | SetupError | Unsorted {
  proved require supply.is_fresh(key)
  claim if (old supply).knows_lengths() { never fails SetupError(_) }
  claim if succeeds {
    result.is_merge_of(supply.memory.inputs, key) and supply.is_spent(old supply)
  }

  var progress = List.filled(supply.forecaster.runs.size, Progress {})
  var peeks = Peeks<K>.new(progress.size, proof_only(supply.history()))
  var parts = List.filled_by(parts_at_once, _ => Part<K>.new())
  var sink = Sink<T, K> {
    outlet: Outlet<T>.new(blanks(supply.setup.block_records)),
    ledger: proof_only(Ledger<K>.new(supply.history())),
  }

  loop {
    invariant sink.is_in_step(supply, key) and has_gone_on(supply, old supply)
    invariant window.is_progress(progress, supply.history())
      and window.taken_by(progress) == sink.ledger.taken
    decreases Size.largest() - sink.merged

    spec known = supply.history()
    pieces = window.take_window(supply, edit progress, edit peeks, key) else break
    sink.merge_window(
      pieces,
      edit peeks,
      edit parts,
      tuning,
      edit supply,
      key,
      read,
      emit,
      proof_only(window.taken_by(progress)),
    )
    proof {
      within_total(sink.ledger, supply.history())
      peeks_stay_right(peeks, known, supply.history())
    }
  }

  proof all_blocks_emptied(supply, sink.ledger.taken, key)
  sink.outlet.finish(emit)
  proof finish(sink.ledger, supply.history(), sink.outlet.sent, supply.memory.inputs, key)
  proof_only(sink.ledger.output(sink.outlet.sent))
}

// Where the merged records go, and how many there have been.
type Sink<T: Copy + Owned, K: Ordered + Copy + Owned> {
  outlet: Outlet<T>,
  merged: Size = 0,
  ledger: ProofOnly<Ledger<K>>,
}

// `to` is how far the window reaches in each run.
fn Sink.merge_window<T: Copy + Owned, K: Ordered + Copy + Owned, E>(
  edit self,
  take pieces: List<Piece>,
  edit peeks: Peeks<K>,
  edit parts: [Part<K>],
  tuning: Tuning,
  edit supply: Supply<T, K>,
  key: pure fn(T) -> K,
  read: fn(Read, edit [T]) -> Size fails E,
  emit: fn([T]) fails E,
  to: ProofOnly<List<Int>>,
) fails E | SetupError | Unsorted {
  spec known = (old supply).history()
  proved require @is_in_step(supply, key) and are_pieces(pieces, known) and peeks.are_right(known)
  proved require is_window(pieces, @ledger.taken, to, known)
    and any piece in pieces { piece.start < piece.end }
  claim if (old supply).knows_lengths() { never fails SetupError(_) }
  claim if succeeds {
    @is_in_step(supply, key) and has_gone_on(supply, old supply) and @ledger.taken == to
  }

  claim if succeeds { @merged > old @merged and peeks.are_right(known) }

  // These are lemmas to keep this proof short, since importers have to find it afresh.
  proof {
    window_takes_more(pieces, @ledger.taken, to, known)
    window_is_in_memory(pieces, @ledger.taken, to, known, supply, key)
  }

  count = tuning.parts_for(pieces)
  bounds = choose_bounds(supply.memory.records, pieces, count, key, proof_only(known))
  for first in 0..count by parts_at_once {
    // What's left of the pieces is still a window, although more blocks have been read since.
    invariant are_pieces(pieces, known) and is_window(pieces, @ledger.taken, to, known)
    invariant @is_in_step(supply, key) and has_gone_on(supply, old supply)
    invariant peeks.are_right(known)

    proof window_is_in_memory(pieces, @ledger.taken, to, known, supply, key)
    spec uncut = pieces
    edit round = parts[..min(parts_at_once, count - first)]
    part.merge_all<T, K, parts_at_once>(
      edit round,
      supply.memory.records,
      edit pieces,
      edit peeks,
      bounds[first..],
      key,
      proof_only(known),
    )
    @add_round(
      round,
      edit supply,
      key,
      read,
      emit,
      proof_only(Round { uncut, left: pieces, to, known }),
    )
  }

  proof pieces_span_window(pieces, @ledger.taken, to, known)
}

fn Sink.add_round<T: Copy + Owned, K: Ordered + Copy + Owned, E>(
  edit self,
  parts: [Part<K>],
  edit supply: Supply<T, K>,
  key: pure fn(T) -> K,
  read: fn(Read, edit [T]) -> Size fails E,
  emit: fn([T]) fails E,
  round: ProofOnly<Round<K>>,
) fails E | SetupError | Unsorted {
  spec to = round.to
  spec known = round.known
  proved require @is_in_step(supply, key) and known.is_valid() and supply.history().extends(known)
  proved require is_window(round.uncut, @ledger.taken, to, known)
  proved require are_merged_fronts(parts, round.uncut, round.left, known)
  claim if (old supply).knows_lengths() { never fails SetupError(_) }
  claim if succeeds { @is_in_step(supply, key) and has_gone_on(supply, old supply) }
  claim if succeeds { is_window(round.left, @ledger.taken, to, known) }

  proof unfold are_merged_fronts(parts, round.uncut, round.left, known)
  for _number, done in parts {
    spec left = left_after(_number, parts, round.uncut)

    invariant @is_in_step(supply, key) and has_gone_on(supply, old supply)
    invariant is_window(left, @ledger.taken, to, known)

    spec was = @ledger
    proof front_is_next(done.tags, left, done.pieces_left, was, to, known, supply.history())
    @add_part(done, edit supply, key, read, emit)
    proof rest_is_a_window(done.tags, left, done.pieces_left, was, @ledger, to, known)
  }
}

// Adds a merged part's records, and tells the supply of each block as it empties.
fn Sink.add_part<T: Copy + Owned, K: Ordered + Copy + Owned, E>(
  edit self,
  done: Part<K>,
  edit supply: Supply<T, K>,
  key: pure fn(T) -> K,
  read: fn(Read, edit [T]) -> Size fails E,
  emit: fn([T]) fails E,
) fails E | SetupError | Unsorted {
  spec tags = done.tags
  proved require @is_in_step(supply, key)
    and done.is_merged()
    and @ledger.are_next(tags, supply.history())
  claim if (old supply).knows_lengths() { never fails SetupError(_) }
  claim if succeeds {
    @is_in_step(supply, key) and has_gone_on(supply, old supply) and @ledger.adds(tags, old @ledger)
  }

  places = done.places()
  var used: Size = 0
  for _number, end in done.block_ends {
    invariant used == if _number == 0 { 0 } else { done.block_ends[_number - 1].merged }
    invariant @is_in_step(supply, key) and has_gone_on(supply, old supply)

    spec (was, next) = (@ledger, tags[used..end.merged])
    proof first_are_next(was, tags[used..], next.size, supply.history())
    proof ready_to_merge(supply, key)
    @add(places[used..end.merged], supply, emit, proof_only(next))
    proof {
      only_last_ends_block(next, was, @ledger, supply)
      adds_up(old @ledger, was, @ledger, tags[..used], next)
    }

    @empty_block(end.run, edit supply, key, read)
    used = end.merged
    proof {
      still_next(old @ledger, tags, (old supply).history(), supply.history())
      rest_are_next(old @ledger, @ledger, tags, used, supply.history())
    }
  }

  spec (was, next) = (@ledger, tags[used..])
  prove every at in used..tags.size { not tags[at].ends_block }
  proof ready_to_merge(supply, key)
  @add(places[used..], supply, emit, proof_only(next))
  proof only_last_ends_block(next, was, @ledger, supply)
}

fn Sink.add<T: Copy + Owned, K: Ordered + Copy + Owned, E>(
  edit self,
  places: [u32],
  supply: Supply<T, K>,
  emit: fn([T]) fails E,
  tags: ProofOnly<List<Tag<K>>>,
) fails E {
  proved require @is_valid(supply) and @ledger.are_next(tags, supply.history())
  proved require supply.has_unmerged_records() and is_up_to_date(supply, @ledger.taken)
  proved require places.size == tags.size and every at, tag in tags { places[at] == tag.place }
  claim if succeeds { @is_valid(supply) and @ledger.adds(tags, old @ledger) }

  proof take_all(@ledger, tags, supply.history())
  prove every tag in tags { supply.history().has(tag) and not @ledger.has_taken(tag) } by {
    unfold @ledger.are_next(tags, supply.history())
  }

  @outlet.gather(supply.memory.records, places, emit)
  @merged += places.size
  @ledger = proof_only(@ledger.after_all(tags))
}

fn Sink.empty_block<T: Copy + Owned, K: Ordered + Copy + Owned, E>(
  self,
  run: Size,
  edit supply: Supply<T, K>,
  key: pure fn(T) -> K,
  read: fn(Read, edit [T]) -> Size fails E,
) fails E | SetupError | Unsorted {
  spec known = (old supply).history()
  proved require supply.is_ready(key) and @is_valid(supply) and supply.can_empty(run)
  proved require @ledger.taken[run] == supply.block_end(run)
    and known.tags[run][supply.block_end(run) - 1].ends_block
  proved require every other, count in @ledger.taken {
    other == run or starts_block(known.tags[other], supply.fronts[other], count)
  }

  claim if (old supply).knows_lengths() { never fails SetupError(_) }
  claim if succeeds { @is_in_step(supply, key) and has_gone_on(supply, old supply) }

  supply.empty_block(run, @merged, key, read)
  proof read_more(@ledger, known, supply.history())
}

// Every part looks at every piece, so it needs a few records from each to be worth having.
fn Tuning.parts_for(self, pieces: [Piece]) -> Size {
  records = count_records(pieces)
  rounds = records.ceil_div(@round_records)
  max(1, min(rounds * parts_at_once, records / max(@least_part_records, 8 * pieces.size)))
}
