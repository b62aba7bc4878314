// Merges many blocks' worth of records at a time, on several threads.
//
// The forecast says which run will empty first, so everything up to that run's last loaded key can
// be merged before anything more is read. The supply then hears of each block that emptied, and the
// caller gets each slice, in just the order that a merge of one record at a time would give.

import ./buffers { Unsorted }
import ./forecast { Read }
import ./outlet { Outlet }
import ./indexed_part { IndexedPart }
import ./sorted_part { SortedPart }
import ./plan { Positive, Run, Setup }
import ./supply { Supply }
import ./window { Piece, Progress }

// How many parts are merged before their records are emitted. `read` and `emit` only run on the
// caller's thread, so more threads would gain little. Indexed parts start one after another, so
// there are more of them, and they're smaller.
const sorted_at_once = 4
const indexed_at_once = 8

// Tests use smaller numbers, to reach every case with a few records.
pub data Tuning {
  // A window is merged in indexed parts if it has at most `few_runs` runs, and they average at
  // least `long_run_records`. Any other is merged in sorted parts.
  few_runs: Size = 128,
  long_run_records: u16 = 64,
  // About how many records are merged before any is emitted. The scratch space grows with this.
  round_records: Positive = 131_072,
  // A window isn't divided into parts with fewer records than this.
  least_part_records: Positive = 512,
}

// Whether windows would be faster than a winner tree, by measurements of both. A tree of a few runs
// is very quick, and finding a window takes a look at every run, so it has to hold enough records.
pub fn suits(runs: [Run], setup: Setup) -> Bool {
  unfinished = runs.count(run => run.records > 0)
  if unfinished <= 4 { return false }

  // However slow the disks are, a window has about a block for each one that can read ahead.
  block_records = runs.sum(run => i128(run.records)) / runs.sum(run => Int(setup.blocks_in(run)))
  window_blocks = min(setup.buffers - unfinished + 1, min(setup.disk_read_ns.size, 8))
  block_records >= 64 and block_records * window_blocks >= max(512, 2 * runs.size)
}

pub fn merge<T: Copy + Owned, K: Ordered + Copy + Owned, E>(
  runs: [Run],
  edit supply: Supply<T, K>,
  tuning: Tuning,
  blank: T,
  key: pure fn(T) -> K,
  read: fn(Read, edit [T]) fails E,
  emit: fn([T]) fails E,
) fails E | Unsorted {
  var progress = runs.map(run => Progress { records_left: run.records })
  var sorted = List.filled_by(sorted_at_once, _ => SortedPart<T>.new())
  var indexed = List.filled_by(indexed_at_once, _ => IndexedPart<K>.new())
  var outlet = Outlet<T>.new(supply.setup.block_records, blank), merged: Size = 0
  loop {
    var pieces = window.take_next(supply, edit progress, key) else break
    is_indexed = tuning.is_for_indexed_parts(pieces)
    at_once = if is_indexed { indexed_at_once } else { sorted_at_once }
    parts = tuning.parts_for(pieces, at_once)
    bounds = window.choose_bounds(supply.memory.records, pieces, parts, key)
    for first in 0..parts by at_once {
      count = min(at_once, parts - first)
      division = window.divide(supply.memory.records, edit pieces, bounds[first..], count, key)
      if is_indexed {
        indexed_part.merge_all(edit indexed[..count], supply.memory.records, division, key)
        for part in indexed[..count] {
          deliver_indexed(part, merged, edit supply, edit outlet, key, read, emit)
          merged += part.size
        }
      } else {
        sorted_part.merge_all(edit sorted[..count], supply.memory.records, division, key)
        for edit part in sorted[..count] {
          deliver_sorted(edit part, merged, edit supply, edit outlet, key, read, emit)
          merged += part.size
        }
      }
    }
  }

  outlet.finish(emit)
}

fn Tuning.is_for_indexed_parts(self, pieces: [Piece]) -> Bool {
  runs = window.count_runs(pieces)
  runs <= @few_runs and window.count_records(pieces) >= runs * @long_run_records
}

// Every part searches every piece, so it needs a few records from each to be worth having.
fn Tuning.parts_for(self, pieces: [Piece], at_once: Size) -> Size {
  records = window.count_records(pieces)
  rounds = records.ceil_div(@round_records)
  max(1, min(rounds * at_once, records / max(@least_part_records, 2 * pieces.size)))
}

// This and the next emit a part that follows `merged` other records, and free each of its blocks
// that empties as the output passes that point.
fn deliver_sorted<T: Owned, K: Ordered + Copy + Owned, E>(
  edit part: SortedPart<T>,
  merged: Size,
  edit supply: Supply<T, K>,
  edit outlet: Outlet<T>,
  key: pure fn(T) -> K,
  read: fn(Read, edit [T]) fails E,
  emit: fn([T]) fails E,
) fails E | Unsorted {
  var used: Size = 0
  for end in part.block_ends {
    used += outlet.emit_full(edit part.output[used..end.merged], emit)
    supply.empty_block(end.run, merged + end.merged, key, read)
  }

  used += outlet.emit_full(edit part.output[used..part.size], emit)
  outlet.keep(edit part.output[used..part.size])
}

fn deliver_indexed<T: Copy + Owned, K: Ordered + Copy + Owned, E>(
  part: IndexedPart<K>,
  merged: Size,
  edit supply: Supply<T, K>,
  edit outlet: Outlet<T>,
  key: pure fn(T) -> K,
  read: fn(Read, edit [T]) fails E,
  emit: fn([T]) fails E,
) fails E | Unsorted {
  var used: Size = 0
  for end in part.block_ends {
    outlet.gather(supply.memory.records, part.places, part.order[used..end.merged], emit)
    used = end.merged
    supply.empty_block(end.run, merged + end.merged, key, read)
  }

  outlet.gather(supply.memory.records, part.places, part.order[used..part.size], emit)
}
