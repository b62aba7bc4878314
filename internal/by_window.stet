// Merges many blocks' worth of records at a time, on several threads.
//
// The forecast says which run will empty first, so everything up to that run's last loaded key can
// be merged before anything more is read. The supply then hears of each block that emptied, and the
// caller gets each slice, in just the order that a merge of one record at a time would give.

import ./buffers { Unsorted }
import ./forecast { Read }
import ./outlet { Outlet }
import ./part { Part }
import ./plan { Positive, Run, Setup }
import ./supply { Supply }
import ./window { Piece, Progress }

// How many parts are merged before their records are emitted. The caller's thread takes their keys
// one after another, and then has time to merge one while three other threads each merge two.
const parts_at_once = 7

// Tests use smaller numbers, to reach every case with a few records.
pub data Tuning {
  // About how many records are merged before any is emitted. The scratch space grows with this.
  round_records: Positive = 65_536,
  // A window isn't divided into parts with fewer records than this.
  least_part_records: Positive = 512,
}

// Whether windows would be faster than a winner tree, by measurements of both. A tree of a few runs
// is very quick, and finding a window takes a look at every run, so it has to hold enough records.
pub fn suits(runs: [Run], setup: Setup) -> Bool {
  unfinished = runs.count(run => run.records > 0)
  if unfinished <= 4 { return false }

  // A part keeps its records' places as u32s.
  if i128(setup.buffers) * setup.block_records > u32.max_value() { return false }

  // However slow the disks are, a window has about a block for each one that can read ahead.
  block_records = runs.sum(run => i128(run.records)) / runs.sum(run => Int(setup.blocks_in(run)))
  window_blocks = min(setup.buffers - unfinished + 1, min(setup.disk_read_ns.size, 8))
  block_records >= 64 and block_records * window_blocks >= max(512, 2 * runs.size)
}

internal fn merge<T: Copy + Owned, K: Ordered + Copy + Owned, E>(
  runs: [Run],
  edit supply: Supply<T, K>,
  tuning: Tuning,
  blank: T,
  key: pure fn(T) -> K,
  read: fn(Read, edit [T]) fails E,
  emit: fn([T]) fails E,
) fails E | Unsorted {
  var progress = runs.map(run => Progress { records_left: run.records })
  var parts = List.filled_by(parts_at_once, _ => Part<K>.new())
  var outlet = Outlet<T>.new(supply.setup.block_records, blank), merged: Size = 0
  loop {
    var pieces = window.take_next(supply, edit progress, key) else break
    count = tuning.parts_for(pieces)
    bounds =
      window.choose_bounds(supply.memory.records, pieces, count, key, proof_only(supply.history()))
    for first in 0..count by parts_at_once {
      edit round = parts[..min(parts_at_once, count - first)]
      part.merge_all(
        edit round,
        supply.memory.records,
        edit pieces,
        bounds[first..],
        key,
        proof_only(supply.history()),
      )
      for done in round {
        places = done.places()
        var used: Size = 0
        for end in done.block_ends {
          outlet.gather(supply.memory.records, places[used..end.merged], emit)
          used = end.merged
          supply.empty_block(end.run, merged + used, key, read)
        }

        outlet.gather(supply.memory.records, places[used..], emit)
        merged += places.size
      }
    }
  }

  outlet.finish(emit)
}

// Every part looks at every piece, so it needs a few records from each to be worth having.
fn Tuning.parts_for(self, pieces: [Piece]) -> Size {
  records = window.count_records(pieces)
  rounds = records.ceil_div(@round_records)
  max(1, min(rounds * parts_at_once, records / max(@least_part_records, 8 * pieces.size)))
}
