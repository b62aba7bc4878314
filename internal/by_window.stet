// Merges many blocks' worth of records at a time, on several threads.
//
// The forecast says which run will empty first, so everything up to that run's last loaded key can
// be merged before anything more is read. The supply then hears of each block that emptied, and the
// caller gets each slice, in just the order that a merge of one record at a time would give.

import parallel
import ./buffers { Unsorted }
import ./forecast { Read }
import ./outlet { Outlet }
import ./part { Part }
import ./plan { Run, Setup }
import ./supply { Supply }
import ./window { Bound, Piece, Progress }

// How many parts are merged at once. `read` and `emit` only run on the caller's thread, so more
// would gain little.
const parts_at_once = 4

// Parts have about `most` records or fewer, and aren't divided to leave fewer than `least`.
pub data PartSizes { least: Size = 512, most: Size = 16_384 }

// Finding a window takes a look at every run, so it has to hold several records for each. However
// slow the disks are, it has about a block for each one that can be kept reading ahead.
pub fn suits(runs: [Run], setup: Setup) -> Bool {
  blocks = runs.sum(run => Int(setup.blocks_in(run)))
  if blocks == 0 { return false }
  block_records = runs.sum(run => i128(run.records)) / blocks
  unfinished = runs.count(run => run.records > 0)
  blocks_ahead = min(setup.buffers - unfinished + 1, min(setup.disk_read_ns.size, 8))
  block_records >= 64 and block_records * blocks_ahead >= 2 * runs.size
}

pub fn merge<T: Copy + Owned, K: Ordered + Copy + Owned, E>(
  runs: [Run],
  edit supply: Supply<T, K>,
  sizes: PartSizes,
  blank: T,
  key: pure fn(T) -> K,
  read: fn(Read, edit [T]) fails E,
  emit: fn([T]) fails E,
) fails E | Unsorted {
  var progress = runs.map(run => Progress { records_left: run.records })
  var parts = List.filled_by(parts_at_once, _ => Part<T>.new())
  var outlet = Outlet<T>.new(supply.setup.block_records, blank), merged: Size = 0
  while window.take_next(supply, edit progress, key) is some(taken) {
    var pieces = taken
    count = sizes.parts_for(pieces)
    bounds = window.choose_bounds(supply.memory.records, pieces, count, key)
    for first in 0..count by parts_at_once {
      edit round = parts[..min(parts_at_once, count - first)]
      merge_parts(supply.memory.records, edit pieces, bounds[first..], edit round, key)
      for edit part in round {
        var used: Size = 0
        for end in part.block_ends {
          used += outlet.emit_full(edit part.output[used..end.merged], emit)
          supply.empty_block(end.run, merged + end.merged, key, read)
        }

        used += outlet.emit_full(edit part.output[used..part.size], emit)
        outlet.keep(edit part.output[used..part.size])
        merged += part.size
      }
    }
  }

  outlet.finish(emit)
}

// Every part searches every piece, so it needs several records from each to be worth having.
fn PartSizes.parts_for(self, pieces: [Piece]) -> Size {
  records = pieces.sum(piece => Int(piece.size()))
  even_share = records.ceil_div(@most).round_up(parts_at_once)
  max(1, min(even_share, records / max(@least, 2 * pieces.size)))
}

// Merges a part for each of the first bounds, and one for the rest of the pieces if there are too
// few of those. Leaves the pieces with what remains after the last part.
fn merge_parts<T: Copy + Owned, K: Ordered + Copy + Owned>(
  records: [T],
  edit pieces: [Piece],
  bounds: [Bound<K>],
  edit parts: [Part<T>],
  key: pure fn(T) -> K,
) {
  cuts = parallel.filled_by(parts.size, part => {
    bound = bounds.get(part) else return pieces.map(piece => piece.end)
    window.cut(records, pieces, bound, key)
  })

  parts.parallel_each((index, edit part) => {
    var own = List<Piece>()
    own.reserve(pieces.size)
    for number, piece in pieces {
      start = if index == 0 { piece.start } else { cuts[index - 1][number] }
      end = cuts[index][number]
      if start < end {
        own.push(Piece {
          run: piece.run,
          start,
          end,
          ends_block: piece.ends_block and end == piece.end,
        })
      }
    }

    part.merge(records, own, key)
  })

  for number, edit piece in pieces { piece.start = cuts[parts.size - 1][number] }
}
