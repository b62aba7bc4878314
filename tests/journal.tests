// What the worked examples share: a merge of numbers that notes its reads and its output.

import forecast_merge { Read, Report, Run, Setup, Stream, Timing, merge, merge_streams }

// A read is its run, its first record, the count that was answered, its start and its end.
pub data Seen {
  reads: List<(Int, Int, Int, Int, Int)> = [],
  output: List<Int> = [],
  slices: List<List<Int>> = [],
}

pub port Journal {
  note_read(block: Read, count: Int)
  note_slice(slice: [Int])
}

pub Seen is Journal {
  fn note_read(edit self, block: Read, count: Int) {
    @reads.push((block.run, block.first_record, count, block.start_ns, block.end_ns))
  }

  fn note_slice(edit self, slice: [Int]) {
    @output.extend(slice)
    @slices.push(slice.list())
  }
}

// Merges by `merge_streams`, whether or not the runs give their lengths.
pub fn merge_keys(keys: [List<Int>], runs: [Stream], setup: Setup) -> Report {
  merge_streams(
    runs,
    setup,
    0,
    n => n,
    (block, edit into) => read_keys(keys, block, edit into),
    slice => Journal.note_slice(slice),
  )
}

// Merges by `merge`.
pub fn merge_with_lengths(keys: [List<Int>], disks: [Size], setup: Setup) -> Report {
  merge(
    List.filled_by(keys.size, run => Run { records: keys[run].size, disk: disks[run] }),
    setup,
    0,
    n => n,
    (block, edit into) => { expect read_keys(keys, block, edit into) == into.size },
    slice => Journal.note_slice(slice),
  )
}

fn read_keys(keys: [List<Int>], block: Read, edit into: [Int]) -> Int {
  expect into.size == block.records
  given = keys[block.run][block.first_record..].first_items(into.size)
  into[..given.size].copy_from(given)
  Journal.note_read(block, given.size)
  given.size
}

pub fn on_disks(disks: [Size]) -> List<Stream> { disks.map(disk => Stream { disk }) }

pub fn timing(
  startup_ns: Int,
  stalls: Int,
  stall_ns: Int,
  longest_stall_ns: Int,
  elapsed_ns: Int,
) -> Timing {
  Timing { startup_ns, stalls, stall_ns, longest_stall_ns, elapsed_ns }
}
