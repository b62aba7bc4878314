// Draws small merges at random, and notes all that a caller sees of them.

import forecast_merge { Read, Report, Run, Setup, Stream, merge, merge_streams }
import random
import ./model { Record }

pub data Case { runs: List<Run>, records: List<List<Record>>, setup: Setup }
pub data Observed { output: List<Record>, reads: List<Read>, report: Report }

// The numbers are small, so that keys tie and disks finish together. Some runs are empty, some
// cover other ranges of keys than the rest, and the pool is often as small as it can be.
pub fn random_case(seed: Int) -> Case {
  var rng = random.new(seed), runs = List<Run>(), records = List<List<Record>>()
  disk_read_ns = List.filled_by(1 + rng.below(4), _ => forecast_merge.Positive(1 + rng.below(9)))
  for run in 0..rng.below(10) {
    lowest = rng.below(3) * 10
    spread = 1 + rng.below(30)
    keys = List.filled_by(rng.below(20), _ => lowest + rng.below(spread)).sorted()
    runs.push(Run { records: keys.size, disk: rng.below(disk_read_ns.size) })
    records.push(List.filled_by(keys.size, position => Record {
      key: keys[position],
      run,
      position,
    }))
  }

  extra_buffers = rng.below(1 << rng.below(7))
  buffers = runs.count(run => run.records > 0) + extra_buffers
  setup = Setup { buffers, block_records: 1 + rng.below(5), disk_read_ns, record_ns: rng.below(4) }
  Case { runs, records, setup }
}

// The limit is anything from 1 to a few more than the runs of the disk that has the most.
pub fn with_limit(take case: Case, seed: Int) -> Case {
  var rng = random.new(~seed)
  most_runs = case.runs.map(run => case.runs.count(other => other.disk == run.disk)).max() else 0
  case.setup.max_buffers_per_disk = 1 + rng.below(most_runs + 5)
  case
}

pub fn with_lengths(case: Case) -> List<Stream> {
  case.runs.map(run => Stream { disk: run.disk, records: run.records })
}

// Leaves out the lengths of all the runs, or of about half, and adds a buffer for each of those
// that's empty.
pub fn drop_lengths(edit case: Case, seed: Int) -> List<Stream> {
  var rng = random.new(seed), runs = with_lengths(case)
  is_mixed = rng.below(2) == 0
  for edit run in runs {
    if is_mixed and rng.below(2) == 0 { continue }
    if run.records == 0 { case.setup.buffers += 1 }
    run.records = none
  }

  runs
}

pub fn observe(case: Case) -> Observed {
  var output = List<Record>(), reads = List<Read>()
  blank = Record { key: -1, run: 0, position: 0 }
  report = merge(
    case.runs,
    case.setup,
    blank,
    record => record.key,
    (block, edit into) => {
      reads.push(block)
      into.copy_from(
        case.records[block.run][block.first_record..block.first_record + block.records]
      )
    },
    slice => output.extend(slice),
  )

  Observed { output, reads, report }
}

// The reader leaves records beyond its count that would be out of order, or come out, if they were
// used.
pub fn observe_streams(case: Case, runs: [Stream]) -> Observed {
  var output = List<Record>(), reads = List<Read>()
  report = merge_streams(
    runs,
    case.setup,
    Record { key: -1, run: 0, position: 0 },
    record => record.key,
    (block, edit into) => {
      expect into.size == block.records
      reads.push(block)
      left = case.records[block.run][block.first_record..]
      for at, edit record in into {
        record = left.get(at) else Record { key: -at, run: 0, position: 0 }
      }

      min(left.size, into.size)
    },
    slice => {
      expect 1 <= slice.size <= case.setup.block_records
      output.extend(slice)
    },
  )

  Observed { output, reads, report }
}
