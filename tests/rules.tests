import forecast_merge { Read, Report, Run, Setup, Stream, merge, merge_lists, merge_streams }
import random
import ./model { Record, simulate_merge }

data Case { runs: List<Run>, records: List<List<Record>>, setup: Setup }
data Observed { output: List<Record>, reads: List<Read>, report: Report }

// The numbers are small, so that keys tie and disks finish together. Some runs are empty, some
// cover other ranges of keys than the rest, and the pool is often as small as it can be.
fn random_case(seed: Int) -> Case {
  var rng = random.new(seed), runs = List<Run>(), records = List<List<Record>>()
  disk_read_ns = List.filled_by(1 + rng.below(4), _ => forecast_merge.Positive(1 + rng.below(9)))
  for run in 0..rng.below(10) {
    lowest = rng.below(3) * 10
    spread = 1 + rng.below(30)
    keys = List.filled_by(rng.below(20), _ => lowest + rng.below(spread)).sorted()
    runs.push(Run { records: keys.size, disk: rng.below(disk_read_ns.size) })
    records.push(List.filled_by(keys.size, position => Record {
      key: keys[position],
      run,
      position,
    }))
  }

  extra_buffers = rng.below(1 << rng.below(7))
  buffers = runs.count(run => run.records > 0) + extra_buffers
  setup = Setup { buffers, block_records: 1 + rng.below(5), disk_read_ns, record_ns: rng.below(4) }
  Case { runs, records, setup }
}

// The limit is anything from 1 to a few more than the runs of the disk that has the most.
fn with_limit(take case: Case, seed: Int) -> Case {
  var rng = random.new(~seed)
  most_runs = case.runs.map(run => case.runs.count(other => other.disk == run.disk)).max() else 0
  case.setup.max_buffers_per_disk = 1 + rng.below(most_runs + 5)
  case
}

fn observe(case: Case) -> Observed {
  var output = List<Record>(), reads = List<Read>()
  blank = Record { key: -1, run: 0, position: 0 }
  report = merge(
    case.runs,
    case.setup,
    blank,
    record => record.key,
    (block, edit into) => {
      reads.push(block)
      into.copy_from(
        case.records[block.run][block.first_record..block.first_record + block.records]
      )
    },
    slice => output.extend(slice),
  )

  Observed { output, reads, report }
}

fn with_lengths(case: Case) -> List<Stream> {
  case.runs.map(run => Stream { disk: run.disk, records: run.records })
}

fn expect_same_as_model(case: Case) {
  expect_models_answers(observe(case), case, with_lengths(case))
}

fn expect_models_answers(real: Observed, case: Case, runs: [Stream]) {
  forecasting = simulate_merge(:forecasting, runs, case.records, case.setup)
  expect real.output == forecasting.output
  expect real.reads == forecasting.reads
  expect real.report.forecasting == forecasting.timing

  double_buffering = simulate_merge(:double_buffering, runs, case.records, case.setup)
  expect real.report.double_buffering == double_buffering.timing
}

test "the output, every read and both timings are the model's" (seed: Int) {
  expect_same_as_model(random_case(seed))
}

test "they are also the model's for a fixed set of cases" {
  for seed in 0..400 { expect_same_as_model(random_case(seed)) }
}

test "merge_lists gives the model's answers for runs that are dealt to the disks in turn" (
  seed: Int,
  more_disks: u8,
) {
  var case = random_case(seed)
  case.setup.disk_read_ns.extend(
    List.filled_by(more_disks % 8, n => forecast_merge.Positive(1 + n))
  )
  for number, edit run in case.runs { run.disk = number % case.setup.disk_read_ns.size }
  expect_lists_same_as_model(case)
  expect_lists_same_as_model(with_limit(case, seed))
}

fn expect_lists_same_as_model(case: Case) {
  var output = List<Record>()
  report =
    merge_lists(case.records, case.setup, record => record.key, slice => output.extend(slice))
  forecasting = simulate_merge(:forecasting, with_lengths(case), case.records, case.setup)
  double_buffering = simulate_merge(:double_buffering, with_lengths(case), case.records, case.setup)
  expect output == forecasting.output
  expect report
    == Report { forecasting: forecasting.timing, double_buffering: double_buffering.timing }
}

// Leaves out the lengths of all the runs, or of about half, and adds a buffer for each of those
// that's empty.
fn drop_lengths(edit case: Case, seed: Int) -> List<Stream> {
  var rng = random.new(seed), runs = with_lengths(case)
  is_mixed = rng.below(2) == 0
  for edit run in runs {
    if is_mixed and rng.below(2) == 0 { continue }
    if run.records == 0 { case.setup.buffers += 1 }
    run.records = none
  }

  runs
}

// The reader leaves records beyond its count that would be out of order, or come out, if they were
// used.
fn observe_streams(case: Case, runs: [Stream]) -> Observed {
  var output = List<Record>(), reads = List<Read>()
  report = merge_streams(
    runs,
    case.setup,
    Record { key: -1, run: 0, position: 0 },
    record => record.key,
    (block, edit into) => {
      expect into.size == block.records
      reads.push(block)
      left = case.records[block.run][block.first_record..]
      for at, edit record in into {
        record = left.get(at) else Record { key: -at, run: 0, position: 0 }
      }

      min(left.size, into.size)
    },
    slice => {
      expect 1 <= slice.size <= case.setup.block_records
      output.extend(slice)
    },
  )

  Observed { output, reads, report }
}

fn expect_same_as_model_without_lengths(take case: Case, seed: Int) {
  runs = drop_lengths(edit case, seed)
  expect_models_answers(observe_streams(case, runs), case, runs)
}

test "with lengths missing, the output, every read and both timings are the model's" (seed: Int) {
  expect_same_as_model_without_lengths(random_case(seed), seed)
}

test "they are also the model's for a fixed set of cases with lengths missing" {
  for seed in 0..400 {
    expect_same_as_model_without_lengths(random_case(seed), seed)
  }
}

test "with a limit, the output, every read and both timings are the model's" (seed: Int) {
  case = with_limit(random_case(seed), seed)
  expect_same_as_model(case)
  expect_same_as_model_without_lengths(case, seed)
}

test "they are also the model's for a fixed set of cases with limits" {
  set_time_limit(120s)
  for seed in 0..400 {
    case = with_limit(random_case(seed), seed)
    expect_same_as_model(case)
    expect_same_as_model_without_lengths(case, seed)
  }
}

// The tests below don't use the model, so they would notice a mistake that it shares.

fn blocks_read(real: Observed) -> List<(Size, Size, Size)> {
  real.reads.map(read => (read.run, read.first_record, read.records)).sorted()
}

test "a limit changes neither the output, nor which blocks are read, nor double buffering" (
  seed: Int,
) {
  var case = random_case(seed)
  runs = if each(false, true) { drop_lengths(edit case, seed) } else { with_lengths(case) }
  unlimited = observe_streams(case, runs)
  limited = observe_streams(with_limit(case, seed), runs)
  expect limited.output == unlimited.output and blocks_read(limited) == blocks_read(unlimited)
  expect limited.report.double_buffering == unlimited.report.double_buffering
}

test "a limit as large as the pool changes no read and no time" (seed: Int) {
  var case = random_case(seed)
  runs = if each(false, true) { drop_lengths(edit case, seed) } else { with_lengths(case) }
  unlimited = observe_streams(case, runs)
  case.setup.max_buffers_per_disk = max(case.setup.buffers, 1)
  expect observe_streams(case, runs) == unlimited
}

test "each record is read once, and no disk does two reads at a time" (seed: Int) {
  case = random_case(seed)
  var next_record = case.runs.map(_ => 0), free_ns = case.setup.disk_read_ns.map(_ => 0)
  for read in observe(case).reads {
    disk = case.runs[read.run].disk
    expect read.first_record == next_record[read.run] and read.start_ns >= free_ns[disk]
    next_record[read.run] += read.records
    free_ns[disk] = read.end_ns
  }

  expect next_record == case.runs.map(run => Int(run.records))
}

test "merge_streams with every length is the same as merge" (seed: Int) {
  case = random_case(seed)
  expect observe_streams(case, with_lengths(case)) == observe(case)
}

test "with one buffer for each run, each is read to its end and never again" (seed: Int) {
  var case = random_case(seed)
  runs = drop_lengths(edit case, seed)
  case.setup.buffers = runs.count(run => run.records != 0)
  real = observe_streams(case, runs)
  expect real.output == case.records.flatten().sorted_by(record => record.key)

  block = case.setup.block_records
  for number, run in runs {
    length = case.records[number].size
    reads = if run.records is none { length / block + 1 } else { length.ceil_div(block) }
    expect real.reads.filter(read => read.run == number).map(read => Int(read.first_record))
      == List.filled_by(reads, n => n * block)
  }
}

test "a merge with lengths missing is too long just when its reads and merging add up to that" (
  seed: Int,
) {
  var case = random_case(seed)
  runs = drop_lengths(edit case, seed)
  real = observe_streams(case, runs)
  if real.reads.is_empty() { return }

  longest_read_ns = (Int.max_value() - real.output.size * case.setup.record_ns) / real.reads.size
  case.setup.disk_read_ns.fill(longest_read_ns)
  expect observe_streams(case, runs).output == real.output
  case.setup.disk_read_ns.fill(longest_read_ns.checked_add(1) else return)
  expect observe_streams(case, runs) fails :too_long
}

test "all of the time is startup, stalls or merging" (seed: Int) {
  case = random_case(seed)
  real = observe(case)
  for timing in [real.report.forecasting, real.report.double_buffering] {
    expect timing.elapsed_ns
      == timing.startup_ns + timing.stall_ns + real.output.size * case.setup.record_ns
  }
}

// This is the classic result for forecasting: Knuth, The Art of Computer Programming, 5.4.6.
test "with two buffers a run, one disk that keeps pace never stalls the merge" (seed: Int) {
  var rng = random.new(seed)
  lists = List.filled_by(1 + rng.below(12), _ => {
    spread = 1 + rng.below(200)
    List.filled_by(4 * rng.below(15), _ => rng.below(spread)).sorted()
  })

  setup = Setup { buffers: 2 * lists.size, block_records: 4, disk_read_ns: [40], record_ns: 10 }
  expect merge_lists(lists, setup, n => n, _ => {}).forecasting.stalls == 0
}

test "hundreds of runs finish with one buffer each, however uneven the disks" {
  var rng = random.new(7), output = List<Int>()
  lists = List.filled_by(300, _ => List.filled_by(rng.below(40), _ => rng.below(999)).sorted())
  setup = Setup { buffers: 300, block_records: 3, disk_read_ns: [1, 1, 5000], record_ns: 2 }
  _ = merge_lists(lists, setup, n => n, slice => output.extend(slice))
  expect output == lists.flatten().sorted()
}

test "any runs are either merged or refused for a real fault" (lists: List<List<u8>>) {
  var output = List<u8>()
  setup = Setup { buffers: lists.size + 1, block_records: 2, disk_read_ns: [3, 4], record_ns: 1 }
  _ = merge_lists(
    lists,
    setup,
    n => n,
    slice => output.extend(slice),
  ) catch forecast_merge.Unsorted(e) {
    expect lists[e.run][e.record] < lists[e.run][e.record - 1] and output.is_sorted()
    return
  }

  expect lists.all(list => list.is_sorted()) and output == lists.flatten().sorted()
}

// README.md warns of this. It follows from giving every spare buffer to a free disk.
test "a fast disk can fill the pool with blocks that are needed last" {
  lists = [List.filled_by(100, n => n), List.filled_by(100, n => 100 + n)]
  setup = Setup { buffers: 4, block_records: 10, disk_read_ns: [10, 1], record_ns: 1 }
  report = merge_lists(lists, setup, n => n, _ => {})
  expect report.forecasting.stall_ns == 90 and report.double_buffering.stall_ns == 0
}

test "long blocks, which are merged on several threads, also give the model's answers" {
  set_time_limit(120s)
  var rng = random.new(each(0..3))
  records = List.filled_by(5, run => {
    keys = List.filled_by(300 + rng.below(600), _ => rng.below(500)).sorted()
    List.filled_by(keys.size, position => Record { key: keys[position], run, position })
  })

  runs = List.filled_by(5, run => Run { records: records[run].size, disk: run % 2 })
  setup = Setup { buffers: 12, block_records: 256, disk_read_ns: [200, 300], record_ns: 1 }
  expect_same_as_model(Case { runs, records, setup })
  expect_same_as_model_without_lengths(Case { runs, records, setup }, rng.below(100))
  expect_same_as_model(with_limit(Case { runs, records, setup }, rng.below(100)))
}

test "every slice has from one record to a block's worth" (seed: Int) {
  case = random_case(seed)
  var sizes = List<Size>()
  _ = merge_lists(case.records, case.setup, record => record.key, slice => sizes.push(slice.size))
  expect sizes.all(size => 1 <= size <= case.setup.block_records)
}

// With one buffer, nothing overlaps, so the merge takes all the time that the setup's check allows
// for.
test "a merge can take the clock to its last nanosecond, and no further" {
  lists = [List.filled_by(511, n => n)]
  read_ns = Int.max_value() / 511 - 1
  setup = Setup { buffers: 1, block_records: 1, disk_read_ns: [read_ns], record_ns: 1 }
  report = merge_lists(lists, setup, n => n, _ => {})
  expect report.forecasting.elapsed_ns == Int.max_value()
  expect report.double_buffering.elapsed_ns == 511 * read_ns + 1
  expect merge_lists(lists, Setup { ..setup, record_ns: 2 }, n => n, _ => {}) fails :too_long
}
