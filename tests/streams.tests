// Merges whose runs leave out their lengths: worked examples, and then rules for any merge.

import forecast_merge { BadCount, Run, Setup, Stream, Unsorted, merge, merge_streams }
import ./cases { drop_lengths, observe, observe_streams, random_case, with_lengths }
import ./journal { Journal, Seen, merge_keys, on_disks, timing }

with Journal = Seen {}

test "a run that ends on a full block takes one more read, which stalls the merge" {
  setup = Setup { buffers: 1, block_records: 2, disk_read_ns: [100], record_ns: 10 }
  report = merge_keys([[1, 2]], on_disks([0]), setup)
  expect Journal.reads == [(0, 0, 2, 0, 100), (0, 2, 0, 120, 220)] and Journal.output == [1, 2]
  expect report.forecasting == timing(100, 1, 100, 100, 220)
  expect report.double_buffering == timing(100, 1, 80, 80, 200)
}

test "the read that finds the end is forecast like any other, and a length saves it" {
  has_length = each(false, true)
  var runs = on_disks([0, 0, 0])
  if has_length { runs[0].records = 6 }
  setup = Setup { buffers: 5, block_records: 2, disk_read_ns: [100], record_ns: 50 }
  report = merge_keys([[1, 2, 3, 4, 5, 6], [7, 8, 12], [9, 10, 11]], runs, setup)

  expect Journal.reads[..5] == [
    (0, 0, 2, 0, 100),
    (1, 0, 2, 100, 200),
    (2, 0, 2, 200, 300),
    (0, 2, 2, 300, 400),
    (0, 4, 2, 400, 500),
  ]
  if has_length {
    expect Journal.reads[5..] == [(1, 2, 1, 500, 600), (2, 2, 1, 600, 700)]
  } else {
    expect Journal.reads[5..] == [(0, 6, 0, 500, 600), (1, 2, 1, 600, 700), (2, 2, 1, 700, 800)]
  }

  expect Journal.output == List.filled_by(12, n => n + 1)
  expect report.forecasting == timing(300, 0, 0, 0, 900)
  expect report.double_buffering == timing(300, 1, 200, 200, 1100)
}

test "the buffer of a read with no records is spare as soon as that ends" {
  setup = Setup { buffers: 3, block_records: 2, disk_read_ns: [10, 40], record_ns: 10 }
  report = merge_keys([[1, 9], [2, 3, 4, 5, 6, 7, 8]], on_disks([0, 1]), setup)
  expect Journal.reads == [
    (0, 0, 2, 0, 10),
    (1, 0, 2, 0, 40),
    (0, 2, 0, 10, 20),
    (1, 2, 2, 40, 80),
    (1, 4, 2, 80, 120),
    (1, 6, 1, 120, 160),
  ]
  expect report.forecasting == timing(40, 3, 50, 20, 180)
  expect report.double_buffering == report.forecasting
}

fn two_disks(buffers: Size) -> Setup {
  Setup { buffers, block_records: 2, disk_read_ns: [30, 100], record_ns: 10 }
}

test "an empty run with no length is read once, at startup" {
  report = merge_keys([[], [5, 6, 7]], on_disks([0, 1]), two_disks(2))
  expect Journal.reads == [(0, 0, 0, 0, 30), (1, 0, 2, 0, 100), (1, 2, 1, 100, 200)]
  expect report.forecasting == timing(100, 1, 80, 80, 210)
  expect report.double_buffering == report.forecasting
}

test "an empty run needs a buffer unless it gives its length" {
  expect merge_keys([[], [5, 6, 7]], on_disks([0, 1]), two_disks(1)) fails :too_few_buffers(2)
  expect Journal.reads.is_empty()

  report =
    merge_keys([[], [5, 6, 7]], [Stream { disk: 0, records: 0 }, Stream { disk: 1 }], two_disks(1))
  expect Journal.reads.all(read => read.0 == 1)
  expect report.forecasting == timing(100, 1, 100, 100, 230)
}

test "runs that all turn out empty only take the time to start" {
  report = merge_keys([[], [], []], on_disks([1, 0, 1]), two_disks(3))
  expect Journal.output.is_empty() and report.forecasting == timing(200, 0, 0, 0, 200)
  expect report.double_buffering == report.forecasting
}

test "a run with no length has to be on one of the disks" {
  expect merge_keys([[1], [2]], on_disks([0, 2]), two_disks(2)) fails :no_such_disk(1)
}

fn blocks_of_four() -> Setup { Setup { ..two_disks(2), block_records: 4 } }

// Each reader writes four records, whatever it answers. Returns their keys, runs and places.
fn merge_overwritten(counts: [Int]) -> List<(Int, Int, Int)> {
  keys = [[5, 5, 0, 0], [3, 5, 7, 1]]
  var output = List<(Int, Int, Int)>()
  _ = merge_streams(
    on_disks([0, 0]),
    blocks_of_four(),
    (0, 0, 0),
    record => record.0,
    (block, edit into) => {
      for at, edit record in into { record = (keys[block.run][at], block.run, at) }
      Journal.note_read(block, counts[block.run])
      counts[block.run]
    },
    slice => output.extend(slice),
  )

  output
}

test "whatever lies beyond the count is neither checked nor merged" {
  expect merge_overwritten([2, 3]) == [(3, 1, 0), (5, 0, 0), (5, 0, 1), (5, 1, 1), (7, 1, 2)]
  expect Journal.reads.map(read => read.0) == [0, 1]
  expect merge_overwritten([2, 4]) fails Unsorted { run: 1, record: 3 }
}

test "a count that's negative or more than the room ends the merge, before the order is checked" {
  count = each(5, -1, Int.min_value(), Int.max_value())
  expect merge_overwritten([count, 3]) fails BadCount { run: 0, count }
  expect Journal.reads.size == 1
  expect merge_overwritten([2, count]) fails BadCount { run: 1, count }
}

test "a run with a length has to give just the count that's asked for" {
  count = each(0, 1, 3)
  expect merge_streams(
    [Stream { disk: 0, records: 6 }, Stream { disk: 0 }],
    blocks_of_four(),
    0,
    n => n,
    (block, edit _) => {
      answer = if block.first_record == 0 { 4 } else { count }
      Journal.note_read(block, answer)
      answer
    },
    slice => Journal.note_slice(slice),
  ) fails BadCount { run: 0, count }

  expect Journal.reads.map(read => (read.0, read.2)) == [(0, 4), (1, 4), (0, count)]
  expect Journal.output.size == 4
}

test "a bad count says what was wrong" {
  expect "{BadCount { run: 3, count: -1 }}" == "a read of run 3 can't have given -1 records"
}

test "merge passes on a bad count that its own reader fails with" {
  fault = BadCount { run: 7, count: 9 }
  runs = [Run { records: 1, disk: 0 }]
  expect merge(runs, two_disks(1), 0, n => n, (_, edit _) => fail fault, _ => {}) fails BadCount {
    run: 7,
    count: 9,
  }
}

test "the read that finds the end counts toward the clock's limit" {
  setup = Setup { buffers: 1, block_records: 1, disk_read_ns: [1 << 61], record_ns: 0 }
  report = merge_keys([[1, 2]], on_disks([0]), setup)
  expect Journal.reads.size == 3 and report.forecasting.elapsed_ns == 3 * (1 << 61)
  expect report.double_buffering.elapsed_ns == 3 * (1 << 61)

  expect merge_keys([[1, 2, 3]], on_disks([0]), setup) fails :too_long
  expect merge_keys([[1, 2, 3]], [Stream { disk: 0, records: 3 }], setup) succeeds
}

test "one read may take all of the clock" {
  setup = Setup { buffers: 1, block_records: 2, disk_read_ns: [Int.max_value()], record_ns: 0 }
  expect merge_keys([[1]], on_disks([0]), setup).forecasting.elapsed_ns == Int.max_value()
  expect merge_keys([[1]], on_disks([0]), Setup { ..setup, record_ns: 1 }) fails :too_long
  expect merge_keys([[1, 2]], on_disks([0]), setup) fails :too_long
}

test "only the records that were counted add to the time, and not the room for them" {
  setup = Setup { buffers: 1, block_records: 1000, disk_read_ns: [1], record_ns: 1 << 56 }
  expect merge_keys([List.filled(127, 0)], on_disks([0]), setup) succeeds
  expect merge_keys([List.filled(128, 0)], on_disks([0]), setup) fails :too_long
}

test "disks that work at once are still too long if they would be one after another" {
  setup = Setup { buffers: 4, block_records: 1, disk_read_ns: [1 << 61, 1 << 61], record_ns: 0 }
  expect merge_keys([[1], []], on_disks([0, 1]), setup) succeeds
  expect merge_keys([[1], [2]], on_disks([0, 1]), setup) fails :too_long
}

test "merge_streams with every length is the same as merge" (seed: Int) {
  case = random_case(seed)
  expect observe_streams(case, with_lengths(case)) == observe(case)
}

test "with one buffer for each run, each is read to its end and never again" (seed: Int) {
  var case = random_case(seed)
  runs = drop_lengths(edit case, seed)
  case.setup.buffers = runs.count(run => run.records != 0)
  real = observe_streams(case, runs)
  expect real.output == case.records.flatten().sorted_by(record => record.key)

  block = case.setup.block_records
  for number, run in runs {
    length = case.records[number].size
    reads = if run.records is none { length / block + 1 } else { length.ceil_div(block) }
    expect real.reads.filter(read => read.run == number).map(read => Int(read.first_record))
      == List.filled_by(reads, n => n * block)
  }
}

test "a merge with lengths missing is too long just when its reads and merging add up to that" (
  seed: Int,
) {
  var case = random_case(seed)
  runs = drop_lengths(edit case, seed)
  real = observe_streams(case, runs)
  if real.reads.is_empty() { return }

  longest_read_ns = (Int.max_value() - real.output.size * case.setup.record_ns) / real.reads.size
  case.setup.disk_read_ns.fill(longest_read_ns)
  expect observe_streams(case, runs).output == real.output
  case.setup.disk_read_ns.fill(longest_read_ns.checked_add(1) else return)
  expect observe_streams(case, runs) fails :too_long
}
