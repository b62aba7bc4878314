// Merges that limit the buffers of each disk: worked examples, and then rules for any merge.

import forecast_merge { Positive, Report, Setup, Timing, merge_lists }
import random
import ./cases { Observed, drop_lengths, observe_streams, random_case, with_lengths, with_limit }
import ./journal { Journal, Seen, merge_keys, merge_with_lengths, on_disks, timing }

with Journal = Seen {}

fn limited(setup: Setup, limit: Positive?) -> Setup {
  Setup { ..setup, max_buffers_per_disk: limit }
}

fn both(same: Timing) -> Report { Report { forecasting: same, double_buffering: same } }

const late_and_early: List<List<Int>> = [[11, 12, 13, 14, 15, 16], [1, 2, 3, 4, 5, 6]]
const fast_and_slow = Setup { buffers: 4, block_records: 2, disk_read_ns: [10, 100], record_ns: 50 }

test "a limit stops a fast disk from taking the buffer that a slow one needs" {
  report = merge_with_lengths(late_and_early, [0, 1], limited(fast_and_slow, 2))
  expect Journal.reads == [
    (0, 0, 2, 0, 10),
    (1, 0, 2, 0, 100),
    (0, 2, 2, 10, 20),
    (1, 2, 2, 100, 200),
    (1, 4, 2, 200, 300),
    (0, 4, 2, 500, 510),
  ]
  expect Journal.output == [1, 2, 3, 4, 5, 6, 11, 12, 13, 14, 15, 16]
  expect report == both(timing(100, 0, 0, 0, 700))

  var output = List<Int>()
  in_memory =
    merge_lists(late_and_early, limited(fast_and_slow, 2), n => n, slice => output.extend(slice))
  expect in_memory == report and output == Journal.output
}

test "a limit that no disk would go over is the same as none" {
  setup = if each(false, true) {
    limited(fast_and_slow, each(3, 4, 1000, Int.max_value()))
  } else {
    fast_and_slow
  }

  report = merge_with_lengths(late_and_early, [0, 1], setup)
  expect Journal.reads == [
    (0, 0, 2, 0, 10),
    (1, 0, 2, 0, 100),
    (0, 2, 2, 10, 20),
    (0, 4, 2, 20, 30),
    (1, 2, 2, 200, 300),
    (1, 4, 2, 400, 500),
  ]
  expect report.forecasting == timing(100, 2, 200, 100, 900)
  expect report.double_buffering == timing(100, 0, 0, 0, 700)
}

test "the runs on a disk share its limit" {
  setup = Setup { buffers: 6, block_records: 1, disk_read_ns: [10], record_ns: 100 }
  report = merge_with_lengths([[1, 2, 3], [4, 5, 6]], [0, 0], limited(setup, 3))
  expect Journal.reads == [
    (0, 0, 1, 0, 10),
    (1, 0, 1, 10, 20),
    (0, 1, 1, 20, 30),
    (0, 2, 1, 120, 130),
    (1, 1, 1, 220, 230),
    (1, 2, 1, 320, 330),
  ]
  expect report == both(timing(20, 0, 0, 0, 620))
}

test "buffers stay spare while the only disk with something to read is at its limit" {
  setup = Setup { buffers: 4, block_records: 1, disk_read_ns: [10, 30], record_ns: 100 }
  report = merge_with_lengths([[1, 2, 3, 4], [5, 6, 7]], [0, 1], limited(setup, 2))
  expect Journal.reads == [
    (0, 0, 1, 0, 10),
    (1, 0, 1, 0, 30),
    (0, 1, 1, 10, 20),
    (1, 1, 1, 30, 60),
    (0, 2, 1, 130, 140),
    (0, 3, 1, 230, 240),
    (1, 2, 1, 530, 560),
  ]
  expect report == both(timing(30, 0, 0, 0, 730))
}

test "the read that finds a run's end waits for the limit like any other" {
  setup = Setup { buffers: 3, block_records: 2, disk_read_ns: [10], record_ns: 50 }
  report = merge_keys([[1, 2, 3, 4]], on_disks([0]), limited(setup, 2))
  expect Journal.reads == [(0, 0, 2, 0, 10), (0, 2, 2, 10, 20), (0, 4, 0, 110, 120)]
  expect report == both(timing(10, 0, 0, 0, 210))
}

test "the buffer of a read with no records stops counting as that ends" {
  setup = Setup { buffers: 5, block_records: 2, disk_read_ns: [10], record_ns: 50 }
  report = merge_keys([[1, 2], [3, 4, 5, 6, 7]], on_disks([0, 0]), limited(setup, 3))
  expect Journal.reads == [
    (0, 0, 2, 0, 10),
    (1, 0, 2, 10, 20),
    (0, 2, 0, 20, 30),
    (1, 2, 2, 30, 40),
    (1, 4, 1, 120, 130),
  ]
  expect report == both(timing(20, 0, 0, 0, 370))
}

test "a disk with more runs than its limit only reads those that starve, until enough finish" {
  setup = Setup { buffers: 6, block_records: 1, disk_read_ns: [10], record_ns: 100 }
  report = merge_with_lengths([[1, 2], [3], [4, 5]], [0, 0, 0], limited(setup, 2))
  expect Journal.reads == [
    (0, 0, 1, 0, 10),
    (1, 0, 1, 10, 20),
    (2, 0, 1, 20, 30),
    (0, 1, 1, 130, 140),
    (2, 1, 1, 340, 350),
  ]
  expect Journal.output == [1, 2, 3, 4, 5]
  expect report.forecasting == timing(30, 1, 10, 10, 540)
  expect report.double_buffering == timing(30, 0, 0, 0, 530)
}

test "with a limit of 1 and no lengths, a run's end is only looked for once it starves" {
  setup = Setup { buffers: 3, block_records: 2, disk_read_ns: [10], record_ns: 5 }
  report = merge_keys([[1, 4], [2], []], on_disks([0, 0, 0]), limited(setup, 1))
  expect Journal.slices == [[1, 2], [4]]
  expect Journal.reads
    == [(0, 0, 2, 0, 10), (1, 0, 1, 10, 20), (2, 0, 0, 20, 30), (0, 2, 0, 45, 55)]
  expect report.forecasting == timing(30, 1, 10, 10, 55)
  expect report.double_buffering == timing(30, 0, 0, 0, 45)
}

test "one fast disk and three slow ones take the times that README.md shows" {
  set_time_limit(120s)
  var rng = random.new(1)
  lists = List.filled_by(100, _ => List.filled_by(1000, _ => rng.below(1_000_000)).sorted())
  setup = Setup {
    buffers: 200,
    block_records: 10,
    disk_read_ns: [50_000, 380_000, 380_000, 380_000],
    record_ns: 10_000,
  }

  limits: List<Positive?> = [none, 125, 100, 50, 30, 25]
  reports = limits.map(limit => merge_lists(lists, limited(setup, limit), n => n, _ => {}))
  expect reports.map(report => elapsed_ms(report.forecasting))
    == [1511, 1511, 1013, 1009, 1096, 3954]
  expect reports.all(report => elapsed_ms(report.double_buffering) == 1013)
}

fn elapsed_ms(taken: Timing) -> Int { taken.elapsed_ns / 1_000_000 }

fn blocks_read(real: Observed) -> List<(Size, Size, Size)> {
  real.reads.map(read => (read.run, read.first_record, read.records)).sorted()
}

test "a limit changes neither the output, nor which blocks are read, nor double buffering" (
  seed: Int,
) {
  var case = random_case(seed)
  runs = if each(false, true) { drop_lengths(edit case, seed) } else { with_lengths(case) }
  unlimited = observe_streams(case, runs)
  limited = observe_streams(with_limit(case, seed), runs)
  expect limited.output == unlimited.output and blocks_read(limited) == blocks_read(unlimited)
  expect limited.report.double_buffering == unlimited.report.double_buffering
}

test "a limit as large as the pool changes no read and no time" (seed: Int) {
  var case = random_case(seed)
  runs = if each(false, true) { drop_lengths(edit case, seed) } else { with_lengths(case) }
  unlimited = observe_streams(case, runs)
  case.setup.max_buffers_per_disk = max(case.setup.buffers, 1)
  expect observe_streams(case, runs) == unlimited
}

// README.md warns of this. It follows from giving every spare buffer to a free disk.
test "a fast disk can fill the pool with blocks that are needed last" {
  lists = [List.filled_by(100, n => n), List.filled_by(100, n => 100 + n)]
  setup = Setup { buffers: 4, block_records: 10, disk_read_ns: [10, 1], record_ns: 1 }
  report = merge_lists(lists, setup, n => n, _ => {})
  expect report.forecasting.stall_ns == 90 and report.double_buffering.stall_ns == 0
}
