// Worked examples at the edges: which fault is reported, and setups with no disks or no time.

import forecast_merge { Report, Run, Setup, Unsorted, merge_lists }
import ./journal { Journal, Seen, merge_keys, merge_with_lengths, on_disks, timing }

with Journal = Seen {}

fn slowest_disk(block_records: Size) -> Setup {
  Setup { buffers: 1, block_records, disk_read_ns: [Int.max_value()], record_ns: 0 }
}

fn refusal(setup: Setup, runs: [Run]) -> Text {
  setup.check(runs) catch e { return "{e}" }
  "none"
}

test "a setup's disks are checked first, then its buffers, and then its clock" {
  var setup = slowest_disk(1)
  var runs = [Run { records: 1, disk: 0 }, Run { records: 1, disk: 0 }, Run { records: 0, disk: 1 }]
  expect refusal(setup, runs) == "run 2 is on a disk that disk_read_ns doesn't list"

  runs[2].disk = 0
  expect refusal(setup, runs) == "the merge needs at least 2 buffers, one for each run"

  setup.buffers = 2
  expect refusal(setup, runs) == "the merge could take longer than the simulated clock's 292 years"
}

test "a block's order is checked before the clock" {
  expect merge_keys([[2, 1]], on_disks([0]), slowest_disk(2)) fails Unsorted { run: 0, record: 1 }
  expect merge_keys([[1, 2]], on_disks([0]), slowest_disk(2)) fails :too_long
}

fn merge_in_memory(lists: [List<Int>], setup: Setup) -> Report {
  merge_lists(lists, setup, n => n, slice => Journal.note_slice(slice))
}

test "of two unsorted runs, the fault that's loaded first is reported" {
  setup = Setup { buffers: 3, block_records: 2, disk_read_ns: [10], record_ns: 10 }
  expect merge_in_memory([[5, 6, 4], [1, 2, 0]], setup) fails Unsorted { run: 1, record: 2 }
  expect Journal.slices.is_empty()
}

test "with no disks there can be no lists, not even an empty one" {
  setup = Setup { buffers: 0, block_records: 1, disk_read_ns: [], record_ns: 1 }
  no_time = timing(0, 0, 0, 0, 0)
  expect merge_in_memory([], setup) == Report { forecasting: no_time, double_buffering: no_time }
  expect Journal.slices.is_empty()
  expect merge_in_memory([[]], setup) fails :no_such_disk(0)
}

test "merging may take no time" {
  setup = Setup { buffers: 3, block_records: 1, disk_read_ns: [10, 30], record_ns: 0 }
  report = merge_with_lengths([[1, 3, 5], [2, 4]], [0, 1], setup)
  expect Journal.output == [1, 2, 3, 4, 5]
  expect Journal.reads
    == [(0, 0, 1, 0, 10), (1, 0, 1, 0, 30), (0, 1, 1, 10, 20), (1, 1, 1, 30, 60), (0, 2, 1, 30, 40)]
  expect report.forecasting == timing(30, 1, 30, 30, 60)
  expect report.double_buffering == report.forecasting
}
