fn single_record_blocks() -> Setup {
  Setup { buffers: 4, block_records: 1, disk_read_ns: [10, 10], record_ns: 1 }
}

// Empties a block of each of these runs in turn, after `work_ns` of merging each.
fn timing_of(runs: [Extent], emptied: [Size], work_ns: Int) -> Timing {
  var baseline = DoubleBuffering(runs, single_record_blocks())
  baseline.start()
  for run in emptied {
    baseline.count_work(work_ns)
    baseline.empty_block(run)
  }

  baseline.timing
}

test "a block that's needed waits in the disk's queue behind one that isn't" {
  runs = [Extent { records: 2, disk: 0 }, Extent { records: 2, disk: 0 }]

  // The first blocks arrive at 10 and 20, and the second ones at 30 and 40.
  expect timing_of(runs, [1, 1, 0, 0], 1)
    == Timing { startup_ns: 20, stalls: 1, stall_ns: 19, longest_stall_ns: 19, elapsed_ns: 43 }
}

test "disks work at once, and a block that arrives just in time is no stall" {
  runs = [Extent { records: 3, disk: 0 }, Extent { records: 3, disk: 1 }]
  expect timing_of(runs, [0, 1, 0, 1, 0, 1], 10) == Timing { startup_ns: 10, elapsed_ns: 70 }
}
