fn single_record_blocks() -> Setup {
  Setup { buffers: 4, block_records: 1, disk_read_ns: [10, 10], record_ns: 1 }
}

test "a block that's needed waits in the disk's queue behind one that isn't" {
  runs = [Run { records: 2, disk: 0 }, Run { records: 2, disk: 0 }]
  var baseline = DoubleBuffering(runs, single_record_blocks())

  // The first blocks arrive at 10 and 20, and the second ones at 30 and 40.
  for run in [1, 1, 0, 0] { baseline.empty_block(run, 1) }
  expect baseline.timing
    == Timing { startup_ns: 20, stalls: 1, stall_ns: 19, longest_stall_ns: 19, elapsed_ns: 43 }
}

test "disks work at once, and a block that arrives just in time is no stall" {
  runs = [Run { records: 3, disk: 0 }, Run { records: 3, disk: 1 }]
  var baseline = DoubleBuffering(runs, single_record_blocks())
  for run in [0, 1, 0, 1, 0, 1] { baseline.empty_block(run, 10) }
  expect baseline.timing == Timing { startup_ns: 10, elapsed_ns: 70 }
}
