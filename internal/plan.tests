fn two_disks() -> Setup {
  Setup { buffers: 2, block_records: 4, disk_read_ns: [100, 100], record_ns: 1 }
}

test "each run needs a buffer, unless it's empty" {
  full = Run { records: 9, disk: 0 }
  expect two_disks().check([full, Run { records: 0, disk: 1 }, full]) succeeds
  expect two_disks().check([full, full, full]) fails :too_few_buffers(3)
}

test "a run has to be on one of the disks" {
  runs = [Run { records: 1, disk: 1 }, Run { records: 1, disk: 2 }]
  expect two_disks().check(runs) fails :no_such_disk(1)
}

test "a merge that could overflow the clock is refused" {
  slow_disk = Setup { ..two_disks(), disk_read_ns: [1 << 55] }
  expect slow_disk.check([Run { records: 4 * 255, disk: 0 }]) succeeds
  expect slow_disk.check([Run { records: 4 * 255 + 1, disk: 0 }]) fails :too_long

  slow_merge = Setup { ..two_disks(), record_ns: 1 << 55 }
  expect slow_merge.check([Run { records: 1 << 55, disk: 0 }]) fails :too_long
}

test "a run with no length needs a buffer and time for one read, although it may be empty" {
  open = Extent { records: 0, disk: 0, end: :open }
  expect two_disks().check_extents([open, open, open]) fails :too_few_buffers(3)

  slow_disk = Setup { ..two_disks(), buffers: 256, disk_read_ns: [1 << 55] }
  expect slow_disk.check_extents(List.filled(255, open)) succeeds
  expect slow_disk.check_extents(List.filled(256, open)) fails :too_long
}

test "the pool is only fitted to runs that all have lengths" {
  run = Run { records: 3, disk: 0 }
  setup = Setup { ..two_disks(), buffers: 9 }
  expect setup.blocks_in(run) == 1
  expect setup.fitted_to([run]) == Setup { ..setup, buffers: 1, block_records: 3 }
  expect setup.fitted_to_extents([extent_of(run), Extent { records: 0, disk: 0, end: :open }])
    == setup
}
