// How a run's blocks, reads and time follow from its extent.

part of plan

proof fn extents_merge_alike(setup: Setup, runs: [Run]) {
  claim setup.can_merge_extents(runs.map(extent_of)) == setup.can_merge(runs)
}

internal spec fn Setup.has_full_blocks(self, run: Extent) -> Bool {
  if run.end is not :known { run.records == @blocks_in_extent(run) * @block_records }
}

// Whether one more read of an open run could show this.
internal spec fn Setup.lengthens(self, before: Extent, after: Extent) -> Bool {
  before.is_open()
    and @has_full_blocks(before)
    and after.follows_read(before, @block_records, after.records - before.records)
}

proof fn same_blocks_take_same_time(a: Setup, b: Setup, runs: [Extent]) {
  require a.disk_read_ns == b.disk_read_ns, a.record_ns == b.record_ns
  require every run in runs { a.blocks_in_extent(run) == b.blocks_in_extent(run) }
  claim a.serial_ns_of_extents(runs) == b.serial_ns_of_extents(runs)

  if runs.size > 0 { same_blocks_take_same_time(a, b, runs[..runs.size - 1]) }
}

// Only a full block means another read.
internal proof fn reads_after_lengthening(setup: Setup, before: Extent, after: Extent) {
  require setup.lengthens(before, after)
  claim setup.blocks_in_extent(after)
    == setup.blocks_in_extent(before) + Int(after.records > before.records)
  claim setup.reads_in_extent(after) == setup.reads_in_extent(before) + Int(after.is_open())
  claim setup.has_full_blocks(after)
}
