// How the time that's left changes as reads are made, and as open runs grow.

part of job

internal proof fn time_is_reading_and_merging(setup: Setup, runs: [Extent], reads: [Size]) {
  require reads.size >= runs.size,
    every number, run in runs { reads[number] == setup.reads_in_extent(run) }
  claim setup.serial_ns_of_extents(runs)
    == reading_ns(setup, runs, reads) + total_records(runs) * setup.record_ns

  if runs.size > 0 {
    time_is_reading_and_merging(setup, runs[..runs.size - 1], reads)
  }
}

internal proof fn one_read_fewer(
  setup: Setup,
  runs: [Extent],
  before: [Size],
  after: [Size],
  run: Size,
) {
  require run < before.size, after.size == before.size, after[run] == before[run] - 1
  require every other in 0..before.size { other == run or after[other] == before[other] }
  claim reading_ns(setup, runs, before)
    == reading_ns(setup, runs, after)
      + if run < runs.size { setup.block_ns_of_extent(runs[run]) } else { 0 }

  if runs.size > 0 {
    one_read_fewer(setup, runs[..runs.size - 1], before, after, run)
  }
}

proof fn same_disks_take_same_time(setup: Setup, a: [Extent], b: [Extent], reads: [Size]) {
  require a.size == b.size, every number, run in a { b[number].disk == run.disk }
  claim reading_ns(setup, a, reads) == reading_ns(setup, b, reads)

  if a.size > 0 {
    same_disks_take_same_time(setup, a[..a.size - 1], b[..b.size - 1], reads)
  }
}

proof fn one_run_differs(setup: Setup, before: [Extent], after: [Extent], run: Size) {
  require before.size == after.size
  require every other in 0..before.size { other == run or after[other] == before[other] }
  claim setup.serial_ns_of_extents(after) - setup.serial_ns_of_extents(before)
    == if run < before.size {
      setup.serial_ns_of_extent(after[run]) - setup.serial_ns_of_extent(before[run])
    } else {
      0
    }

  claim total_records(after) - total_records(before)
    == if run < before.size { after[run].records - before[run].records } else { 0 }

  if before.size > 0 {
    one_run_differs(setup, before[..before.size - 1], after[..after.size - 1], run)
  }
}

internal proof fn lengthening_adds_time(job: Job, run: Size, found: Extent) {
  require run < job.runs.size
  claim job.with_run(run, found).serial_ns()
    == job.serial_ns()
      - job.setup.serial_ns_of_extent(job.runs[run])
      + job.setup.serial_ns_of_extent(found)
}

// A longer run adds as much to what's left to do as to the whole job.
internal proof fn lengthening_leaves_room(
  job: Job,
  run: Size,
  found: Extent,
  before: [Size],
  after: [Size],
  so_far: Timing,
) {
  spec longer = job.with_run(run, found)

  require run < job.runs.size, job.setup.lengthens(job.runs[run], found)
  require before.size == job.runs.size, after.size == before.size
  require after[run] == before[run] + Int(found.is_open())
  require every other in 0..before.size { other == run or after[other] == before[other] }

  claim longer.latest_ns(after, longer.work_left_ns(so_far))
    == job.latest_ns(before, job.work_left_ns(so_far))
  claim longer.work_left_ns(so_far) >= job.work_left_ns(so_far)

  plan.reads_after_lengthening(job.setup, job.runs[run], found)
  one_run_differs(job.setup, job.runs, longer.runs, run)
  same_disks_take_same_time(job.setup, job.runs, longer.runs, after)
  if found.is_open() {
    one_read_fewer(job.setup, job.runs, after, before, run)
  } else {
    prove after == before
  }
}
