// What the caller asks for, and the checks that it passes before anything is read.

import ./timing { Timing }

pub type Positive = Size where it > 0

// A sorted file. Its run number is its place in the list of runs.
pub data Run { records: Size, disk: Size }

// The simulated machine. Its times are in nanoseconds, since a Duration is too coarse for a record.
pub data Setup {
  buffers: Size,  // All the runs share these. Each run that isn't empty needs at least one.
  block_records: Positive,  // How many records a buffer holds, and a disk reads at once.
  disk_read_ns: List<Positive>,  // For each disk, the time to read a block, even a short one.
  record_ns: Size,  // The time to merge one record.
}

pub type SetupError = too_few_buffers(Size) | no_such_disk(Size) | too_long

SetupError is Shown {
  fn text(self) -> Text {
    match self {
      :too_few_buffers(needed) => "the merge needs at least {needed} buffers, one for each run"
      :no_such_disk(run) => "run {run} is on a disk that disk_read_ns doesn't list"
      :too_long => "the merge could take longer than the simulated clock's 292 years"
    }
  }
}

pub fn Setup.blocks_in(self, run: Run) -> Size {
  claim (result - 1) * @block_records < run.records <= result * @block_records

  run.records.ceil_div(@block_records)
}

pub fn Setup.check(self, runs: [Run]) fails SetupError {
  claim succeeds == @can_merge(runs)

  if runs.find_where(run => run.disk >= @disk_read_ns.size) is some(run) { fail :no_such_disk(run) }

  needed = runs.count(run => run.records > 0)
  if @buffers < needed { fail :too_few_buffers(needed) }

  // At every moment a disk is reading or a record is being merged, so no time can exceed this sum.
  var serial_ns: i128 = 0
  for _done, run in runs {
    invariant serial_ns == @serial_ns(runs[.._done]) and serial_ns <= Int.max_value()

    serial_ns += i128(@blocks_in(run)) * @disk_read_ns[run.disk] + i128(run.records) * @record_ns
    if serial_ns > Int.max_value() { fail :too_long }
  }
}

// Leaves out room that these runs could never fill. That saves memory, and changes no read or time.
pub fn Setup.fitted_to(self, runs: [Run]) -> Setup {
  claim if @can_merge(runs) { result.can_merge(runs) }
  claim result.buffers <= @buffers and result.block_records <= @block_records
  claim result.disk_read_ns == @disk_read_ns and result.record_ns == @record_ns
  claim every run in runs { result.blocks_in(run) == @blocks_in(run) }

  longest = runs.map(run => run.records).max() else 0

  Setup {
    ..self,
    buffers: min(@buffers, runs.sum(run => Int(@blocks_in(run)))),
    block_records: min(@block_records, max(longest, 1)),
  }
}

pub spec fn Setup.can_merge(self, runs: [Run]) -> Bool {
  (every run in runs { run.disk < @disk_read_ns.size })
    and @buffers >= runs.count(run => run.records > 0)
    and @serial_ns(runs) <= Int.max_value()
}

// How long all of the reads and the merging would take, one after another.
pub spec fn Setup.serial_ns(self, runs: [Run]) -> Int {
  runs.sum(run => @blocks_in(run) * @block_ns(run) + run.records * @record_ns)
}

pub spec fn Setup.block_ns(self, run: Run) -> Int { Int(@disk_read_ns.get(run.disk) else 1) }

// How long it takes to read this many blocks of each run, one after another.
internal spec fn Setup.reading_ns(self, runs: [Run], blocks: [Size]) -> Int {
  claim result >= 0

  last = runs.last() else return 0
  @reading_ns(runs[..runs.size - 1], blocks) + (blocks.get(runs.size - 1) else 0) * @block_ns(last)
}

internal spec fn total_records(runs: [Run]) -> Int { runs.sum(run => run.records) }

internal proof fn time_is_reading_and_merging(setup: Setup, runs: [Run], blocks: [Size]) {
  require blocks.size >= runs.size,
    every number, run in runs { blocks[number] == setup.blocks_in(run) }
  claim setup.serial_ns(runs)
    == setup.reading_ns(runs, blocks) + total_records(runs) * setup.record_ns

  if runs.size > 0 {
    time_is_reading_and_merging(setup, runs[..runs.size - 1], blocks)
  }
}

internal proof fn one_block_fewer(
  setup: Setup,
  runs: [Run],
  before: [Size],
  after: [Size],
  run: Size,
) {
  require run < before.size, after.size == before.size, after[run] == before[run] - 1
  require every other in 0..before.size { other == run or after[other] == before[other] }
  claim setup.reading_ns(runs, before)
    == setup.reading_ns(runs, after) + if run < runs.size { setup.block_ns(runs[run]) } else { 0 }

  if runs.size > 0 {
    one_block_fewer(setup, runs[..runs.size - 1], before, after, run)
  }
}

// What a policy's clock is timing.
pub spec data Job { runs: List<Run>, setup: Setup }

internal spec fn Job.work_left_ns(self, so_far: Timing) -> Int {
  total_records(@runs) * @setup.record_ns - timing.work_ns(so_far)
}

// The latest time that leaves the clock room to read these blocks, and then to merge for `work_ns`.
internal spec fn Job.latest_ns(self, unread_blocks: [Size], work_ns: Int) -> Int {
  Int.max_value() - @setup.reading_ns(@runs, unread_blocks) - work_ns
}
