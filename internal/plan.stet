// What the caller asks for, and the checks that it passes before anything is read.

import ./timing { Timing }

pub type Positive = Int where it > 0

// A sorted file. Its run number is its place in the list of runs.
pub data Run { records: Size, disk: Size }

// What's known of a run so far. While it's open, `records` only counts those that have been read.
pub data Extent { records: Size, disk: Size, end: End = :known }
  where end is :known or records < Size.largest()

pub type End =
  | known   // The length was given, or a short block has shown it.
  | open    // There's no length, and every block so far was full.
  | probed  // A read has given no records.

pub fn Extent.is_open(self) -> Bool { @end is :open }

pub fn Extent.needs_reading(self) -> Bool { @records > 0 or @end is not :known }

// What's known once a read has put `count` records in room for `room`.
internal fn Extent.after_read(self, room: Size, count: Size) -> Extent {
  require count == room or (@is_open() and count < room)
  claim result.follows_read(self, room, count)

  if not @is_open() { return self }
  end: End = if count == room { :open } else if count > 0 { :known } else { :probed }
  Extent { ..self, records: @records + count, end }
}

// Only an open run changes, and any count that's less than the room ends it.
pub spec fn Extent.follows_read(self, before: Extent, room: Int, count: Int) -> Bool {
  if not before.is_open() { return self == before and count == room }
  0 <= count <= room
    and @disk == before.disk
    and @records == before.records + count
    and @is_open() == (count == room)
    and (@end is :probed) == (count == 0 and room > 0)
}

// Whether these are the same runs, after any number of reads.
pub spec fn have_grown(runs: [Extent], before: [Extent]) -> Bool {
  runs.size == before.size and every number, run in runs {
    was = before[number]
    if was.is_open() { run.disk == was.disk and run.records >= was.records } else { run == was }
  }
}

pub spec fn are_unread(runs: [Extent]) -> Bool {
  every run in runs { run.end is :known or (run.is_open() and run.records == 0) }
}

pub spec fn have_ends(runs: [Extent]) -> Bool {
  every run in runs { not run.is_open() }
}

pub fn extent_of(run: Run) -> Extent { Extent { records: run.records, disk: run.disk } }

// The simulated machine. Its times are in nanoseconds, since a Duration is too coarse for a record.
pub data Setup {
  buffers: Size,  // All the runs share these. Each run needs one, unless its length is 0.
  block_records: Size where it > 0,  // How many records a buffer holds, and a disk reads at once.
  disk_read_ns: List<Positive>,  // For each disk, the time to read a block, even a short one.
  record_ns: Size,  // The time to merge one record.
  // The most buffers that any one disk's runs may hold between them, though each can always have
  // one. Double buffering ignores it.
  max_buffers_per_disk: Positive? = none,
}

pub type SetupError = too_few_buffers(Size) | no_such_disk(Size) | too_long

SetupError is Shown {
  fn text(self) -> Text {
    match self {
      :too_few_buffers(needed) => "the merge needs at least {needed} buffers, one for each run"
      :no_such_disk(run) => "run {run} is on a disk that disk_read_ns doesn't list"
      :too_long => "the merge could take longer than the simulated clock's 292 years"
    }
  }
}

// A setup's `pub` methods are for importers, who may rely on their claims. They take runs that have
// lengths, and the `internal` ones below take extents.
pub fn Setup.blocks_in(self, run: Run) -> Size {
  claim (result - 1) * @block_records < run.records <= result * @block_records

  @blocks_of(extent_of(run))
}

pub fn Setup.check(self, runs: [Run]) fails SetupError {
  claim succeeds == @can_merge(runs)

  proof extents_are_allowed_alike(self, runs)
  check(self, runs.map(extent_of))
}

pub fn Setup.fitted_to(self, runs: [Run]) -> Setup {
  claim if @can_merge(runs) { result.can_merge(runs) }
  claim result.buffers <= @buffers and result.block_records <= @block_records
  claim result.disk_read_ns == @disk_read_ns and result.record_ns == @record_ns
  claim result.max_buffers_per_disk == @max_buffers_per_disk
  claim every run in runs { result.blocks_in(run) == @blocks_in(run) }

  fitted_setup = fitted(self, runs.map(extent_of))
  proof { extents_are_allowed_alike(self, runs) }

  fitted_setup
}

pub spec fn Setup.can_merge(self, runs: [Run]) -> Bool {
  (every run in runs { run.disk < @disk_read_ns.size })
    and @buffers >= runs.count(run => run.records > 0)
    and @serial_ns(runs) <= Int.max_value()
}

// How long all of the reads and the merging would take, one after another.
pub spec fn Setup.serial_ns(self, runs: [Run]) -> Int {
  runs.sum(run => @blocks_in(run) * @block_ns(run) + run.records * @record_ns)
}

pub spec fn Setup.block_ns(self, run: Run) -> Int { Int(@disk_read_ns.get(run.disk) else 1) }

proof fn extents_are_allowed_alike(setup: Setup, runs: [Run]) {
  claim setup.allows(runs.map(extent_of)) == setup.can_merge(runs)
}

internal fn Setup.blocks_of(self, run: Extent) -> Size {
  claim (result - 1) * @block_records < run.records <= result * @block_records

  run.records.ceil_div(@block_records)
}

// How many reads the run is known to take. An open run takes at least one more than it has blocks.
internal fn Setup.reads_of(self, run: Extent) -> Size {
  claim (result > 0) == run.needs_reading()

  Int(@blocks_of(run)) + Int(run.end is not :known)
}

internal fn check(setup: Setup, runs: [Extent]) fails SetupError {
  claim succeeds == setup.allows(runs)

  if runs.find_where(run => run.disk >= setup.disk_read_ns.size) is some(run) {
    fail :no_such_disk(run)
  }

  needed = runs.count(run => run.needs_reading())
  if setup.buffers < needed { fail :too_few_buffers(needed) }
  if setup.total_ns(runs) is none { fail :too_long }
}

// At every moment a disk is reading or a record is being merged, so no time can exceed this sum.
// Returns none if it would overflow the clock.
internal fn Setup.total_ns(self, runs: [Extent]) -> Int? {
  proved require every run in runs { run.disk < @disk_read_ns.size }
  claim if result is some(ns) {
    ns == @time_of_all(runs)
  } else {
    @time_of_all(runs) > Int.max_value()
  }

  var serial_ns: i128 = 0
  for _done, run in runs {
    invariant serial_ns == @time_of_all(runs[.._done]) and serial_ns <= Int.max_value()

    serial_ns += @run_ns(run)
    if serial_ns > Int.max_value() { return none }
  }

  Int(serial_ns)
}

// How long it takes to read and merge all that's known of the run.
internal fn Setup.run_ns(self, run: Extent) -> i128 {
  require run.disk < @disk_read_ns.size
  claim result == @time_of(run)

  i128(@reads_of(run)) * @disk_read_ns[run.disk] + i128(run.records) * @record_ns
}

// Leaves out room that these runs could never fill. That saves memory, and changes no read or time.
internal fn fitted(setup: Setup, runs: [Extent]) -> Setup {
  claim if setup.allows(runs) { result.allows(runs) }
  claim result.buffers <= setup.buffers and result.block_records <= setup.block_records
  claim result.disk_read_ns == setup.disk_read_ns and result.record_ns == setup.record_ns
  claim result.max_buffers_per_disk == setup.max_buffers_per_disk
  claim every run in runs { result.blocks_of(run) == setup.blocks_of(run) }
  claim if any run in runs { run.end is not :known } { result == setup }

  if runs.any(run => run.end is not :known) { return setup }
  longest = runs.map(run => run.records).max() else 0

  fitted_setup = Setup {
    ..setup,
    buffers: min(setup.buffers, runs.sum(run => Int(setup.blocks_of(run)))),
    block_records: min(setup.block_records, max(longest, 1)),
  }

  prove every run in runs { fitted_setup.blocks_of(run) == setup.blocks_of(run) }
  proof same_blocks_take_same_time(setup, fitted_setup, runs)
  fitted_setup
}

internal spec fn Setup.allows(self, runs: [Extent]) -> Bool {
  (every run in runs { run.disk < @disk_read_ns.size })
    and @buffers >= runs.count(run => run.needs_reading())
    and @time_of_all(runs) <= Int.max_value()
}

internal spec fn Setup.has_full_blocks(self, run: Extent) -> Bool {
  if run.end is not :known { run.records == @blocks_of(run) * @block_records }
}

// Whether one more read of an open run could show this.
internal spec fn Setup.lengthens(self, before: Extent, after: Extent) -> Bool {
  before.is_open()
    and @has_full_blocks(before)
    and after.follows_read(before, @block_records, after.records - before.records)
}

// How long all of the reads and the merging would take, one after another.
internal spec fn Setup.time_of_all(self, runs: [Extent]) -> Int { runs.sum(run => @time_of(run)) }

internal spec fn Setup.time_of(self, run: Extent) -> Int {
  @reads_of(run) * @read_ns(run) + run.records * @record_ns
}

internal spec fn Setup.read_ns(self, run: Extent) -> Int { Int(@disk_read_ns.get(run.disk) else 1) }

// How long it takes to read this many blocks of each run, one after another.
internal spec fn Setup.reading_ns(self, runs: [Extent], blocks: [Size]) -> Int {
  claim result >= 0

  last = runs.last() else return 0
  @reading_ns(runs[..runs.size - 1], blocks) + (blocks.get(runs.size - 1) else 0) * @read_ns(last)
}

internal spec fn total_records(runs: [Extent]) -> Int { runs.sum(run => run.records) }

internal proof fn time_is_reading_and_merging(setup: Setup, runs: [Extent], blocks: [Size]) {
  require blocks.size >= runs.size,
    every number, run in runs { blocks[number] == setup.reads_of(run) }
  claim setup.time_of_all(runs)
    == setup.reading_ns(runs, blocks) + total_records(runs) * setup.record_ns

  if runs.size > 0 {
    time_is_reading_and_merging(setup, runs[..runs.size - 1], blocks)
  }
}

internal proof fn one_block_fewer(
  setup: Setup,
  runs: [Extent],
  before: [Size],
  after: [Size],
  run: Size,
) {
  require run < before.size, after.size == before.size, after[run] == before[run] - 1
  require every other in 0..before.size { other == run or after[other] == before[other] }
  claim setup.reading_ns(runs, before)
    == setup.reading_ns(runs, after) + if run < runs.size { setup.read_ns(runs[run]) } else { 0 }

  if runs.size > 0 {
    one_block_fewer(setup, runs[..runs.size - 1], before, after, run)
  }
}

proof fn same_blocks_take_same_time(a: Setup, b: Setup, runs: [Extent]) {
  require a.disk_read_ns == b.disk_read_ns, a.record_ns == b.record_ns
  require every run in runs { a.blocks_of(run) == b.blocks_of(run) }
  claim a.time_of_all(runs) == b.time_of_all(runs)

  if runs.size > 0 { same_blocks_take_same_time(a, b, runs[..runs.size - 1]) }
}

// Only a full block means another read.
internal proof fn reads_after_lengthening(setup: Setup, before: Extent, after: Extent) {
  require setup.lengthens(before, after)
  claim setup.blocks_of(after) == setup.blocks_of(before) + Int(after.records > before.records)
  claim setup.reads_of(after) == setup.reads_of(before) + Int(after.is_open())
  claim setup.has_full_blocks(after)
}

proof fn same_disks_take_same_time(setup: Setup, a: [Extent], b: [Extent], blocks: [Size]) {
  require a.size == b.size, every number, run in a { b[number].disk == run.disk }
  claim setup.reading_ns(a, blocks) == setup.reading_ns(b, blocks)

  if a.size > 0 {
    same_disks_take_same_time(setup, a[..a.size - 1], b[..b.size - 1], blocks)
  }
}

proof fn one_run_differs(setup: Setup, before: [Extent], after: [Extent], run: Size) {
  require before.size == after.size
  require every other in 0..before.size { other == run or after[other] == before[other] }
  claim setup.time_of_all(after) - setup.time_of_all(before)
    == if run < before.size { setup.time_of(after[run]) - setup.time_of(before[run]) } else { 0 }
  claim total_records(after) - total_records(before)
    == if run < before.size { after[run].records - before[run].records } else { 0 }

  if before.size > 0 {
    one_run_differs(setup, before[..before.size - 1], after[..after.size - 1], run)
  }
}

// What a policy's clock is timing.
pub spec data Job { runs: List<Extent>, setup: Setup }

internal spec fn Job.work_left_ns(self, so_far: Timing) -> Int {
  total_records(@runs) * @setup.record_ns - timing.work_ns(so_far)
}

// The latest time that leaves room, within the job's serial time, to read these blocks and then to
// merge for `work_ns`.
internal spec fn Job.latest_ns(self, unread_blocks: [Size], work_ns: Int) -> Int {
  @serial_ns() - @setup.reading_ns(@runs, unread_blocks) - work_ns
}

internal spec fn Job.serial_ns(self) -> Int { @setup.time_of_all(@runs) }

internal spec fn Job.with_run(self, number: Size, run: Extent) -> Job {
  require number < @runs.size

  Job { runs: @runs.with_item_at(number, run), setup: @setup }
}

internal proof fn lengthening_adds_time(job: Job, run: Size, found: Extent) {
  require run < job.runs.size
  claim job.with_run(run, found).serial_ns()
    == job.serial_ns() - job.setup.time_of(job.runs[run]) + job.setup.time_of(found)
}

// A longer run adds as much to what's left to do as to the whole job.
internal proof fn lengthening_leaves_room(
  job: Job,
  run: Size,
  found: Extent,
  before: [Size],
  after: [Size],
  so_far: Timing,
) {
  spec longer = job.with_run(run, found)

  require run < job.runs.size, job.setup.lengthens(job.runs[run], found)
  require before.size == job.runs.size, after.size == before.size
  require after[run] == before[run] + Int(found.is_open())
  require every other in 0..before.size { other == run or after[other] == before[other] }

  claim longer.latest_ns(after, longer.work_left_ns(so_far))
    == job.latest_ns(before, job.work_left_ns(so_far))
  claim longer.work_left_ns(so_far) >= job.work_left_ns(so_far)

  reads_after_lengthening(job.setup, job.runs[run], found)
  one_run_differs(job.setup, job.runs, longer.runs, run)
  same_disks_take_same_time(job.setup, job.runs, longer.runs, after)
  if found.is_open() {
    one_block_fewer(job.setup, job.runs, after, before, run)
  } else {
    prove after == before
  }
}
