// What the caller asks for, and the checks that it passes before anything is read.

part proofs/plan

import ./extent { Extent }

pub type Positive = Int where it > 0

// A sorted file. Its run number is its place in the list of runs.
pub data Run { records: Size, disk: Size }

pub fn extent_of(run: Run) -> Extent { Extent { records: run.records, disk: run.disk } }

// The simulated machine. Its times are in nanoseconds, since a Duration is too coarse for a record.
pub data Setup {
  buffers: Size,  // All the runs share these. Each run needs one, unless its length is 0.
  block_records: Size where it > 0,  // How many records a buffer holds, and a disk reads at once.
  disk_read_ns: List<Positive>,  // For each disk, the time to read a block, even a short one.
  record_ns: Size,  // The time to merge one record.
  // The most buffers that any one disk's runs may hold between them, though each can always have
  // one. Double buffering ignores it.
  max_buffers_per_disk: Positive? = none,
}

pub type SetupError = too_few_buffers(Size) | no_such_disk(Size) | too_long

SetupError is Shown {
  fn text(self) -> Text {
    match self {
      :too_few_buffers(needed) => "the merge needs at least {needed} buffers, one for each run"
      :no_such_disk(run) => "run {run} is on a disk that disk_read_ns doesn't list"
      :too_long => "the merge could take longer than the simulated clock's 292 years"
    }
  }
}

// A setup's `pub` methods are for importers, who may rely on their claims. They take runs that have
// lengths.
pub fn Setup.blocks_in(self, run: Run) -> Size {
  claim (result - 1) * @block_records < run.records <= result * @block_records

  @blocks_in_extent(extent_of(run))
}

pub fn Setup.check(self, runs: [Run]) fails SetupError {
  claim succeeds == @can_merge(runs)

  proof extents_merge_alike(self, runs)
  @check_extents(runs.map(extent_of))
}

pub fn Setup.fitted_to(self, runs: [Run]) -> Setup {
  claim if @can_merge(runs) { result.can_merge(runs) }
  claim result.buffers <= @buffers and result.block_records <= @block_records
  claim result.disk_read_ns == @disk_read_ns and result.record_ns == @record_ns
  claim result.max_buffers_per_disk == @max_buffers_per_disk
  claim every run in runs { result.blocks_in(run) == @blocks_in(run) }

  fitted_setup = @fitted_to_extents(runs.map(extent_of))
  proof { extents_merge_alike(self, runs) }

  fitted_setup
}

pub spec fn Setup.can_merge(self, runs: [Run]) -> Bool {
  (every run in runs { run.disk < @disk_read_ns.size })
    and @buffers >= runs.count(run => run.records > 0)
    and @serial_ns(runs) <= Int.max_value()
}

// How long all of the reads and the merging would take, one after another.
pub spec fn Setup.serial_ns(self, runs: [Run]) -> Int {
  runs.sum(run => @blocks_in(run) * @block_ns(run) + run.records * @record_ns)
}

pub spec fn Setup.block_ns(self, run: Run) -> Int { Int(@disk_read_ns.get(run.disk) else 1) }

// The `internal` methods take extents, and are named after their twins above. One whose name starts
// with `compute_` is the code for the spec function that has the rest of that name.
internal fn Setup.blocks_in_extent(self, run: Extent) -> Size {
  claim (result - 1) * @block_records < run.records <= result * @block_records

  run.records.ceil_div(@block_records)
}

// How many reads the run is known to take. An open run takes at least one more than it has blocks.
internal fn Setup.reads_in_extent(self, run: Extent) -> Size {
  claim (result > 0) == run.needs_reading()

  Int(@blocks_in_extent(run)) + Int(run.end is not :known)
}

internal fn Setup.check_extents(self, runs: [Extent]) fails SetupError {
  claim succeeds == @can_merge_extents(runs)

  if runs.find_where(run => run.disk >= @disk_read_ns.size) is some(run) { fail :no_such_disk(run) }

  needed = runs.count(run => run.needs_reading())
  if @buffers < needed { fail :too_few_buffers(needed) }
  if @compute_serial_ns_of_extents(runs) is none { fail :too_long }
}

// At every moment a disk is reading or a record is being merged, so no time can exceed this sum.
// Returns none if it would overflow the clock.
internal fn Setup.compute_serial_ns_of_extents(self, runs: [Extent]) -> Int? {
  proved require every run in runs { run.disk < @disk_read_ns.size }
  claim if result is some(ns) {
    ns == @serial_ns_of_extents(runs)
  } else {
    @serial_ns_of_extents(runs) > Int.max_value()
  }

  var serial_ns: i128 = 0
  for _done, run in runs {
    invariant serial_ns == @serial_ns_of_extents(runs[.._done]) and serial_ns <= Int.max_value()

    serial_ns += @compute_serial_ns_of_extent(run)
    if serial_ns > Int.max_value() { return none }
  }

  Int(serial_ns)
}

// How long it takes to read and merge all that's known of the run.
internal fn Setup.compute_serial_ns_of_extent(self, run: Extent) -> i128 {
  require run.disk < @disk_read_ns.size
  claim result == @serial_ns_of_extent(run)

  i128(@reads_in_extent(run)) * @disk_read_ns[run.disk] + i128(run.records) * @record_ns
}

// Leaves out room that these runs could never fill. That saves memory, and changes no read or time.
internal fn Setup.fitted_to_extents(self, runs: [Extent]) -> Setup {
  claim if @can_merge_extents(runs) { result.can_merge_extents(runs) }
  claim result.buffers <= @buffers and result.block_records <= @block_records
  claim result.disk_read_ns == @disk_read_ns and result.record_ns == @record_ns
  claim result.max_buffers_per_disk == @max_buffers_per_disk
  claim every run in runs { result.blocks_in_extent(run) == @blocks_in_extent(run) }
  claim if any run in runs { run.end is not :known } { result == self }

  if runs.any(run => run.end is not :known) { return self }
  longest = runs.map(run => run.records).max() else 0

  fitted_setup = Setup {
    ..self,
    buffers: min(@buffers, runs.sum(run => Int(@blocks_in_extent(run)))),
    block_records: min(@block_records, max(longest, 1)),
  }

  prove every run in runs { fitted_setup.blocks_in_extent(run) == @blocks_in_extent(run) }
  proof same_blocks_take_same_time(self, fitted_setup, runs)
  fitted_setup
}

internal spec fn Setup.can_merge_extents(self, runs: [Extent]) -> Bool {
  (every run in runs { run.disk < @disk_read_ns.size })
    and @buffers >= runs.count(run => run.needs_reading())
    and @serial_ns_of_extents(runs) <= Int.max_value()
}

// How long all of the reads and the merging would take, one after another.
internal spec fn Setup.serial_ns_of_extents(self, runs: [Extent]) -> Int {
  runs.sum(run => @serial_ns_of_extent(run))
}

internal spec fn Setup.serial_ns_of_extent(self, run: Extent) -> Int {
  @reads_in_extent(run) * @block_ns_of_extent(run) + run.records * @record_ns
}

internal spec fn Setup.block_ns_of_extent(self, run: Extent) -> Int {
  Int(@disk_read_ns.get(run.disk) else 1)
}
