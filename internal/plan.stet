// What the caller asks for, and the checks that it passes before anything is read.

pub type Positive = Size where it > 0

// A sorted file. Its run number is its place in the list of runs.
pub data Run { records: Size, disk: Size }

// The simulated machine. Its times are in nanoseconds, since a Duration is too coarse for a record.
pub data Setup {
  buffers: Size,  // All the runs share these. Each run that isn't empty needs at least one.
  block_records: Positive,  // How many records a buffer holds, and a disk reads at once.
  disk_read_ns: List<Positive>,  // For each disk, the time to read a block, even a short one.
  record_ns: Size,  // The time to merge one record.
}

pub type SetupError = too_few_buffers(Size) | no_such_disk(Size) | too_long

SetupError is Shown {
  fn text(self) -> Text {
    match self {
      :too_few_buffers(needed) => "the merge needs at least {needed} buffers, one for each run"
      :no_such_disk(run) => "run {run} is on a disk that disk_read_ns doesn't list"
      :too_long => "the merge could take longer than the simulated clock's 292 years"
    }
  }
}

pub fn Setup.blocks_in(self, run: Run) -> Size {
  claim (result - 1) * @block_records < run.records <= result * @block_records

  run.records.ceil_div(@block_records)
}

pub fn Setup.check(self, runs: [Run]) fails SetupError {
  if runs.find_where(run => run.disk >= @disk_read_ns.size) is some(run) { fail :no_such_disk(run) }

  needed = runs.count(run => run.records > 0)
  if @buffers < needed { fail :too_few_buffers(needed) }

  // At every moment a disk is reading or a record is being merged, so no time can exceed this sum.
  var serial_ns: i128 = 0
  for run in runs {
    serial_ns += i128(@blocks_in(run)) * @disk_read_ns[run.disk] + i128(run.records) * @record_ns
    if serial_ns > Int.max_value() { fail :too_long }
  }
}

// Leaves out room that these runs could never fill. That saves memory, and changes no read or time.
pub fn Setup.fitted_to(self, runs: [Run]) -> Setup {
  longest = runs.map(run => run.records).max() else 0

  Setup {
    ..self,
    buffers: min(@buffers, runs.sum(run => Int(@blocks_in(run)))),
    block_records: min(@block_records, max(longest, 1)),
  }
}
