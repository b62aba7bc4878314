// What the proofs know of the work that's left, to show that neither policy's clock can overflow.
// Nothing here is compiled.

part proofs/job

import ./extent { Extent, total_records }
import ./plan { Setup }
import ./timing { Timing }

// What a policy's clock is timing.
pub spec data Job { runs: List<Extent>, setup: Setup }

internal spec fn Job.work_left_ns(self, so_far: Timing) -> Int {
  total_records(@runs) * @setup.record_ns - timing.work_ns(so_far)
}

// The latest time that leaves room, within the job's serial time, to make these reads and then to
// merge for `work_ns`.
internal spec fn Job.latest_ns(self, reads_left: [Size], work_ns: Int) -> Int {
  @serial_ns() - reading_ns(@setup, @runs, reads_left) - work_ns
}

internal spec fn Job.serial_ns(self) -> Int { @setup.serial_ns_of_extents(@runs) }

internal spec fn Job.with_run(self, number: Size, run: Extent) -> Job {
  require number < @runs.size

  Job { runs: @runs.with_item_at(number, run), setup: @setup }
}

// How long it takes to make this many reads of each run, one after another.
spec fn reading_ns(setup: Setup, runs: [Extent], reads: [Size]) -> Int {
  claim result >= 0

  last = runs.last() else return 0
  reading_ns(setup, runs[..runs.size - 1], reads)
    + (reads.get(runs.size - 1) else 0) * setup.block_ns_of_extent(last)
}
