// Works out how long the merge would have waited if each run had two buffers of its own.
//
// Blocks empty in the same order however they're buffered. So this only needs to hear of each one
// that the real merge empties, and never touches a record.
//
// It asks for a block before the one ahead of it has arrived, so it has to know whether the run
// goes on. It's therefore only told that a block has emptied once the real merge has read the next.

import ./extent { Extent }
import ./job { Job, lengthening_leaves_room, one_read_fewer, time_is_reading_and_merging }
import ./plan { Setup }
import ./timing { Timing }

type Disk { read_ns: Int, free_ns: Int = 0 }

// `reads_left` includes the probe that finds a run's end. `next_ready_ns` is when the read into the
// run's second buffer ends, or none if there's no read for it.
type Pair { disk: Size, reads_left: Size, next_ready_ns: Int? = none }

pub type DoubleBuffering {
  disks: List<Disk>,
  pairs: List<Pair>,
  pub readonly timing: Timing,
  pub readonly job: ProofOnly<Job>,
}
  claim are_for(@job, @disks, @pairs) and timing.is_consistent(@timing)
  claim @job.work_left_ns(@timing) >= 0 and @job.serial_ns() <= Int.max_value()
  // The clock has room for all the reading and merging that's left, after any time that's known.
  claim has_room(@job, @disks, @pairs, @job.work_left_ns(@timing))
  claim @timing.elapsed_ns <= @job.latest_ns(reads_left(@pairs), @job.work_left_ns(@timing))

internal fn DoubleBuffering.new(runs: [Extent], setup: Setup) -> DoubleBuffering {
  proved require setup.can_merge_extents(runs)
  claim never panics
  claim result.job == Job { runs, setup } and result.timing == Timing {}

  pairs = runs.map(run => Pair { disk: run.disk, reads_left: setup.reads_in_extent(run) })
  proof time_is_reading_and_merging(setup, runs, reads_left(pairs))
  DoubleBuffering {
    disks: setup.disk_read_ns.map(read_ns => Disk { read_ns }),
    pairs,
    timing: Timing {},
    job: proof_only(Job { runs, setup }),
  }
}

// A read of an open run has shown this much of it.
internal fn DoubleBuffering.lengthen(edit self, run: Size, found: Extent) {
  proved require run < @job.runs.size and @job.setup.lengthens(@job.runs[run], found)
  proved require @job.with_run(run, found).serial_ns() <= Int.max_value()
  claim @job == (old @job).with_run(run, found) and @timing == old @timing

  spec before = reads_left(@pairs)
  @pairs[run].reads_left += Int(found.is_open())
  proof lengthening_leaves_room(@job, run, found, before, reads_left(@pairs), @timing)
  @job = proof_only(@job.with_run(run, found))
}

// Waits for each run's first block, and queues its second.
internal fn DoubleBuffering.start(edit self) {
  proved require @timing == Timing {}
  claim never panics
  claim @job == old @job and timing.work_ns(@timing) == 0

  spec work_ns = @job.work_left_ns(@timing)
  var startup_ns = 0
  for run in 0..@pairs.size {
    invariant 0 <= startup_ns <= @job.latest_ns(reads_left(@pairs), work_ns)

    ready_ns = queue_read(edit @disks, edit @pairs, run, 0, @job, proof_only(work_ns)) else continue
    startup_ns = max(startup_ns, ready_ns)
  }

  for run in 0..@pairs.size {
    invariant startup_ns <= @job.latest_ns(reads_left(@pairs), work_ns)

    @pairs[run].next_ready_ns =
      queue_read(edit @disks, edit @pairs, run, 0, @job, proof_only(work_ns))
  }

  @timing = timing.starting_at(startup_ns)
}

internal fn DoubleBuffering.count_work(edit self, work_ns: Int) {
  proved require 0 <= work_ns <= @job.work_left_ns(@timing)
  claim never panics
  claim @job == old @job and timing.work_ns(@timing) == timing.work_ns(old @timing) + work_ns

  @timing.elapsed_ns += work_ns
}

// The run's buffer is empty. It's sent for refilling, and the merge waits for the other one.
internal fn DoubleBuffering.empty_block(edit self, run: Size) {
  proved require run < @job.runs.size
  claim never panics
  claim @job == old @job and timing.work_ns(@timing) == timing.work_ns(old @timing)

  ready_ns = @pairs[run].next_ready_ns else return
  @pairs[run].next_ready_ns = queue_read(
    edit @disks,
    edit @pairs,
    run,
    @timing.elapsed_ns,
    @job,
    proof_only(@job.work_left_ns(@timing)),
  )
  timing.wait_until(edit @timing, ready_ns)
}

// Asks for the run's next read, if it has one, and returns when that will end.
fn queue_read(
  edit disks: [Disk],
  edit pairs: [Pair],
  run: Size,
  now_ns: Int,
  job: ProofOnly<Job>,
  work_ns: ProofOnly<Int>,
) -> Int? {
  proved require are_for(job, disks, pairs) and has_room(job, disks, pairs, work_ns)
  proved require run < pairs.size
    and work_ns >= 0
    and job.serial_ns() <= Int.max_value()
    and now_ns <= job.latest_ns(reads_left(pairs), work_ns)
  claim never panics
  claim are_for(job, disks, pairs) and has_room(job, disks, pairs, work_ns)
  claim job.latest_ns(reads_left(pairs), work_ns) >= job.latest_ns(reads_left(old pairs), work_ns)
  claim if result is some(ready_ns) { ready_ns <= job.latest_ns(reads_left(pairs), work_ns) }

  spec before = reads_left(pairs)
  if pairs[run].reads_left == 0 { return none }
  pairs[run].reads_left -= 1
  proof one_read_fewer(job.setup, job.runs, before, reads_left(pairs), run)
  edit disk = disks[pairs[run].disk]
  disk.free_ns = max(disk.free_ns, now_ns) + disk.read_ns
  disk.free_ns
}

spec fn reads_left(pairs: [Pair]) -> [Size] { pairs.map(pair => pair.reads_left) }

spec fn are_for(job: Job, disks: [Disk], pairs: [Pair]) -> Bool {
  disks.size == job.setup.disk_read_ns.size
    and pairs.size == job.runs.size
    and (every number, disk in disks { disk.read_ns == job.setup.disk_read_ns[number] })
    and every run, pair in pairs { pair.disk == job.runs[run].disk and pair.disk < disks.size }
}

// Whether the reads that are left and `work_ns` of merging still fit after every read that's
// queued.
spec fn has_room(job: Job, disks: [Disk], pairs: [Pair], work_ns: Int) -> Bool {
  latest_ns = job.latest_ns(reads_left(pairs), work_ns)
  (every disk in disks { disk.free_ns <= latest_ns }) and every pair in pairs {
    if pair.next_ready_ns is some(ready_ns) { ready_ns <= latest_ns }
  }
}
