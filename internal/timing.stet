// The merge's simulated clock.

// Where the time went under one way of buffering. `elapsed_ns` is the sum of `startup_ns`,
// `stall_ns` and the time spent merging.
pub data Timing {
  startup_ns: Int = 0,  // The wait for every run's first block.
  stalls: Int = 0,      // How many times the merge then had to wait for a block.
  stall_ns: Int = 0,    // The total of those waits.
  longest_stall_ns: Int = 0,
  elapsed_ns: Int = 0,
}

internal fn starting_at(startup_ns: Int) -> Timing { Timing { startup_ns, elapsed_ns: startup_ns } }

// Waits for a block, unless it has already arrived.
internal fn wait_until(edit timing: Timing, ready_ns: Int) {
  proved require is_consistent(timing)
  claim never panics
  claim is_consistent(timing) and timing.elapsed_ns == max(old timing.elapsed_ns, ready_ns)
  claim work_ns(timing) == work_ns(old timing)

  if ready_ns <= timing.elapsed_ns { return }
  wait_ns = ready_ns - timing.elapsed_ns
  timing.stalls += 1
  timing.stall_ns += wait_ns
  timing.longest_stall_ns = max(timing.longest_stall_ns, wait_ns)
  timing.elapsed_ns = ready_ns
}

// The time spent merging.
pub spec fn work_ns(timing: Timing) -> Int {
  timing.elapsed_ns - timing.startup_ns - timing.stall_ns
}

// No figure is larger than the elapsed time, so none can overflow unless that does.
internal spec fn is_consistent(timing: Timing) -> Bool {
  timing.startup_ns >= 0 and 0 <= timing.stalls <= timing.stall_ns and work_ns(timing) >= 0
}
