// The merge's simulated clock.

// Where the time went under one way of buffering. `elapsed_ns` is the sum of `startup_ns`,
// `stall_ns` and the time spent merging.
pub data Timing {
  startup_ns: Int = 0,  // The wait for every run's first block.
  stalls: Int = 0,      // How many times the merge then had to wait for a block.
  stall_ns: Int = 0,    // The total of those waits.
  longest_stall_ns: Int = 0,
  elapsed_ns: Int = 0,
}

internal fn starting_at(startup_ns: Int) -> Timing { Timing { startup_ns, elapsed_ns: startup_ns } }

// Waits for a block, unless it has already arrived.
internal fn wait_until(edit timing: Timing, ready_ns: Int) {
  if ready_ns <= timing.elapsed_ns { return }
  wait_ns = ready_ns - timing.elapsed_ns
  timing.stalls += 1
  timing.stall_ns += wait_ns
  timing.longest_stall_ns = max(timing.longest_stall_ns, wait_ns)
  timing.elapsed_ns = ready_ns
}
