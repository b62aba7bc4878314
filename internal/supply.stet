// Supplies a merge with blocks: the buffers, the forecast that fills them, and the clocks of both
// policies. The merge only has to say when it empties a block.

import ./buffers { Buffers, Unsorted }
import ./double_buffering { DoubleBuffering }
import ./forecast { Forecaster, Read }
import ./plan { Run, Setup }

pub type Supply<T: Owned, K: Owned> {
  pub readonly setup: Setup,
  pub readonly memory: Buffers<T, K>,
  pub readonly forecaster: Forecaster<K>,
  pub readonly baseline: DoubleBuffering,
  timed_records: Size = 0,  // How many merged records the clocks have counted.
}

// Returns once every run has its first block.
internal fn Supply.start<T: Copy + Owned, K: Ordered + Copy + Owned, E>(
  runs: [Run],
  setup: Setup,
  blank: T,
  key: pure fn(T) -> K,
  read: fn(Read, edit [T]) fails E,
) -> Supply<T, K> fails E | Unsorted {
  var memory = Buffers<T, K>.new(runs.size, setup.buffers, setup.block_records, blank)
  forecaster =
    Forecaster<K>.start(runs, setup, (block, buffer) => memory.load(block, buffer, key, read))
  Supply { setup, memory, forecaster, baseline: DoubleBuffering(runs, setup) }
}

// The run's current block emptied when the output reached `merged` records. This frees its buffer,
// makes the reads that are due by then, and waits for the run's next block if it has one.
internal fn Supply.empty_block<T: Owned, K: Ordered + Copy + Owned, E>(
  edit self,
  run: Size,
  merged: Size,
  key: pure fn(T) -> K,
  read: fn(Read, edit [T]) fails E,
) fails E | Unsorted {
  work_ns = (merged - @timed_records) * @setup.record_ns
  @timed_records = merged
  @baseline.empty_block(run, work_ns)
  @forecaster.empty_block(run, work_ns, (block, buffer) => @memory.load(block, buffer, key, read))
}
