// Supplies a merge with blocks: the buffers, the forecast that fills them, and the clocks of both
// policies. The merge only has to say when it empties a block.
//
// Spare buffers only appear then. So the disks can be left alone while records are merged, and
// brought up to date afterward, with each decision made as of its own time.

import ./buffers { Buffers, Unsorted }
import ./double_buffering { DoubleBuffering }
import ./forecast { Forecaster, Read }
import ./plan { Run, Setup }

pub type Supply<T: Owned, K: Ordered + Copy + Owned> {
  pub readonly setup: Setup,
  pub readonly memory: Buffers<T, K>,
  pub readonly forecaster: Forecaster<K>,
  pub readonly baseline: DoubleBuffering,
  timed_records: Size = 0,  // How many merged records the clocks have counted.
}

// Returns once every run has its first block.
internal fn Supply.start<T: Copy + Owned, K: Ordered + Copy + Owned, E>(
  runs: [Run],
  setup: Setup,
  blank: T,
  key: pure fn(T) -> K,
  read: fn(Read, edit [T]) fails E,
) -> Supply<T, K> fails E | Unsorted {
  var supply = Supply {
    setup,
    memory: Buffers<T, K>.new(runs.size, setup.buffers, setup.block_records, blank),
    forecaster: Forecaster<K>.new(runs, setup),
    baseline: DoubleBuffering(runs, setup),
  }

  supply.start_reads(key, read)
  for run in 0..runs.size { supply.await_block(run, key, read) }
  supply.forecaster.count_startup()
  supply
}

// The run's current block emptied when the output reached `merged` records. This frees its buffer,
// makes the reads that are due by then, and waits for the run's next block if it has one.
internal fn Supply.empty_block<T: Owned, K: Ordered + Copy + Owned, E>(
  edit self,
  run: Size,
  merged: Size,
  key: pure fn(T) -> K,
  read: fn(Read, edit [T]) fails E,
) fails E | Unsorted {
  @count_work(run, merged)
  while @forecaster.is_behind() {
    @forecaster.finish_read()
    @start_reads(key, read)
  }

  @forecaster.catch_up()
  @forecaster.release(run)
  @start_reads(key, read)
  @await_block(run, key, read)
  @forecaster.count_stall()
}

fn Supply.count_work(edit self, run: Size, merged: Size) {
  work_ns = (merged - @timed_records) * @setup.record_ns
  @timed_records = merged
  @baseline.empty_block(run, work_ns)
  @forecaster.count_work(work_ns)
}

// Runs the disks until the run has a loaded block, unless it has finished.
fn Supply.await_block<T: Owned, K: Ordered + Copy + Owned, E>(
  edit self,
  run: Size,
  key: pure fn(T) -> K,
  read: fn(Read, edit [T]) fails E,
) fails E | Unsorted {
  while @forecaster.is_waiting_for(run) {
    @forecaster.finish_read()
    @start_reads(key, read)
  }
}

fn Supply.start_reads<T: Owned, K: Ordered + Copy + Owned, E>(
  edit self,
  key: pure fn(T) -> K,
  read: fn(Read, edit [T]) fails E,
) fails E | Unsorted {
  while @forecaster.next_read() is some(next) {
    @forecaster.start_read(next, @memory.load(next.block, next.buffer, key, read))
  }
}
