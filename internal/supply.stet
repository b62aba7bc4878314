// Supplies a merge with blocks: the buffers, the forecast that fills them, and the clocks of both
// policies. The merge only has to say when it empties a block.
//
// Spare buffers only appear then. So the disks can be left alone while records are merged, and
// brought up to date afterward, with each decision made as of its own time.

part proofs/supply

import ./buffers { Buffers, Unsorted }
import ./double_buffering { DoubleBuffering }
import ./extent { Extent }
import ./forecast { Assignment, Forecaster, Read }
import ./history { History, Tag }
import ./plan { Setup, SetupError }
import ./timing

pub type Supply<T: Owned, K: Ordered + Copy + Owned> {
  pub readonly setup: Setup,
  pub readonly memory: Buffers<T, K>,
  pub readonly forecaster: Forecaster<K>,
  pub readonly baseline: DoubleBuffering,
  pub readonly timed_records: Size = 0,        // How many merged records the clocks have counted.
  pub readonly fronts: ProofOnly<List<Size>>,  // How many records are in each run's emptied blocks.
}

// Returns once every run has its first block, or its end.
internal fn Supply.start<T: Copy + Owned, K: Ordered + Copy + Owned, E>(
  runs: [Extent],
  setup: Setup,
  blanks: fn(Size) -> List<T>,
  key: pure fn(T) -> K,
  read: fn(Read, edit [T]) -> Size fails E,
) -> Supply<T, K> fails E | SetupError | Unsorted {
  proved require setup.can_merge_extents(runs) and extent.are_unread(runs)
  claim if extent.have_ends(runs) { never fails SetupError(_) }
  claim if succeeds {
    result.is_fresh(key)
      and result.setup == setup
      and extent.have_grown(result.history().runs, runs)
  }

  var supply = Supply {
    setup,
    memory: Buffers<T, K>.new(runs, setup.buffers, setup.block_records, blanks),
    forecaster: Forecaster<K>.new(runs, setup),
    baseline: DoubleBuffering(runs, setup),
    fronts: proof_only(List.filled(runs.size, 0)),
  }

  // Without these steps the proof only just passes, and importers have to find it afresh.
  prove supply.is_in_step()
  prove every run in 0..runs.size { supply.stretch_of(run).is_in(supply.memory.blocks) }
  prove supply.is_valid(key)
  spec unread = supply
  supply.start_reads(key, read)
  for run in 0..runs.size {
    invariant supply.is_valid(key)
      and supply.forecaster.next_read() is none
      and supply.only_read_since(unread)
    invariant extent.have_grown(supply.history().runs, runs)
    invariant every earlier in 0..run { not supply.forecaster.is_starving(earlier) }

    supply.await_block(run, key, read)
  }

  supply.forecaster.count_startup()
  supply.baseline.start()
  supply
}

// How many records the run is known to have, which includes all that are loaded.
internal fn Supply.records_in(self, run: Size) -> Size { @forecaster.runs[run].records }

internal fn Supply.is_open(self, run: Size) -> Bool { @forecaster.runs[run].is_open() }

// The run's current block emptied when the output reached `merged` records. This frees its buffer,
// makes the reads that are due by then, and waits for the run's next block if it may have one.
internal fn Supply.empty_block<T: Owned, K: Ordered + Copy + Owned, E>(
  edit self,
  run: Size,
  merged: Size,
  key: pure fn(T) -> K,
  read: fn(Read, edit [T]) -> Size fails E,
) fails E | SetupError | Unsorted {
  proved require @is_ready(key) and @can_empty(run)
  proved require @timed_records <= merged <= extent.total_records(@history().runs)
  claim if (old self).knows_lengths() { never fails SetupError(_) }
  claim if succeeds {
    @is_ready(key)
      and @memory.extends(old @memory)
      and @setup == old @setup
      and @timed_records == merged
      and @fronts == (old @fronts).with_item_at(run, (old self).block_end(run))
  }

  claim if succeeds {
    every other in 0..@fronts.size {
      other == run or @block_end(other) == (old self).block_end(other)
    }
  }

  proof ready_to_merge(self, key)
  @count_work(merged)
  @catch_up(key, read)
  proof block_can_still_empty(old self, self, run)
  @release(run)
  @start_reads(key, read)
  @await_block(run, key, read)
  prove @memory.extends(old @memory)
  proof current_blocks_stay(old self, self)
  prove every other in 0..@fronts.size { not @forecaster.is_starving(other) }
  @forecaster.count_stall()
  @baseline.empty_block(run)
}

// Runs the disks up to the time that the merge has reached, but starts no read at that time.
fn Supply.catch_up<T: Owned, K: Ordered + Copy + Owned, E>(
  edit self,
  key: pure fn(T) -> K,
  read: fn(Read, edit [T]) -> Size fails E,
) fails E | SetupError | Unsorted {
  proved require @is_ready(key)
  claim if (old self).knows_lengths() { never fails SetupError(_) }
  claim if succeeds { @is_valid(key) and @only_read_since(old self) }
  claim if succeeds { @forecaster.now_ns == @forecaster.timing.elapsed_ns }

  while @forecaster.is_behind() {
    invariant @is_ready(key) and @only_read_since(old self)
    decreases @forecaster.steps_left()

    @forecaster.finish_read()
    @start_reads(key, read)
  }

  @forecaster.catch_up()
}

fn Supply.count_work(edit self, merged: Size) {
  proved require @is_in_step()
  proved require @timed_records <= merged <= extent.total_records(@history().runs)
  claim never panics
  claim @is_in_step() and @timed_records == merged and @forecaster.only_counted(old @forecaster)
  claim @forecaster.timing.elapsed_ns >= old @forecaster.timing.elapsed_ns
  claim identical(@memory, old @memory) and @fronts == old @fronts and @setup == old @setup

  work_ns = (merged - @timed_records) * @setup.record_ns
  @timed_records = merged
  @baseline.count_work(work_ns)
  @forecaster.count_work(work_ns)
}

fn Supply.release(edit self, run: Size) {
  proved require @is_in_step() and @has_chains_loaded() and @can_empty(run)
  proved require @forecaster.now_ns == @forecaster.timing.elapsed_ns
  claim never panics
  claim @is_in_step() and @has_chains_loaded()
  claim @fronts == (old @fronts).with_item_at(run, (old self).block_end(run))
  claim identical(@memory, old @memory)
    and @timed_records == old @timed_records
    and @setup == old @setup
  claim every other in 0..@fronts.size {
    if other != run and @forecaster.is_starving(other) { (old @forecaster).is_starving(other) }
  }

  spec before = self
  spec end = @block_end(run)
  @forecaster.release(run)
  @fronts = proof_only(@fronts.with_item_at(run, end))
  proof release_keeps_stretch(before.stretch_of(run), @stretch_of(run), @memory.blocks)
  prove every other in 0..@fronts.size {
    other == run or @stretch_of(other) == before.stretch_of(other)
  }
}

// Runs the disks until the run has a loaded block, unless it has finished.
fn Supply.await_block<T: Owned, K: Ordered + Copy + Owned, E>(
  edit self,
  run: Size,
  key: pure fn(T) -> K,
  read: fn(Read, edit [T]) -> Size fails E,
) fails E | SetupError | Unsorted {
  proved require @is_valid(key) and @forecaster.next_read() is none and run < @fronts.size
  claim if (old self).knows_lengths() { never fails SetupError(_) }
  claim if succeeds {
    @is_valid(key)
      and @forecaster.next_read() is none
      and @only_read_since(old self)
      and not @forecaster.is_waiting_for(run)
  }

  while @forecaster.is_waiting_for(run) {
    invariant @is_valid(key) and @forecaster.next_read() is none and @only_read_since(old self)
    decreases @forecaster.steps_left()

    @forecaster.finish_read()
    @start_reads(key, read)
  }
}

fn Supply.start_reads<T: Owned, K: Ordered + Copy + Owned, E>(
  edit self,
  key: pure fn(T) -> K,
  read: fn(Read, edit [T]) -> Size fails E,
) fails E | SetupError | Unsorted {
  proved require @is_valid(key)
  claim if (old self).knows_lengths() { never fails SetupError(_) }
  claim if succeeds {
    @is_valid(key)
      and @forecaster.next_read() is none
      and @only_read_since(old self)
      and @forecaster.now_ns == old @forecaster.now_ns
  }

  while @forecaster.next_read() is some(next) {
    invariant @is_valid(key) and @only_read_since(old self)
    decreases @forecaster.steps_left()

    @start_read(next, key, read)
  }
}

fn Supply.start_read<T: Owned, K: Ordered + Copy + Owned, E>(
  edit self,
  next: Assignment,
  key: pure fn(T) -> K,
  read: fn(Read, edit [T]) -> Size fails E,
) fails E | SetupError | Unsorted {
  proved require @is_valid(key) and @forecaster.next_read() == next
  claim if (old self).knows_lengths() { never fails SetupError(_) }
  claim if succeeds {
    @is_valid(key)
      and @only_read_since(old self)
      and @forecaster.now_ns == old @forecaster.now_ns
      and @forecaster.steps_left() < (old @forecaster).steps_left()
  }

  spec before = self
  proof next_read_follows_on(self, next)

  file = @forecaster.runs[next.block.run]
  (found, loaded_key) = @memory.load(next.block, next.buffer, file, key, read)

  // Without this step the proof only just passes for some keys.
  proof history.last_key_rises(before.history(), @history(), next.block.run)
  if file.is_open() {
    proof plan.reads_after_lengthening(@setup, file, found)
    @forecaster.lengthen(next.block.run, found)
    @baseline.lengthen(next.block.run, found)
  }

  @forecaster.start_read(next, loaded_key)
  prove @forecaster.pool.reads_left()[next.block.run] == 0
    or @forecaster.last_key(next.block.run) == @history().last_key(next.block.run)
  prove every run in 0..@fronts.size {
    run == next.block.run or @forecaster.last_key(run) == before.forecaster.last_key(run)
  }

  spec loaded = Assignment { ..next, block: Read { ..next.block, records: @memory.last_count } }
  prove every run in 0..@fronts.size { @stretch_of(run).is_in(@memory.blocks) } by {
    load_keeps_stretch(before.stretch_of(run), @stretch_of(run), before.memory.blocks, loaded)
  }
}
