// How a Supply's parts agree with each other, and what a merge can rely on.

part of supply

internal spec fn Supply.history(self) -> History<K> { @memory.history }

// The state between a merge's calls. Every run that has records left has its current block.
internal spec fn Supply.is_ready(self, key: pure fn(T) -> K) -> Bool {
  @is_valid(key)
    and @forecaster.next_read() is none
    and @forecaster.now_ns <= @forecaster.timing.elapsed_ns
    and every run in 0..@fronts.size { not @forecaster.is_starving(run) }
}

// Whether no run is open, so that nothing can turn out too long any more.
internal spec fn Supply.knows_lengths(self) -> Bool { extent.have_ends(@history().runs) }

// Whether nothing has been merged yet.
internal spec fn Supply.is_fresh(self, key: pure fn(T) -> K) -> Bool {
  @is_ready(key) and @timed_records == 0 and every front in @fronts { front == 0 }
}

// Whether all of the runs' records have been read, and counted by both clocks.
internal spec fn Supply.is_spent(self, before: Supply<T, K>) -> Bool {
  runs = @history().runs
  @is_in_step()
    and @setup == before.setup
    and extent.have_grown(runs, before.history().runs)
    and extent.have_ends(runs)
    and @timed_records == extent.total_records(runs)
    and @memory.inputs.size == runs.size
    and every number, run in runs { @memory.inputs[number].size == run.records }
}

// Where the run's current block ends.
internal spec fn Supply.block_end(self, run: Int) -> Size {
  require 0 <= run < @fronts.size, run < @history().runs.size

  min(@fronts[run] + @setup.block_records, @history().runs[run].records)
}

// A merge can only have emptied a block if no unread record could come before its last one.
internal spec fn Supply.can_empty(self, run: Size) -> Bool {
  run < @fronts.size
    and run < @history().runs.size
    and @fronts[run] < @block_end(run) <= @history().tags[run].size
    and @history().is_settled(@last_of_block(run))
}

internal spec fn Supply.last_of_block(self, run: Size) -> Tag<K> {
  require run < @fronts.size,
    run < @history().runs.size,
    0 < @block_end(run) <= @history().tags[run].size

  @history().tags[run][@block_end(run) - 1]
}

// Every record that has been read, and whose block hasn't been emptied, is at its tag's place.
internal spec fn Supply.has_unmerged_records(self) -> Bool {
  @fronts.size == @history().tags.size and every tag: Tag<K> {
    if @history().has(tag) and tag.position >= @fronts[tag.run] {
      0 <= tag.place < @memory.records.size
        and identical(@memory.records[tag.place], @memory.inputs[tag.run][tag.position].value)
    }
  }
}

// It also has its tag's key.
internal spec fn Supply.has_unmerged_keys(self, key: pure fn(T) -> K) -> Bool {
  opaque

  claim if result { @has_unmerged_records() }

  @has_unmerged_records() and every tag: Tag<K> {
    if @history().has(tag) and tag.position >= @fronts[tag.run] {
      key(@memory.records[tag.place]) == tag.key
    }
  }
}

internal spec fn Supply.chain(self, run: Int) -> [Size] {
  if 0 <= run < @forecaster.runs.size { @forecaster.pool.held()[run] } else { [] }
}

// Whether this buffer has the run's block that starts with record `first`.
internal spec fn Supply.has_block(self, run: Int, first: Int, buffer: Size) -> Bool {
  buffer < @memory.blocks.size
    and @memory.blocks[buffer] is some(block)
    and block.run == run
    and block.first_record == first
    and block.records == min(@setup.block_records, @history().runs[run].records - first)
}

// Each run's chain has its blocks in order, from its front to the last one that was read.
internal proof fn chains_are_in_order<T: Owned, K: Ordered + Copy + Owned>(
  supply: Supply<T, K>,
  run: Int,
) {
  spec chain = supply.chain(run)
  spec size = supply.setup.block_records

  require supply.is_in_step(), supply.has_chains_loaded(), 0 <= run < supply.fronts.size

  claim every at, buffer in chain {
    supply.has_block(run, supply.fronts[run] + at * size, buffer)
  }

  claim supply.history().tags[run].size
    == min(supply.fronts[run] + chain.size * size, supply.history().runs[run].records)
  claim if supply.history().runs[run].is_open() {
    supply.history().runs[run].records == supply.fronts[run] + chain.size * size
  }

  unfold supply.stretch_of(run).is_in(supply.memory.blocks)
}

// Whether the run has finished, or else has its current block.
internal spec fn Supply.has_current_block(self, run: Int) -> Bool {
  0 <= run < @fronts.size
    and run < @history().runs.size
    and if @chain(run).is_empty() {
      @fronts[run] == @history().tags[run].size and not @history().may_have_more(run)
    } else {
      @has_block(run, @fronts[run], @chain(run)[0])
        and if @history().runs[run].is_open() {
          @fronts[run] + @setup.block_records <= @history().runs[run].records
        }
    }
}

internal proof fn ready_to_merge<T: Owned, K: Ordered + Copy + Owned>(
  supply: Supply<T, K>,
  key: pure fn(T) -> K,
) {
  require supply.is_ready(key)
  claim supply.has_unmerged_keys(key)
  claim every run in 0..supply.fronts.size { supply.has_current_block(run) }

  prove every run in 0..supply.fronts.size { supply.has_current_block(run) } by {
    chains_are_in_order(supply, run)
  }

  prove every tag: Tag<K> {
    if supply.history().has(tag) and tag.position >= supply.fronts[tag.run] {
      0 <= tag.place < supply.memory.records.size
        and identical(
          supply.memory.records[tag.place],
          supply.memory.inputs[tag.run][tag.position].value,
        )
    }
  } by {
    chains_are_in_order(supply, tag.run)
    at = (tag.position - supply.fronts[tag.run]) / supply.setup.block_records
    prove supply.has_block(
      tag.run,
      supply.fronts[tag.run] + at * supply.setup.block_records,
      supply.chain(tag.run)[at],
    )
  }
}

internal spec fn Supply.is_valid(self, key: pure fn(T) -> K) -> Bool {
  @is_in_step() and @has_chains_loaded() and @memory.is_keyed_by(key)
}

// The parts are all for the same merge, and both clocks have counted the same work.
internal spec fn Supply.is_in_step(self) -> Bool {
  @forecaster.runs == @history().runs
    and @forecaster.setup == @setup
    and @baseline.job == @forecaster.job()
    and @memory.block_records == @setup.block_records
    and @memory.blocks.size == @setup.buffers
    and timing.work_ns(@forecaster.timing) == @timed_records * @setup.record_ns
    and timing.work_ns(@baseline.timing) == @timed_records * @setup.record_ns
}

// Each run's chain holds the blocks between its front and all that has been read of it, and its
// forecast is by the last key of those.
internal spec fn Supply.has_chains_loaded(self) -> Bool {
  @fronts.size == @forecaster.runs.size
    and @fronts.size == @history().runs.size
    and (every run in 0..@fronts.size { @stretch_of(run).is_in(@memory.blocks) })
    and every run, reads in @forecaster.pool.reads_left() {
      reads == 0
        or (@forecaster.runs[run].end is not :probed
          and @forecaster.last_key(run) == @history().last_key(run))
    }
}

// The part of a run that's in memory, from record `front` up to `back`, and the buffers that hold
// it. Its blocks are those that are known to have records, so unlike the pool's `reads_left`, they
// leave out the read that an open run has yet to make.
spec data Stretch {
  run: Int,
  records: Int,
  is_open: Bool,
  block_records: Int,
  blocks: Int,
  unread_blocks: Int,
  front: Int,
  back: Int,
  chain: List<Size>,
}

spec fn Supply.stretch_of(self, run: Int) -> Stretch {
  require 0 <= run < @fronts.size, run < @forecaster.runs.size, run < @history().runs.size

  Stretch {
    run,
    records: @forecaster.runs[run].records,
    is_open: @forecaster.runs[run].is_open(),
    block_records: @setup.block_records,
    blocks: @setup.blocks_in_extent(@forecaster.runs[run]),
    unread_blocks: @forecaster.pool.reads_left()[run] - Int(@forecaster.runs[run].is_open()),
    front: @fronts[run],
    back: @history().tags[run].size,
    chain: @forecaster.pool.held()[run],
  }
}

spec fn Stretch.is_in(self, buffers: [Read?]) -> Bool {
  opaque

  claim if result {
    (@unread_blocks == 0) == (@back == @records)
      and @unread_blocks >= 0
      and (not @is_open or @unread_blocks == 0)
      and @front <= @back
      and @chain.is_empty() == (@front == @back)
  }

  claim if result and @chain.size == 1 { @back == min(@front + @block_records, @records) }

  @adds_up() and every at, buffer in @chain {
    buffer < buffers.size and buffers[buffer] is some(block) and @has_block(at, block)
  }
}

spec fn Stretch.adds_up(self) -> Bool {
  blocks_read = @blocks - @unread_blocks
  @block_records > 0
    and @unread_blocks >= 0
    and (@blocks - 1) * @block_records < @records <= @blocks * @block_records
    and (not @is_open or (@unread_blocks == 0 and @records == @blocks * @block_records))
    and @back == min(blocks_read * @block_records, @records)
    and @front == min((blocks_read - @chain.size) * @block_records, @records)
}

spec fn Stretch.has_block(self, at: Int, block: Read) -> Bool {
  block.run == @run
    and block.first_record == @front + at * @block_records
    and block.records == min(@block_records, @records - block.first_record)
}

// The forecaster's next read starts where the records that were loaded end.
proof fn next_read_follows_on<T: Owned, K: Ordered + Copy + Owned>(
  supply: Supply<T, K>,
  next: Assignment,
) {
  spec run = next.block.run

  require supply.is_in_step(), supply.has_chains_loaded(), supply.forecaster.next_read() == next

  claim supply.memory.can_load(next.block, next.buffer) and supply.history().may_have_more(run)
  claim if supply.forecaster.runs[run].is_open() {
    supply.forecaster.pool.reads_left()[run] == 1
      and next.block.records == supply.setup.block_records
  }

  unfold supply.stretch_of(run).is_in(supply.memory.blocks)
  prove supply.stretch_of(run).adds_up()
}

// Loading a block into a spare buffer lengthens its run's stretch, and leaves any other alone.
proof fn load_keeps_stretch(before: Stretch, after: Stretch, buffers: [Read?], next: Assignment) {
  spec count = next.block.records

  require before.is_in(buffers), next.buffer < buffers.size, not before.chain.has(next.buffer)
  require if next.block.run != before.run {
    after == before
  } else if before.is_open {
    count <= before.block_records
      and next.block.first_record == before.records
      and after == Stretch {
        ..before,
        records: before.records + count,
        is_open: count == before.block_records,
        blocks: before.blocks + Int(count > 0),
        back: before.back + count,
        chain: if count > 0 { before.chain + [next.buffer] } else { before.chain },
      }
  } else {
    before.unread_blocks > 0
      and next.block.first_record == (before.blocks - before.unread_blocks) * before.block_records
      and next.block.records == min(before.block_records, before.records - next.block.first_record)
      and after == Stretch {
        ..before,
        unread_blocks: before.unread_blocks - 1,
        back: before.back + next.block.records,
        chain: before.chain + [next.buffer],
      }
  }

  claim after.is_in(buffers.with_item_at(next.buffer, if count > 0 { next.block } else { none }))
}

proof fn release_keeps_stretch(before: Stretch, after: Stretch, buffers: [Read?]) {
  require before.is_in(buffers), not before.chain.is_empty()
  require after == Stretch {
    ..before,
    front: min(before.front + before.block_records, before.records),
    chain: before.chain[1..],
  }

  claim after.is_in(buffers)
}

// Whether all that has happened is that the disks have run.
spec fn Supply.only_read_since(self, before: Supply<T, K>) -> Bool {
  @memory.extends(before.memory)
    and @setup == before.setup
    and @fronts == before.fronts
    and @timed_records == before.timed_records
    and @forecaster.timing == before.forecaster.timing
    and @baseline.timing == before.baseline.timing
    and @forecaster.steps_left() <= before.forecaster.steps_left()
    and every run in 0..@fronts.size {
      if @forecaster.is_starving(run) { before.forecaster.is_starving(run) }
    }
}

// A run only grows beyond its full blocks, so the one that's being merged keeps its size.
proof fn current_blocks_stay<T: Owned, K: Ordered + Copy + Owned>(
  before: Supply<T, K>,
  after: Supply<T, K>,
) {
  require every run in 0..before.fronts.size { before.has_current_block(run) }
  require extent.have_grown(after.history().runs, before.history().runs)
  require after.setup == before.setup, after.fronts.size == before.fronts.size
  claim every run in 0..before.fronts.size {
    if after.fronts[run] == before.fronts[run] { after.block_end(run) == before.block_end(run) }
  }
}

proof fn block_can_still_empty<T: Owned, K: Ordered + Copy + Owned>(
  before: Supply<T, K>,
  after: Supply<T, K>,
  run: Size,
) {
  require every other in 0..before.fronts.size { before.has_current_block(other) }
  require before.can_empty(run), after.history().extends(before.history())
  require after.setup == before.setup, after.fronts == before.fronts
  claim after.block_end(run) == before.block_end(run) and after.can_empty(run)

  // No record that has been read since can come before the last one of the block.
  history.settled_for_good(before.last_of_block(run), before.history(), after.history())
}
