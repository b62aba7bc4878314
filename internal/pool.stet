// Keeps track of the floating buffers. Each one is either spare or in one run's chain, where it
// holds a block that's loaded or being read. Buffers are only numbers here.
//
// A probe is a read that gives no records, and so finds the end of a run that has no length. Its
// buffer is kept beside the chain, because it's spare again as soon as the read ends.

import ./quota { Quota }

// A run's buffers, from the oldest to the newest. `first` and `last` mean nothing if it holds none.
type Chain {
  reads_left: Size,  // How many are known of, and haven't begun. The last may be a probe.
  held: Size = 0,
  first: Size = 0,
  last: Size = 0,
  probe: Size? = none,
  buffers: ProofOnly<List<Size>> = proof_only([]),
}

// The merge can't get past a starving run until that run is given a buffer.
fn Chain.is_starving(self) -> Bool { @held == 0 and @reads_left > 0 }

pub type Pool {
  chains: List<Chain>,
  next_in_chain: List<Size>,  // There's an item for each buffer.
  spare: List<Size>,
  starving: Size,
  pub readonly quota: Quota?,       // With no limit, nothing is counted.
  holders: ProofOnly<List<Size?>>,  // The run that has each buffer, or none if it's spare.
}
  // There's always a spare buffer for every starving run.
  claim @starving == @chains.count(chain => chain.is_starving())
  claim @spare.size >= @starving
  // No buffer is lost, and none is made up.
  claim @spare.size + @chains.sum(chain => chain.held + Int(chain.probe is not none))
    == @next_in_chain.size
  // No buffer is in two places.
  claim @holders.size == @next_in_chain.size
  claim are_held_by(none, @spare, @holders)
  claim every run, chain in @chains { are_held_by(run, chain.buffers, @holders) }
  claim every run, chain in @chains {
    if chain.probe is some(buffer) {
      buffer < @holders.size and @holders[buffer] == run and not chain.buffers.has(buffer)
    }
  }
  // Following a chain's links gives its buffers in the order that it got them.
  claim every chain in @chains { chain.is_linked(@next_in_chain) }
  // A probe is its run's last read.
  claim every chain in @chains { chain.probe is none or chain.reads_left == 0 }
  // A buffer counts against its disk from the start of its read until it's spare.
  claim if @quota is some(quota) {
    quota.holdings.size == @chains.size and every run, chain in @chains {
      quota.holdings[run].buffers == chain.held + Int(chain.probe is not none)
        and quota.holdings[run].is_starving == chain.is_starving()
    }
  }

internal fn Pool.new(reads_of_runs: [Size], buffers: Size, take quota: Quota? = none) -> Pool {
  require buffers >= reads_of_runs.count(reads => reads > 0)
  proved require if quota is some(unused) {
    unused.holdings.size == reads_of_runs.size and every run, holding in unused.holdings {
      holding.buffers == 0 and holding.is_starving == (reads_of_runs[run] > 0)
    }
  }

  claim identical(result.quota, quota)
  claim result.next_in_chain.size == buffers and result.spare.size == buffers
  claim result.chains.map(chain => chain.reads_left) == reads_of_runs
  claim every chain in result.chains { chain.held == 0 and chain.probe is none }

  Pool {
    chains: reads_of_runs.map(reads_left => Chain { reads_left }),
    next_in_chain: List.filled(buffers, 0),
    spare: List.filled_by(buffers, buffer => buffer),
    starving: reads_of_runs.count(reads => reads > 0),
    quota,
    holders: proof_only(List.filled(buffers, none)),
  }
}

internal fn Pool.reads_left_in(self, run: Size) -> Size { @chains[run].reads_left }

internal fn Pool.is_probing(self, run: Size) -> Bool { @chains[run].probe is not none }

// Whether the disk is at its limit, and has no starving run.
internal fn Pool.bars(self, disk: Size) -> Bool { @quota is some(quota) and quota.bars(disk) }

// The run's next read has turned out not to be its last.
internal fn Pool.add_read(edit self, run: Size) {
  require run < @chains.size and @chains[run].reads_left > 0
  claim @reads_left() == (old self).reads_left().with_item_at(run, (old self).reads_left()[run] + 1)
  claim @held() == (old self).held() and @probing() == (old self).probing()
  claim @unchained() == (old self).unchained() and identical(@quota, old @quota)
  claim @spare == old @spare and @starving == old @starving and @only_changed(run, old self)

  @chains[run].reads_left += 1
}

// The buffer that has the run's earliest block that isn't merged yet.
internal fn Pool.oldest(self, run: Size) -> Size? {
  require run < @chains.size
  claim result == @chains[run].buffers.first()

  chain = @chains[run]
  if chain.held > 0 { chain.first } else { none }
}

// The buffer that follows this one in the run's chain.
internal fn Pool.after(self, run: Size, buffer: Size) -> Size? {
  require run < @chains.size
  claim every at, held in @chains[run].buffers {
    held != buffer or result == @chains[run].buffers.get(at + 1)
  }

  if buffer == @chains[run].last { none } else { @next_in_chain[buffer] }
}

// The buffer that `give` would return.
internal fn Pool.offer(self, run: Size) -> Size? {
  require run < @chains.size

  chain = @chains[run]
  if chain.reads_left == 0 or (chain.held > 0 and @spare.size <= @starving) { return none }
  @spare.last() else panic("a buffer is kept for each starving run")
}

// Adds a spare buffer to the run's chain, for its next block. Returns none if there's no such
// block, or if every spare buffer is being kept for a starving run.
internal fn Pool.give(edit self, run: Size) -> Size? {
  require run < @chains.size
  proved require @has_room_for(run)
  claim never panics
  claim result == (old self).offer(run)

  // A starving run is never refused, and nor is read-ahead that leaves enough for those that
  // starve.
  spec before = old @chains[run]
  claim (result is not none)
    == (before.reads_left > 0 and (before.held == 0 or old @spare.size > old @starving))

  claim if result is none {
    identical(self, old self)
  } else {
    @chains[run].held == before.held + 1 and @chains[run].reads_left == before.reads_left - 1
  }

  claim @only_changed(run, old self) and @probing() == (old self).probing()

  claim @unchained() == (old self).unchained() - Int(result is not none)

  // The buffer goes to the end of the chain, and no run was using it.
  claim if result is some(buffer) {
    @chains[run].buffers == before.buffers + [buffer]
      and every chain in old @chains { not chain.buffers.has(buffer) and chain.probe != buffer }
  }

  buffer = try @offer(run)
  _ = @spare.pop()
  edit chain = @chains[run]
  if edit @quota is some(quota) { quota.add_buffer(run, chain.is_starving()) }
  if chain.held > 0 {
    @next_in_chain[chain.last] = buffer
  } else {
    chain.first = buffer
    @starving -= 1
  }

  chain.last = buffer
  chain.held += 1
  chain.reads_left -= 1
  chain.buffers = proof_only(chain.buffers + [buffer])
  @holders = proof_only(with_holder(@holders, buffer, run))
  buffer
}

// Makes the run's oldest buffer spare again, once all of its records have been merged.
internal fn Pool.release(edit self, run: Size) {
  require run < @chains.size and @chains[run].held > 0
  claim never panics
  claim @chains[run].buffers == (old @chains)[run].buffers[1..]
  claim @chains[run].reads_left == old @chains[run].reads_left
  claim if @quota is some(quota) and @bars(quota.disks[run]) { (old self).bars(quota.disks[run]) }
  claim @only_changed(run, old self) and @probing() == (old self).probing()

  edit chain = @chains[run]
  @spare.push(chain.first)
  @holders = proof_only(with_holder(@holders, chain.first, none))
  chain.buffers = proof_only(chain.buffers[1..])
  chain.first = @next_in_chain[chain.first]
  chain.held -= 1
  if chain.is_starving() { @starving += 1 }
  if edit @quota is some(quota) { quota.remove_buffer(run, chain.is_starving()) }
}

// Takes the buffer that's on offer for the run's last read, which gives no records.
internal fn Pool.start_probe(edit self, run: Size) {
  require run < @chains.size and @chains[run].reads_left == 1
  require @offer(run) is not none and not @is_probing(run)
  proved require @has_room_for(run)
  claim never panics
  claim @chains[run].probe == (old self).offer(run) and @only_changed(run, old self)
  claim @reads_left() == (old self).reads_left().with_item_at(run, 0)
    and @held() == (old self).held()
  claim @probing() == (old self).probing().with_item_at(run, true)
    and @unchained() == (old self).unchained()

  buffer = @spare.pop() else panic("a buffer is on offer")
  edit chain = @chains[run]
  if chain.is_starving() { @starving -= 1 }
  if edit @quota is some(quota) { quota.add_buffer(run, chain.is_starving()) }
  chain.reads_left = 0
  chain.probe = buffer
  @holders = proof_only(with_holder(@holders, buffer, run))
}

internal fn Pool.end_probe(edit self, run: Size) {
  require run < @chains.size and @is_probing(run)
  claim never panics
  claim @has_same_chains(old self)
  claim @probing() == (old self).probing().with_item_at(run, false) and @only_changed(run, old self)

  buffer = @chains[run].probe.take() else panic("the run is probing")
  @spare.push(buffer)
  if edit @quota is some(quota) { quota.remove_buffer(run, is_starving: false) }
  @holders = proof_only(with_holder(@holders, buffer, none))
}

// Each run's buffers, from the oldest to the newest.
internal spec fn Pool.held(self) -> [List<Size>] { @chains.map(chain => chain.buffers[..]) }

internal spec fn Pool.reads_left(self) -> [Size] { @chains.map(chain => chain.reads_left) }

internal spec fn Pool.probing(self) -> [Bool] { @chains.map(chain => chain.probe is not none) }

internal spec fn Pool.buffer_count(self) -> Int { @next_in_chain.size }

internal spec fn Pool.has_same_chains(self, other: Pool) -> Bool {
  @held() == other.held()
    and @reads_left() == other.reads_left()
    and @buffer_count() == other.buffer_count()
    and @unchained() == other.unchained()
}

// How many buffers are in no chain.
internal spec fn Pool.unchained(self) -> Int {
  claim result >= 0

  @next_in_chain.size - @chains.sum(chain => chain.held)
}

// Whether there are more spare buffers than starving runs.
internal spec fn Pool.can_read_ahead(self) -> Bool { @spare.size > @starving }

internal spec fn Pool.has_room_for(self, run: Size) -> Bool {
  if @quota is some(quota) { quota.has_room_for(run) }
}

spec fn Pool.only_changed(self, run: Size, before: Pool) -> Bool {
  @next_in_chain.size == before.next_in_chain.size
    and @chains.size == before.chains.size
    and every other, chain in @chains { other == run or identical(chain, before.chains[other]) }
    and if @quota is some(quota) {
      before.quota is some(was) and quota.only_changed(run, was)
    } else {
      before.quota is none
    }
}

// Whether these buffers are all different, and all have this holder.
spec fn are_held_by(holder: Size?, buffers: [Size], holders: [Size?]) -> Bool {
  (every buffer in buffers { buffer < holders.size and holders[buffer] == holder })
    and every j in 0..buffers.size {
      every i in 0..j { buffers[i] != buffers[j] }
    }
}

spec fn Chain.is_linked(self, next_in_chain: [Size]) -> Bool {
  @buffers.size == @held
    and (@held == 0 or (@buffers[0] == @first and @buffers[@held - 1] == @last))
    and every i in 1..@held { next_in_chain.get(@buffers[i - 1]) == @buffers[i] }
}

spec fn with_holder(holders: [Size?], buffer: Size, holder: Size?) -> [Size?] {
  range_list(0, holders.size).map(other => if other == buffer { holder } else { holders[other] })
}
