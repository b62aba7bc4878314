// Keeps track of the floating buffers. Each one is either spare or in one run's chain, where it
// holds a block that's loaded or being read. Buffers are only numbers here.

// A run's buffers, from the oldest to the newest. `first` and `last` mean nothing if it holds none.
type Chain { unread_blocks: Size, held: Size = 0, first: Size = 0, last: Size = 0 }

// The merge can't get past a starving run until that run is given a buffer.
fn Chain.is_starving(self) -> Bool { @held == 0 and @unread_blocks > 0 }

pub type Pool {
  chains: List<Chain>,
  next_in_chain: List<Size>,  // There's an item for each buffer.
  spare: List<Size>,
  starving: Size,
}
  // There's always a spare buffer for every starving run.
  claim @starving == @chains.count(chain => chain.is_starving())
  claim @spare.size >= @starving
  // No buffer is lost, and none is made up.
  claim @spare.size + @chains.sum(chain => chain.held) == @next_in_chain.size

pub fn Pool.new(blocks_of_runs: [Size], buffers: Size) -> Pool {
  require buffers >= blocks_of_runs.count(blocks => blocks > 0)
  claim result.next_in_chain.size == buffers and result.spare.size == buffers

  Pool {
    chains: blocks_of_runs.map(blocks => Chain { unread_blocks: blocks }),
    next_in_chain: List.filled(buffers, 0),
    spare: List.filled_by(buffers, buffer => buffer),
    starving: blocks_of_runs.count(blocks => blocks > 0),
  }
}

pub fn Pool.unread_blocks(self, run: Size) -> Size { @chains[run].unread_blocks }

// The buffer that has the run's earliest block that isn't merged yet.
pub fn Pool.oldest(self, run: Size) -> Size? {
  chain = @chains[run]
  if chain.held > 0 { chain.first } else { none }
}

// Adds a spare buffer to the run's chain, for its next block. Returns none if there's no such
// block, or if every spare buffer is being kept for a starving run.
pub fn Pool.give(edit self, run: Size) -> Size? {
  require run < @chains.size

  // A starving run is never refused, and nor is read-ahead that leaves enough for those that
  // starve.
  spec before = old @chains[run]
  claim (result is not none)
    == (before.unread_blocks > 0 and (before.held == 0 or old @spare.size > old @starving))

  claim if result is none {
    identical(self, old self)
  } else {
    @chains[run].held == before.held + 1 and @chains[run].unread_blocks == before.unread_blocks - 1
  }

  claim @only_changed(run, old self)

  edit chain = @chains[run]
  is_read_ahead = chain.held > 0
  if chain.unread_blocks == 0 or (is_read_ahead and @spare.size <= @starving) { return none }

  buffer = @spare.pop() else panic("a buffer is kept for each starving run")
  if is_read_ahead {
    @next_in_chain[chain.last] = buffer
  } else {
    chain.first = buffer
    @starving -= 1
  }

  chain.last = buffer
  chain.held += 1
  chain.unread_blocks -= 1
  buffer
}

// Makes the run's oldest buffer spare again, once all of its records have been merged.
pub fn Pool.release(edit self, run: Size) {
  require run < @chains.size and @chains[run].held > 0
  claim @chains[run].held == old @chains[run].held - 1
  claim @chains[run].unread_blocks == old @chains[run].unread_blocks
  claim @only_changed(run, old self)

  edit chain = @chains[run]
  @spare.push(chain.first)
  chain.first = @next_in_chain[chain.first]
  chain.held -= 1
  if chain.is_starving() { @starving += 1 }
}

spec fn Pool.only_changed(self, run: Size, before: Pool) -> Bool {
  @next_in_chain.size == before.next_in_chain.size
    and @chains.size == before.chains.size
    and every other, chain in @chains { other == run or identical(chain, before.chains[other]) }
}
