// Counts the buffers that each disk's runs hold, for a setup that limits them.

import ./extent { Extent }
import ./plan { Positive }

// What one disk's runs have between them.
type Share { buffers: Int = 0, starving_runs: Size = 0 }

// What one run has. The pool claims that these agree with its chains.
pub spec data Holding { disk: Size, buffers: Int, is_starving: Bool }

pub type Quota {
  pub readonly limit: Positive,
  pub readonly disks: List<Size>,  // Each run's disk.
  shares: List<Share>,             // There's one for each disk.
  pub readonly holdings: ProofOnly<List<Holding>>,
}
  claim @holdings.size == @disks.size
  claim every run, holding in @holdings {
    holding.disk == @disks[run]
      and holding.disk < @shares.size
      and holding.buffers >= 0
      and if holding.is_starving { holding.buffers == 0 }
  }
  claim every disk, share in @shares { share.is_right_for(disk, @holdings, @limit) }

// Whether the share's counts are right, and keep to the limit. A disk only goes over that while
// none of its runs has a second buffer, and serving its starving runs won't change that.
spec fn Share.is_right_for(self, disk: Size, holdings: [Holding], limit: Int) -> Bool {
  opaque

  @buffers == buffers_on(disk, holdings)
    and @starving_runs == holdings.count(run => run.disk == disk and run.is_starving)
    and (@buffers + @starving_runs <= limit
      or every run in holdings { run.disk != disk or run.buffers <= 1 })
}

// No run has a buffer yet, so each one that needs reading is starving.
internal fn Quota.new(limit: Positive, runs: [Extent], disk_count: Size) -> Quota {
  proved require every run in runs { run.disk < disk_count }
  claim result.limit == limit and result.is_for(runs, disk_count)
  claim every run, holding in result.holdings {
    holding.buffers == 0 and holding.is_starving == runs[run].needs_reading()
  }

  spec holdings =
    runs.map(run => Holding { disk: run.disk, buffers: 0, is_starving: run.needs_reading() })
  var shares = List.filled(disk_count, Share {})
  for run in runs { shares[run.disk].starving_runs += Int(run.needs_reading()) }

  Quota { limit, disks: runs.map(run => run.disk), shares, holdings: proof_only(holdings) }
}

// Whether the limit keeps the disk from starting a read. A starving run is read even at the limit,
// or a disk with more runs than that would stop the merge for ever.
internal fn Quota.bars(self, disk: Size) -> Bool {
  require disk < @shares.size

  share = @shares[disk]
  share.buffers >= @limit and share.starving_runs == 0
}

internal proof fn bars_by_the_rule(quota: Quota, disk: Size) {
  require disk < quota.disk_count()
  claim quota.bars(disk) == (quota.is_at_limit(disk) and not quota.has_starving_run(disk))
}

internal fn Quota.add_buffer(edit self, run: Size, was_starving: Bool) {
  proved require @has_room_for(run) and was_starving == @holdings[run].is_starving
  claim never panics
  claim @only_changed(run, old self) and not @holdings[run].is_starving
  claim @holdings[run].buffers == old @holdings[run].buffers + 1

  edit share = @shares[@disks[run]]
  share.buffers += 1
  share.starving_runs -= Int(was_starving)
  @holdings = proof_only(with_change(@holdings, run, 1, false))
}

internal fn Quota.remove_buffer(edit self, run: Size, is_starving: Bool) {
  proved require run < @holdings.size and @holdings[run].buffers > 0
  proved require if is_starving { @holdings[run].buffers == 1 }
  claim never panics
  claim @only_changed(run, old self) and @holdings[run].is_starving == is_starving
  claim @holdings[run].buffers == old @holdings[run].buffers - 1
  claim if @bars(@disks[run]) { (old self).bars(@disks[run]) }

  edit share = @shares[@disks[run]]
  share.buffers -= 1
  share.starving_runs += Int(is_starving)
  @holdings = proof_only(with_change(@holdings, run, -1, is_starving))
}

internal spec fn Quota.disk_count(self) -> Int { @shares.size }

internal spec fn Quota.is_for(self, runs: [Extent], disk_count: Int) -> Bool {
  @disk_count() == disk_count
    and @disks.size == runs.size
    and every number, run in runs { @disks[number] == run.disk }
}

internal spec fn Quota.is_at_limit(self, disk: Size) -> Bool {
  buffers_on(disk, @holdings) >= @limit
}

internal spec fn Quota.has_starving_run(self, disk: Size) -> Bool {
  any run in @holdings { run.disk == disk and run.is_starving }
}

// A run can only read ahead below the limit, and after its disk's starving runs.
internal spec fn Quota.has_room_for(self, run: Size) -> Bool {
  run < @disks.size
    and (@holdings[run].is_starving
      or not (@is_at_limit(@disks[run]) or @has_starving_run(@disks[run])))
}

internal spec fn Quota.only_changed(self, run: Size, before: Quota) -> Bool {
  @limit == before.limit
    and @disks == before.disks
    and @shares.size == before.shares.size
    and (every other, holding in @holdings { other == run or holding == before.holdings[other] })
    and every disk, share in @shares { @disks.get(run) == disk or share == before.shares[disk] }
}

spec fn buffers_on(disk: Size, holdings: [Holding]) -> Int {
  holdings.sum(run => if run.disk == disk { run.buffers } else { 0 })
}

spec fn with_change(holdings: [Holding], run: Size, change: Int, is_starving: Bool) -> [Holding] {
  require run < holdings.size

  was = holdings[run]
  holdings.with_item_at(run, Holding { ..was, buffers: was.buffers + change, is_starving })
}
