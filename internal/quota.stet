// Counts the buffers that each disk's runs hold, for a setup that limits them.

import ./plan { Extent, Positive }

// What one disk's runs have between them.
type Share { buffers: Size = 0, starving_runs: Size = 0 }

pub type Quota {
  pub readonly limit: Positive,
  pub readonly disks: List<Size>,  // Each run's disk.
  shares: List<Share>,             // There's one for each disk.
}

// No run has a buffer yet, so each one that has blocks is starving.
internal fn Quota.new(limit: Positive, runs: [Extent], disk_count: Size) -> Quota {
  var shares = List.filled(disk_count, Share {})
  for run in runs { shares[run.disk].starving_runs += Int(run.needs_reading()) }
  Quota { limit, disks: runs.map(run => run.disk), shares }
}

// Whether the disk has to be passed over. A starving run is read even at the limit, or a disk with
// more runs than that would stop the merge for ever.
internal fn Quota.bars(self, disk: Size) -> Bool {
  share = @shares[disk]
  share.buffers >= @limit and share.starving_runs == 0
}

internal fn Quota.add_buffer(edit self, run: Size, was_starving: Bool) {
  edit share = @shares[@disks[run]]
  share.buffers += 1
  share.starving_runs -= Int(was_starving)
}

internal fn Quota.remove_buffer(edit self, run: Size, is_starving: Bool) {
  edit share = @shares[@disks[run]]
  share.buffers -= 1
  share.starving_runs += Int(is_starving)
}
