// Works out how long the merge would have waited if each run had two buffers of its own.
//
// Blocks empty in the same order however they're buffered. So this only needs to hear of each one
// that the real merge empties, and never touches a record.

import ./plan { Run, Setup }
import ./timing { Timing }

type Disk { read_ns: Int, free_ns: Int = 0 }

// `next_ready_ns` is when the run's second buffer is full, or none if there's no block for it.
type Pair { disk: Size, unread_blocks: Size, next_ready_ns: Int? = none }

pub type DoubleBuffering { disks: List<Disk>, pairs: List<Pair>, pub readonly timing: Timing }

// Waits for each run's first block, and queues its second.
internal fn DoubleBuffering.new(runs: [Run], setup: Setup) -> DoubleBuffering {
  var disks = setup.disk_read_ns.map(read_ns => Disk { read_ns })
  var pairs = runs.map(run => Pair { disk: run.disk, unread_blocks: setup.blocks_in(run) })
  var startup_ns = 0
  for edit pair in pairs {
    if pair.queue_read(edit disks, 0) is some(ready_ns) { startup_ns = max(startup_ns, ready_ns) }
  }

  for edit pair in pairs { pair.next_ready_ns = pair.queue_read(edit disks, 0) }

  DoubleBuffering { disks, pairs, timing: timing.starting_at(startup_ns) }
}

// After `work_ns` more of merging, the run's buffer is empty. It's sent for refilling, and the
// merge waits for the other one.
internal fn DoubleBuffering.empty_block(edit self, run: Size, work_ns: Int) {
  @timing.elapsed_ns += work_ns
  edit pair = @pairs[run]
  ready_ns = pair.next_ready_ns else return
  pair.next_ready_ns = pair.queue_read(edit @disks, @timing.elapsed_ns)
  timing.wait_until(edit @timing, ready_ns)
}

// Asks for the run's next block, if it has one, and returns when that will arrive.
fn Pair.queue_read(edit self, edit disks: [Disk], now_ns: Int) -> Int? {
  if @unread_blocks == 0 { return none }
  @unread_blocks -= 1
  edit disk = disks[@disk]
  disk.free_ns = max(disk.free_ns, now_ns) + disk.read_ns
  disk.free_ns
}
