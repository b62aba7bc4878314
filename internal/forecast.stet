// Decides which block is read next, and simulates the disks that read them.
//
// Spare buffers only appear when the merge empties a block. So the disks can be left alone while
// records are merged, and brought up to date then, with each decision made as of its own time.

import ./plan { Run, Setup }
import ./pool { Pool }
import ./timing { Timing }

// One block's read, and when its simulated disk was busy with it.
pub data Read { run: Size, first_record: Size, records: Size, start_ns: Int, end_ns: Int }

// `last_key` is none until the run's first block has been read.
type Forecast<K: Owned> { last_key: K?, run: Size }

// The merge takes records in order of key and then of run, so runs empty in that order too.
fn empties_sooner<K: Ordered + Owned>(a: Forecast<K>, b: Forecast<K>) -> Bool {
  match (a.last_key, b.last_key) {
    (some(a_key), some(b_key)) if a_key != b_key => a_key < b_key
    (none, some(_)) => true
    (some(_), none) => false
    else => a.run < b.run
  }
}

type BusyDisk { disk: Size, until_ns: Int }

fn finishes_sooner(a: BusyDisk, b: BusyDisk) -> Bool { a.until_ns < b.until_ns }

// Each run with blocks left to read is in `candidates` or in `waiting`.
pub type Forecaster<K: Owned> {
  runs: List<Run>,
  setup: Setup,
  pool: Pool,
  candidates: Heap<Forecast<K>>,     // The most urgent run of each free disk.
  waiting: List<Heap<Forecast<K>>>,  // Each disk's other runs.
  busy_disks: Heap<BusyDisk>,
  ready_ns: List<Int>,  // When each buffer's latest read ends.
  pub readonly timing: Timing,
}

// Returns once every run has its first block. Here and below, `load` fills the given buffer and
// returns its last key.
internal fn Forecaster.start<K: Ordered + Copy + Owned, E>(
  runs: [Run],
  setup: Setup,
  load: fn(Read, Size) -> K fails E,
) -> Forecaster<K> fails E {
  var forecaster = Forecaster<K> {
    runs: runs.list(),
    setup,
    pool: Pool(runs.map(run => setup.blocks_in(run)), setup.buffers),
    candidates: Heap(),
    waiting: setup.disk_read_ns.map(_ => Heap<Forecast<K>>()),
    busy_disks: Heap(),
    ready_ns: List.filled(setup.buffers, 0),
    timing: Timing {},
  }

  for number, run in runs {
    if run.records > 0 {
      forecaster.waiting[run.disk].push(Forecast { last_key: none, run: number }, empties_sooner)
    }
  }

  for disk in 0..setup.disk_read_ns.size { forecaster.offer_disk(disk) }

  var now_ns = 0
  forecaster.run_disks_at(now_ns, load)
  for number, run in runs {
    if run.records > 0 { now_ns = forecaster.await_block(number, now_ns, load) }
  }

  forecaster.timing = timing.starting_at(now_ns)
  forecaster
}

// The buffer that the merge should take the run's records from, or none if it has merged them all.
internal fn Forecaster.current_buffer(self, run: Size) -> Size? { @pool.oldest(run) }

// The buffer with the run's next block, if its read has begun.
internal fn Forecaster.buffer_after(self, run: Size, buffer: Size) -> Size? {
  @pool.after(run, buffer)
}

// After `work_ns` more of merging, the run's current buffer is empty. This frees it, and waits for
// the run's next block if it has one.
internal fn Forecaster.empty_block<K: Ordered + Copy + Owned, E>(
  edit self,
  run: Size,
  work_ns: Int,
  load: fn(Read, Size) -> K fails E,
) fails E {
  @timing.elapsed_ns += work_ns
  now_ns = @timing.elapsed_ns
  while @next_finish_ns() is some(finish_ns) and finish_ns < now_ns {
    @run_disks_at(finish_ns, load)
  }

  @pool.release(run)
  @run_disks_at(now_ns, load)
  if @pool.oldest(run) is none and @pool.unread_blocks(run) == 0 { return }
  ready_ns = @await_block(run, now_ns, load)
  timing.wait_until(edit @timing, ready_ns)
}

// Runs the disks until the run has a loaded block, and returns the time then.
fn Forecaster.await_block<K: Ordered + Copy + Owned, E>(
  edit self,
  run: Size,
  from_ns: Int,
  load: fn(Read, Size) -> K fails E,
) -> Int fails E {
  var now_ns = from_ns
  while not (@pool.oldest(run) is some(buffer) and @ready_ns[buffer] <= now_ns) {
    now_ns = @next_finish_ns() else panic("a starving run is read as soon as its disk is free")
    @run_disks_at(now_ns, load)
  }

  now_ns
}

fn Forecaster.next_finish_ns(self) -> Int? { @busy_disks.peek()?.until_ns }

// Frees all the disks that finish at this time, and only then hands out spare buffers, so that the
// forecast and not the order of the disks decides who gets them.
fn Forecaster.run_disks_at<K: Ordered + Copy + Owned, E>(
  edit self,
  now_ns: Int,
  load: fn(Read, Size) -> K fails E,
) fails E {
  while @busy_disks.peek() is some(busy) and busy.until_ns <= now_ns {
    @offer_disk(busy.disk)
    @busy_disks.pop(finishes_sooner)
  }

  // A starving run has been merged up to its last key, so it comes before every run that isn't
  // starving. If the pool refuses the first candidate, it would therefore refuse the rest.
  while @candidates.peek()?.run is some(run) {
    buffer = @pool.give(run) else break
    @candidates.pop(empties_sooner)
    @start_read(run, buffer, now_ns, load)
  }
}

fn Forecaster.offer_disk<K: Ordered + Copy + Owned>(edit self, disk: Size) {
  if @waiting[disk].pop(empties_sooner) is some(first) { @candidates.push(first, empties_sooner) }
}

// The records are really loaded at once. But their last key can't sway a decision before the read
// ends, because the run's disk is busy until then.
fn Forecaster.start_read<K: Ordered + Copy + Owned, E>(
  edit self,
  run: Size,
  buffer: Size,
  start_ns: Int,
  load: fn(Read, Size) -> K fails E,
) fails E {
  file = @runs[run]
  blocks_after = @pool.unread_blocks(run)
  first_record = (@setup.blocks_in(file) - blocks_after - 1) * @setup.block_records
  records = min(@setup.block_records, file.records - first_record)
  end_ns = start_ns + @setup.disk_read_ns[file.disk]
  last_key = load(Read { run, first_record, records, start_ns, end_ns }, buffer)

  @ready_ns[buffer] = end_ns
  @busy_disks.push(BusyDisk { disk: file.disk, until_ns: end_ns }, finishes_sooner)
  if blocks_after > 0 {
    @waiting[file.disk].push(Forecast { last_key, run }, empties_sooner)
  }
}
