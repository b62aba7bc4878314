// Decides which block is read next, and simulates the disks that read them.

import ./agenda { Agenda, Forecast }
import ./plan { Run, Setup }
import ./pool { Pool }
import ./timing { Timing }

// One block's read, and when its simulated disk was busy with it.
pub data Read { run: Size, first_record: Size, records: Size, start_ns: Int, end_ns: Int }

// A block, and the spare buffer that it's to be read into.
pub data Assignment { block: Read, buffer: Size }

type BusyDisk { disk: Size, until_ns: Int }

fn finishes_sooner(a: BusyDisk, b: BusyDisk) -> Bool { a.until_ns < b.until_ns }

pub type Forecaster<K: Ordered + Copy + Owned> {
  runs: List<Run>,
  setup: Setup,
  pool: Pool,
  agenda: Agenda<K>,
  busy_disks: Heap<BusyDisk>,
  now_ns: Int,          // The time that the disks have reached.
  ready_ns: List<Int>,  // When each buffer's latest read ends.
  pub readonly timing: Timing,
}

internal fn Forecaster.new(runs: [Run], setup: Setup) -> Forecaster<K> {
  Forecaster {
    runs: runs.list(),
    setup,
    pool: Pool(runs.map(run => setup.blocks_in(run)), setup.buffers),
    agenda: Agenda<K>.new(runs, setup.disk_read_ns.size),
    busy_disks: Heap(),
    now_ns: 0,
    ready_ns: List.filled(setup.buffers, 0),
    timing: Timing {},
  }
}

// The buffer that the merge should take the run's records from, or none if it has merged them all.
internal fn Forecaster.current_buffer(self, run: Size) -> Size? { @pool.oldest(run) }

// The buffer with the run's next block, if its read has begun.
internal fn Forecaster.buffer_after(self, run: Size, buffer: Size) -> Size? {
  @pool.after(run, buffer)
}

// The read to start now, if there's a free disk with something to read and a buffer for it.
internal fn Forecaster.next_read(self) -> Assignment? {
  // A starving run has been merged up to its last key, so it comes before every run that isn't
  // starving. If the pool refuses the first run, it would therefore refuse the rest.
  run = try @agenda.first()
  buffer = try @pool.offer(run)

  file = @runs[run]
  first_record = (@setup.blocks_in(file) - @pool.unread_blocks(run)) * @setup.block_records
  records = min(@setup.block_records, file.records - first_record)
  end_ns = @now_ns + @setup.disk_read_ns[file.disk]
  Assignment { block: Read { run, first_record, records, start_ns: @now_ns, end_ns }, buffer }
}

// The records are really loaded at once. But their last key can't sway a decision before the read
// ends, because the run's disk is busy until then.
internal fn Forecaster.start_read(edit self, next: Assignment, take last_key: K) {
  run = next.block.run
  disk = @runs[run].disk
  _ = @pool.give(run)
  @ready_ns[next.buffer] = next.block.end_ns
  @busy_disks.push(BusyDisk { disk, until_ns: next.block.end_ns }, finishes_sooner)
  @agenda.serve_first(
    disk,
    if @pool.unread_blocks(run) > 0 { Forecast { last_key, run } } else { none },
  )
}

// Frees the run's current buffer.
internal fn Forecaster.release(edit self, run: Size) { @pool.release(run) }

// Whether the run's next block has yet to arrive.
internal fn Forecaster.is_waiting_for(self, run: Size) -> Bool {
  if @pool.oldest(run) is some(buffer) {
    @ready_ns[buffer] > @now_ns
  } else {
    @pool.unread_blocks(run) > 0
  }
}

// Whether a read ends before the time that the merge has reached.
internal fn Forecaster.is_behind(self) -> Bool {
  @busy_disks.peek() is some(busy) and busy.until_ns < @timing.elapsed_ns
}

// Moves the disks on to the end of the next read.
internal fn Forecaster.finish_read(edit self) {
  @move_to(
    @busy_disks.peek()?.until_ns else panic("a starving run is read as soon as its disk is free")
  )
}

// Moves the disks on to the time that the merge has reached.
internal fn Forecaster.catch_up(edit self) { @move_to(@timing.elapsed_ns) }

// Frees all the disks that finish at this time, before any spare buffer is handed out, so that the
// forecast and not the order of the disks decides who gets it.
fn Forecaster.move_to(edit self, now_ns: Int) {
  @now_ns = now_ns
  while @busy_disks.peek() is some(busy) and busy.until_ns <= now_ns {
    @agenda.free_disk(busy.disk)
    @busy_disks.pop(finishes_sooner)
  }
}

internal fn Forecaster.count_startup(edit self) { @timing = timing.starting_at(@now_ns) }

internal fn Forecaster.count_work(edit self, work_ns: Int) { @timing.elapsed_ns += work_ns }

internal fn Forecaster.count_stall(edit self) { timing.wait_until(edit @timing, @now_ns) }
