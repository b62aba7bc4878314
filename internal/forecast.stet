// Decides which block is read next, and simulates the disks that read them.

part proofs/forecast

import ./agenda { Agenda, Forecast, is_sooner }
import ./extent { Extent }
import ./job {
  Job, lengthening_adds_time, lengthening_leaves_room, one_read_fewer, time_is_reading_and_merging,
}
import ./plan { Setup, SetupError }
import ./pool { Pool }
import ./quota { Quota }
import ./timing { Timing }

// One block's read, and when its simulated disk was busy with it. `records` is the room that it
// has, which a run with no length may not fill.
pub data Read { run: Size, first_record: Size, records: Size, start_ns: Int, end_ns: Int }

// A block, and the spare buffer that it's to be read into.
pub data Assignment { block: Read, buffer: Size }

type BusyDisk { disk: Size, until_ns: Int }

fn finishes_sooner(a: BusyDisk, b: BusyDisk) -> Bool { a.until_ns < b.until_ns }

pub type Forecaster<K: Ordered + Copy + Owned> {
  pub readonly runs: List<Extent>,
  pub readonly setup: Setup,
  pub readonly pool: Pool,
  pub readonly agenda: Agenda<K>,
  busy_disks: Heap<BusyDisk>,
  probes: List<Size?>,  // For each disk, the run that it's reading, if that gives no records.
  serial_ns: Int,  // The time for all the reads and merging that are known of, one after another.
  pub readonly now_ns: Int,  // The time that the disks have reached.
  ready_ns: List<Int>,  // When each buffer's latest read ends.
  pub readonly timing: Timing,
  free_ns: ProofOnly<List<Int>>,  // When each disk's latest read ends.
}
  claim @pool.reads_left().size == @runs.size and @agenda.runs.size == @runs.size
  claim every number, run in @runs {
    @agenda.runs[number].disk == run.disk and @setup.has_full_blocks(run)
  }
  claim @pool.buffer_count() == @setup.buffers and @ready_ns.size == @setup.buffers
  claim @free_ns.size == @setup.disk_read_ns.size and @agenda.is_free.size == @free_ns.size
  // The agenda knows which runs have reads left, and which disks are free.
  claim every run, reads in @pool.reads_left() {
    reads <= @setup.reads_in_extent(@runs[run]) and (@agenda.forecasts[run] is none) == (reads == 0)
  }
  claim every disk, is_free in @agenda.is_free { is_free == (@free_ns[disk] <= @now_ns) }
  claim lists_busy_disks(@busy_disks.items(), @agenda.is_free, @free_ns)
  claim every run, buffers in @pool.held() {
    every buffer in buffers { @ready_ns[buffer] <= @free_ns[@runs[run].disk] }
  }
  claim lists_probes(@probes, @pool.probing(), @agenda.runs, @agenda.is_free)
  claim starving_runs_come_first(@agenda.forecasts, @pool.held())
  // A free disk is out of the choice for just as long as the setup's limit bars it.
  claim has_limit_of(@setup, @runs, @pool)
  claim lists_barred_disks(@agenda.is_free_but_barred, @agenda.is_free, @pool)
  // The clock has room for all the reading and merging that's left, after any time that's known.
  claim @serial_ns == @job().serial_ns()
  claim timing.is_consistent(@timing) and @job().work_left_ns(@timing) >= 0
  claim 0 <= @now_ns <= @latest_ns() and @timing.elapsed_ns <= @latest_ns()
  claim every end_ns in @free_ns { end_ns <= @latest_ns() }
  claim every method { @setup == old @setup }
  claim every method except [lengthen] { @runs == old @runs }

internal fn Forecaster.new(runs: [Extent], setup: Setup) -> Forecaster<K> {
  proved require setup.can_merge_extents(runs) and every run in runs { setup.has_full_blocks(run) }
  claim result.runs == runs and result.setup == setup and result.timing == Timing {}
  claim every number, run in runs {
    result.pool.reads_left()[number] == setup.reads_in_extent(run)
      and result.pool.held()[number].is_empty()
      and result.last_key(number) is none
  }

  proof time_is_reading_and_merging(setup, runs, runs.map(run => setup.reads_in_extent(run)))
  Forecaster {
    runs: runs.list(),
    setup,
    pool: Pool(
      runs.map(run => setup.reads_in_extent(run)),
      setup.buffers,
      setup.max_buffers_per_disk.map(limit => Quota(limit, runs, setup.disk_read_ns.size)),
    ),
    agenda: Agenda<K>.new(runs, setup.disk_read_ns.size),
    busy_disks: Heap(),
    probes: List.filled(setup.disk_read_ns.size, none),
    serial_ns: setup.compute_serial_ns_of_extents(runs) else panic("the setup has been checked"),
    now_ns: 0,
    ready_ns: List.filled(setup.buffers, 0),
    timing: Timing {},
    free_ns: proof_only(List.filled(setup.disk_read_ns.size, 0)),
  }
}

// The buffer that the merge should take the run's records from, or none if it has merged them all.
internal fn Forecaster.current_buffer(self, run: Size) -> Size? { @pool.oldest(run) }

// The buffer with the run's next block, if its read has begun.
internal fn Forecaster.buffer_after(self, run: Size, buffer: Size) -> Size? {
  @pool.after(run, buffer)
}

// The read to start now, if there's a free disk with something to read and a buffer for it.
internal fn Forecaster.next_read(self) -> Assignment? {
  claim never panics

  // A spare buffer goes to the run that's forecast to empty first, among those whose disks are
  // free and below the limit. A starving run doesn't have to be below it.
  claim if result is some(next) {
    run = next.block.run
    @can_read(run) and every other in 0..@runs.size {
      if other != run and @can_read(other) { is_sooner(@forecast_of(run), @forecast_of(other)) }
    }
  }

  // A free disk is only left idle at its limit or to keep buffers for starving runs, and never if
  // it has one itself.
  claim if result is none {
    every run in 0..@runs.size {
      if @can_read(run) { not @is_starving(run) and not @pool.can_read_ahead() }
    }
  }

  // The read is of the run's next block, takes its disk's time, and overwrites no run's buffer.
  claim if result is some(Assignment { block, buffer }) {
    file = @runs[block.run]
    block.first_record
        == (@setup.reads_in_extent(file) - @pool.reads_left()[block.run]) * @setup.block_records
      and block.records
        == if file.end is :known {
          min(@setup.block_records, file.records - block.first_record)
        } else {
          @setup.block_records
        }
      and block.records > 0
      and block.start_ns == @now_ns
      and block.end_ns == @now_ns + @setup.disk_read_ns[file.disk]
      and block.end_ns <= @latest_ns() + @setup.block_ns_of_extent(file)
      and @pool.offer(block.run) == buffer
      and buffer < @setup.buffers
      and every buffers in @pool.held() { not buffers.has(buffer) }
  }

  proof first_keeps_to_limit(self)

  // A starving run has been merged up to its last key, so it comes before every run that isn't
  // starving. If the pool refuses the first run, it would therefore refuse the rest.
  run = try @agenda.first()
  buffer = try @pool.offer(run)

  file = @runs[run]
  proof one_read_fewer(
    @setup,
    @runs,
    @pool.reads_left(),
    @pool.reads_left().with_item_at(run, @pool.reads_left()[run] - 1),
    run,
  )
  first_record = (@setup.reads_in_extent(file) - @pool.reads_left_in(run)) * @setup.block_records
  prove first_record <= (@setup.reads_in_extent(file) - 1) * @setup.block_records <= file.records
  var records: Size = @setup.block_records
  if file.end is :known { records = min(records, file.records - first_record) }
  prove @latest_ns() + @setup.block_ns_of_extent(file) <= @serial_ns
  end_ns = @now_ns + @setup.disk_read_ns[file.disk]
  Assignment { block: Read { run, first_record, records, start_ns: @now_ns, end_ns }, buffer }
}

// The read that's about to start is of an open run, and has shown this much of it.
internal fn Forecaster.lengthen(edit self, run: Size, found: Extent) fails SetupError {
  proved require run < @runs.size and @pool.reads_left()[run] > 0
  proved require @setup.lengthens(@runs[run], found)

  // It's only too long if the reads and the records that are certain to come would overflow the
  // clock.
  claim fails == ((old self).job().with_run(run, found).serial_ns() > Int.max_value())
  claim if succeeds {
    @runs == (old @runs).with_item_at(run, found)
      and @pool.reads_left() == (old @pool).reads_left()
        .with_item_at(run, (old @pool).reads_left()[run] + Int(found.is_open()))
      and @pool.held() == (old @pool).held()
      and @pool.offer(run) == (old @pool).offer(run)
      and identical(@agenda, old @agenda)
      and @timing == old @timing
      and @now_ns == old @now_ns
      and @steps_left() == (old self).steps_left() + 2 * Int(found.is_open())
  }

  spec (job, reads_left) = (@job(), @pool.reads_left())
  proof {
    lengthening_adds_time(job, run, found)
    plan.reads_after_lengthening(@setup, @runs[run], found)
  }

  serial_ns = @serial_ns
    - @setup.compute_serial_ns_of_extent(@runs[run])
    + @setup.compute_serial_ns_of_extent(found)
  if serial_ns > Int.max_value() { fail :too_long }
  @serial_ns = Int(serial_ns)
  @runs[run] = found
  if found.is_open() { @pool.add_read(run) }
  proof lengthening_leaves_room(job, run, found, reads_left, @pool.reads_left(), @timing)
}

// The records are really loaded at once. But their last key can't sway a decision before the read
// ends, because the run's disk is busy until then.
//
// `loaded_key` is the last key that this read gave, or none for a probe. A probe is its run's last
// read, so that none never reaches a `Forecast`, where it would mean that nothing has been read.
internal fn Forecaster.start_read(edit self, next: Assignment, take loaded_key: K?) {
  spec served = next.block.run
  proved require @is_due(next)
  proved require if loaded_key is some(loaded) {
    if @last_key(served) is some(previous) { previous <= loaded }
  } else {
    @pool.reads_left()[served] == 1
  }

  claim never panics
  claim @timing == old @timing
    and @now_ns == old @now_ns
    and @steps_left() == (old self).steps_left() - if loaded_key is none { 1 } else { 3 }
  claim @free_ns == (old @free_ns).with_item_at(@runs[served].disk, next.block.end_ns)
  claim @pool.reads_left()[served] == (old @pool).reads_left()[served] - 1
  claim @pool.held()[served]
    == if loaded_key is none {
      (old @pool).held()[served]
    } else {
      (old @pool).held()[served] + [next.buffer]
    }

  claim @pool.reads_left()[served] == 0 or @last_key(served) == loaded_key
  claim every other in 0..@runs.size {
    if other != served {
      @pool.reads_left()[other] == (old @pool).reads_left()[other]
        and @pool.held()[other] == (old @pool).held()[other]
        and @last_key(other) == (old self).last_key(other)
    }
  }

  run = next.block.run
  disk = @runs[run].disk
  spec reads_left = @pool.reads_left()
  proof first_keeps_to_limit(self)
  if loaded_key is none {
    @pool.start_probe(run)
    @probes[disk] = run
  } else {
    _ = @pool.give(run)
  }

  proof one_read_fewer(@setup, @runs, reads_left, @pool.reads_left(), run)
  prove @pool.reads_left() == reads_left.with_item_at(run, reads_left[run] - 1)
  mark_busy(
    edit @busy_disks,
    BusyDisk { disk, until_ns: next.block.end_ns },
    @agenda.is_free,
    @free_ns,
  )
  @free_ns = proof_only(@free_ns.with_item_at(disk, next.block.end_ns))
  @ready_ns[next.buffer] = next.block.end_ns
  @agenda.serve_first(
    disk,
    if @pool.reads_left_in(run) > 0 { Forecast { last_key: loaded_key, run } } else { none },
  )
}

fn mark_busy(
  edit heap: Heap<BusyDisk>,
  busy: BusyDisk,
  is_free: ProofOnly<List<Bool>>,
  free_ns: ProofOnly<List<Int>>,
) {
  proved require lists_busy_disks(heap.items(), is_free, free_ns)
  proved require busy.disk < is_free.size and is_free[busy.disk]
  claim heap.size == old heap.size + 1
  claim lists_busy_disks(
    heap.items(),
    is_free.with_item_at(busy.disk, false),
    free_ns.with_item_at(busy.disk, busy.until_ns),
  )

  heap.push(busy, finishes_sooner)
}

// Frees the run's current buffer, which may put its disk back in the choice.
internal fn Forecaster.release(edit self, run: Size) {
  proved require run < @runs.size and not @pool.held()[run].is_empty()

  // The disks have reached the merge's time, or a read could start in the buffer before it emptied.
  proved require @now_ns == @timing.elapsed_ns

  // If that leaves it starving, it has to be the run that was forecast to empty first.
  proved require if @pool.held()[run].size == 1 and @pool.reads_left()[run] > 0 {
    every other in 0..@runs.size {
      if other != run and @pool.reads_left()[other] > 0 {
        is_sooner(@forecast_of(run), @forecast_of(other))
      }
    }
  }

  claim never panics
  claim @timing == old @timing and @now_ns == old @now_ns
  claim @agenda.forecasts == old @agenda.forecasts
    and @pool.reads_left() == (old @pool).reads_left()
  claim every other, buffers in (old @pool).held() {
    @pool.held()[other] == if other == run { buffers[1..] } else { buffers }
  }

  @pool.release(run)
  if @setup.max_buffers_per_disk is none { return }
  disk = @runs[run].disk
  if @agenda.is_free_but_barred[disk] and not @pool.bars(disk) { @agenda.readmit(disk) }
}

// Whether the run's next block, or its end, has yet to arrive.
internal fn Forecaster.is_waiting_for(self, run: Size) -> Bool {
  if @pool.oldest(run) is some(buffer) {
    @ready_ns[buffer] > @now_ns
  } else {
    @pool.reads_left_in(run) > 0 or @pool.is_probing(run)
  }
}

// Whether a read ends before the time that the merge has reached.
internal fn Forecaster.is_behind(self) -> Bool {
  @busy_disks.peek() is some(busy) and busy.until_ns < @timing.elapsed_ns
}

// Moves the disks on to the end of the next read.
internal fn Forecaster.finish_read(edit self) {
  // No time passes while there's a read to start.
  proved require @next_read() is none
  proved require @is_behind() or any run in 0..@runs.size { @is_waiting_for(run) }

  // So a run that has to wait always has a read to wait for.
  claim never panics
  claim @only_time_passed(old self)
    and @timing == old @timing
    and @steps_left() < (old self).steps_left()
  claim if (old self).is_behind() { @now_ns <= @timing.elapsed_ns }

  // A run waits for a block or a probe that its disk is reading, or starves behind another's read.
  prove every run in 0..@runs.size {
    if @is_waiting_for(run) { not @agenda.is_free[@runs[run].disk] }
  }

  @move_to(
    @busy_disks.peek()?.until_ns else panic("a starving run is read as soon as its disk is free")
  )
}

// Moves the disks on to the time that the merge has reached.
internal fn Forecaster.catch_up(edit self) {
  proved require @next_read() is none and not @is_behind() and @now_ns <= @timing.elapsed_ns
  claim never panics
  claim @only_time_passed(old self) and @timing == old @timing and @now_ns == @timing.elapsed_ns

  @move_to(@timing.elapsed_ns)
}

// Frees all the disks that finish at this time, before any spare buffer is handed out, so that the
// forecast and not the order of the disks decides who gets it.
fn Forecaster.move_to(edit self, now_ns: Int) {
  proved require @now_ns <= now_ns <= @latest_ns()

  // No disk finishes unnoticed on the way.
  proved require every busy in @busy_disks.items() { busy.until_ns >= now_ns }
  claim never panics
  claim @only_time_passed(old self) and @timing == old @timing and @now_ns == now_ns
  claim if (old @busy_disks).peek()?.until_ns == now_ns { @busy_disks.size < old @busy_disks.size }

  @now_ns = now_ns
  while @busy_disks.peek() is some(busy) and busy.until_ns <= now_ns {
    invariant @agenda.is_free.size == @free_ns.size
    invariant lists_busy_disks(@busy_disks.items(), @agenda.is_free, @free_ns)
    invariant every disk, is_free in @agenda.is_free {
      if is_free { @free_ns[disk] <= now_ns }
    }

    invariant lists_probes(@probes, @pool.probing(), @agenda.runs, @agenda.is_free)
    invariant has_limit_of(@setup, @runs, @pool)
    invariant lists_barred_disks(@agenda.is_free_but_barred, @agenda.is_free, @pool)
    invariant @busy_disks.size < old @busy_disks.size or identical(@busy_disks, old @busy_disks)
    decreases @busy_disks.size

    if @probes[busy.disk].take() is some(run) { @pool.end_probe(run) }
    if @pool.bars(busy.disk) {
      @agenda.free_barred_disk(busy.disk)
    } else {
      @agenda.free_disk(busy.disk)
    }

    @busy_disks.pop(finishes_sooner)
  }

  proof heap_root_is_minimum(@busy_disks.items(), finishes_sooner)
}

internal fn Forecaster.count_startup(edit self) {
  proved require @timing == Timing {}
  claim @only_counted(old self) and timing.work_ns(@timing) == 0 and @timing.elapsed_ns == @now_ns

  @timing = timing.starting_at(@now_ns)
}

internal fn Forecaster.count_work(edit self, work_ns: Int) {
  proved require 0 <= work_ns <= @job().work_left_ns(@timing)
  claim never panics
  claim @only_counted(old self) and @timing.elapsed_ns == old @timing.elapsed_ns + work_ns
  claim timing.work_ns(@timing) == timing.work_ns(old @timing) + work_ns

  @timing.elapsed_ns += work_ns
}

internal fn Forecaster.count_stall(edit self) {
  claim never panics
  claim @only_counted(old self) and @timing.elapsed_ns >= @now_ns
  claim timing.work_ns(@timing) == timing.work_ns(old @timing)

  timing.wait_until(edit @timing, @now_ns)
}

// Whether this is the read to start now, whatever it has turned out to hold.
internal spec fn Forecaster.is_due(self, next: Assignment) -> Bool {
  run = next.block.run
  @agenda.first() == run
    and @pool.offer(run) == next.buffer
    and next.block.end_ns == @now_ns + @setup.block_ns_of_extent(@runs[run])
}

// Whether the run has reads left, on a disk that's free, and is starving if that's at its limit.
internal spec fn Forecaster.can_read(self, run: Int) -> Bool {
  0 <= run < @runs.size
    and @pool.reads_left()[run] > 0
    and @free_ns[@runs[run].disk] <= @now_ns
    and (@is_starving(run) or not @is_at_limit(@runs[run].disk))
}

internal spec fn Forecaster.is_at_limit(self, disk: Size) -> Bool {
  @pool.quota is some(quota) and quota.is_at_limit(disk)
}

internal spec fn Forecaster.is_starving(self, run: Int) -> Bool {
  0 <= run < @runs.size and @pool.held()[run].is_empty() and @pool.reads_left()[run] > 0
}

// The last key that was loaded, of a run that has more to read.
internal spec fn Forecaster.last_key(self, run: Size) -> K? {
  if run < @agenda.forecasts.size and @agenda.forecasts[run] is some(forecast) {
    forecast.last_key
  } else {
    none
  }
}

internal spec fn Forecaster.forecast_of(self, run: Size) -> Forecast<K> {
  Forecast { last_key: @last_key(run), run }
}
