// A slow, plain version of the whole merge, written from SPEC.md and NOTES.md. It counts buffers,
// scans every run for each decision, and moves the clock on by one nanosecond at a time.

import forecast_merge { Read, Setup, Stream, Timing }

pub data Record { key: Int, run: Size, position: Size }
pub data Outcome { output: List<Record>, reads: List<Read>, timing: Timing }
pub type Policy = forecasting | double_buffering

// Nothing is known of a read until it ends.
data File {
  records: List<Record>,
  run: Stream,
  merged: Size = 0,
  loaded: Size = 0,
  reading: Read? = none,
  has_ended: Bool,
}

data Machine {
  policy: Policy,
  setup: Setup,
  files: List<File>,
  requests: List<Size> = [],  // For double buffering, the runs that wait for a disk, oldest first.
  reads: List<Read> = [],
  now: Int = 0,
}

pub fn simulate_merge(
  policy: Policy,
  runs: [Stream],
  records: [List<Record>],
  setup: Setup,
) -> Outcome {
  files = List.filled_by(runs.size, run => File {
    records: records[run],
    run: runs[run],
    has_ended: runs[run].records == 0,
  })

  var machine = Machine { policy, setup, files }
  for _ in 0..2 {
    for run in 0..runs.size { machine.requests.push(run) }
  }

  machine.start_reads()
  startup_ns = machine.wait_for_records()
  output = records.flatten().sorted_by(record => (record.key, record.run, record.position))
  var stalls = List<Int>()
  for record in output {
    // A buffer that empties is spare at the same instant as a disk that finishes is free.
    for _ in 0..setup.record_ns {
      machine.start_reads()
      machine.tick()
    }

    machine.consume(record.run)
    machine.start_reads()
    waited = machine.wait_for_records()
    if waited > 0 { stalls.push(waited) }
  }

  Outcome {
    output,
    reads: machine.reads,
    timing: Timing {
      startup_ns,
      stalls: stalls.size,
      stall_ns: stalls.sum(),
      longest_stall_ns: stalls.max() else 0,
      elapsed_ns: machine.now,
    },
  }
}

fn Machine.tick(edit self) {
  @now += 1
  for edit file in @files {
    read = file.reading else continue
    if read.end_ns != @now { continue }
    count = min(read.records, file.records.size - file.loaded)
    file.loaded += count
    file.has_ended = count < read.records or file.loaded == file.run.records
    file.reading = none
  }
}

fn Machine.wait_for_records(edit self) -> Int {
  start = @now
  while @files.any(file => file.merged == file.loaded and not file.has_ended) {
    @tick()
    @start_reads()
  }

  @now - start
}

fn Machine.consume(edit self, run: Size) {
  edit file = @files[run]
  file.merged += 1
  if file.merged % @setup.block_records == 0 { @requests.push(run) }
}

fn Machine.is_free(self, disk: Size) -> Bool {
  @files.all(file => file.run.disk != disk or file.reading is none)
}

fn Machine.buffers_of(self, file: File) -> Int {
  being_read = Int(file.reading is not none)
  if file.merged == file.loaded { return being_read }
  being_read + file.loaded.ceil_div(@setup.block_records) - file.merged / @setup.block_records
}

fn Machine.is_starving(self, file: File) -> Bool { @buffers_of(file) == 0 and not file.has_ended }

fn Machine.is_at_limit(self, disk: Size) -> Bool {
  limit = @setup.max_buffers_per_disk else return false
  @files.sum(file => if file.run.disk == disk { @buffers_of(file) } else { 0 }) >= limit
}

fn Machine.forecast_choice(self) -> Size? {
  spare = @setup.buffers - @files.sum(file => @buffers_of(file))
  starving = @files.count(file => @is_starving(file))
  var choices = List<(Int, Size)>()
  for run, file in @files {
    if file.has_ended or not @is_free(file.run.disk) { continue }
    if @is_at_limit(file.run.disk) and not @is_starving(file) { continue }
    last_key = if file.loaded == 0 { Int.min_value() } else { file.records[file.loaded - 1].key }
    choices.push((last_key, run))
  }

  (_, run) = try choices.min()
  if spare > if @is_starving(@files[run]) { 0 } else { starving } { run } else { none }
}

fn Machine.oldest_request(edit self) -> Size? {
  @requests.retain(run => not @files[run].has_ended)
  at = try @requests.find_where(run => @is_free(@files[run].run.disk))
  @requests.remove(at)
}

fn Machine.start_reads(edit self) {
  loop {
    choice = match @policy {
      :forecasting => @forecast_choice()
      :double_buffering => @oldest_request()
    }

    run = choice else return
    edit file = @files[run]
    var records: Size = @setup.block_records
    if file.run.records is some(length) { records = min(records, length - file.loaded) }
    end_ns = @now + @setup.disk_read_ns[file.run.disk]
    read = Read { run, first_record: file.loaded, records, start_ns: @now, end_ns }
    @reads.push(read)
    file.reading = read
  }
}
