// A slow, plain version of the whole merge, written from SPEC.md and NOTES.md. It counts buffers,
// scans every run for each decision, and moves the clock on by one nanosecond at a time.

import forecast_merge { Read, Run, Setup, Timing }

pub data Record { key: Int, run: Size, position: Size }
pub data Outcome { output: List<Record>, reads: List<Read>, timing: Timing }
pub type Policy = forecasting | double_buffering

// These count records. A run's merged ones are loaded, and its loaded ones were asked for.
data File { records: List<Record>, disk: Size, merged: Size = 0, loaded: Size = 0, asked: Size = 0 }

data Machine {
  policy: Policy,
  setup: Setup,
  files: List<File>,
  requests: List<Size> = [],  // For double buffering, the runs that wait for a disk, oldest first.
  reads: List<Read> = [],
  now: Int = 0,
}

pub fn simulate_merge(
  policy: Policy,
  runs: [Run],
  records: [List<Record>],
  setup: Setup,
) -> Outcome {
  files = List.filled_by(runs.size, run => File { records: records[run], disk: runs[run].disk })
  var machine = Machine { policy, setup, files }
  for round in 0..2 {
    for run, file in files {
      if file.records.size > round * setup.block_records { machine.requests.push(run) }
    }
  }

  machine.start_reads()
  startup_ns = machine.wait_for_records()
  output = records.flatten().sorted_by(record => (record.key, record.run, record.position))
  var stalls = List<Int>()
  for record in output {
    // A buffer that empties is spare at the same instant as a disk that finishes is free.
    for _ in 0..setup.record_ns {
      machine.start_reads()
      machine.tick()
    }

    machine.consume(record.run)
    machine.start_reads()
    waited = machine.wait_for_records()
    if waited > 0 { stalls.push(waited) }
  }

  Outcome {
    output,
    reads: machine.reads,
    timing: Timing {
      startup_ns,
      stalls: stalls.size,
      stall_ns: stalls.sum(),
      longest_stall_ns: stalls.max() else 0,
      elapsed_ns: machine.now,
    },
  }
}

fn Machine.tick(edit self) {
  @now += 1
  for read in @reads {
    if read.end_ns == @now { @files[read.run].loaded += read.records }
  }
}

fn Machine.wait_for_records(edit self) -> Int {
  start = @now
  while @files.any(file => file.merged == file.loaded and file.loaded < file.records.size) {
    @tick()
    @start_reads()
  }

  @now - start
}

fn Machine.consume(edit self, run: Size) {
  block = @setup.block_records
  edit file = @files[run]
  file.merged += 1
  if file.merged % block == 0 and file.merged + block < file.records.size { @requests.push(run) }
}

fn Machine.is_free(self, disk: Size) -> Bool {
  @files.all(file => file.disk != disk or file.loaded == file.asked)
}

fn Machine.buffers_of(self, file: File) -> Int {
  if file.merged == file.records.size { return 0 }
  file.asked.ceil_div(@setup.block_records) - file.merged / @setup.block_records
}

fn Machine.is_starving(self, file: File) -> Bool {
  @buffers_of(file) == 0 and file.asked < file.records.size
}

fn Machine.forecast_choice(self) -> Size? {
  spare = @setup.buffers - @files.sum(file => @buffers_of(file))
  starving = @files.count(file => @is_starving(file))
  var choices = List<(Int, Size)>()
  for run, file in @files {
    if file.asked == file.records.size or not @is_free(file.disk) { continue }
    last_key = if file.loaded == 0 { Int.min_value() } else { file.records[file.loaded - 1].key }
    choices.push((last_key, run))
  }

  (_, run) = try choices.min()
  if spare > if @is_starving(@files[run]) { 0 } else { starving } { run } else { none }
}

fn Machine.oldest_request(edit self) -> Size? {
  at = try @requests.find_where(run => @is_free(@files[run].disk))
  @requests.remove(at)
}

fn Machine.start_reads(edit self) {
  loop {
    choice = match @policy {
      :forecasting => @forecast_choice()
      :double_buffering => @oldest_request()
    }

    run = choice else return
    edit file = @files[run]
    records = min(@setup.block_records, file.records.size - file.asked)
    end_ns = @now + @setup.disk_read_ns[file.disk]
    @reads.push(Read { run, first_record: file.asked, records, start_ns: @now, end_ns })
    file.asked += records
  }
}
