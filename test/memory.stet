// Checks what README.md says of memory, by merging under a limit that leaves little to spare.

import forecast_merge { Report, Run, Setup, merge }
import tasks

const record_bytes = 8

// For the lists that have an item for each run, buffer or disk.
fn bookkeeping_bytes(run_count: Size) -> Int { max(256 * 1024, 512 * run_count) }

fn merge_runs(run_count: Size, setup: Setup) -> Report {
  runs = List.filled_by(run_count, run => Run {
    records: 5 * setup.block_records,
    disk: run % setup.disk_read_ns.size,
  })

  merge(
    runs,
    setup,
    0,
    n => n,
    (block, edit into) => {
      for index, edit record in into { record = block.first_record + index }
    },
    _ => {},
  )
}

// Returns none if the merge needs more memory than this.
fn merge_within(memory: Int, run_count: Size, setup: Setup) -> Report? {
  tasks.isolated(
    limits: tasks.Limits { memory },
    () => merge_runs(run_count, setup),
  ) catch tasks.StopReport(stop) {
    if stop.reason is not :memory { panic("the merge stopped: {stop}") }
    return none
  }
}

fn check(run_count: Size, setup: Setup, scratch_bytes: Int) {
  block_bytes = setup.block_records * record_bytes
  promised = (setup.buffers + 1) * block_bytes + scratch_bytes + bookkeeping_bytes(run_count)
  report = merge_within(promised, run_count, setup)
    else panic("a merge of {run_count} runs took more than {promised} bytes")

  // Under a limit, parallel work stays on one core.
  if report != merge_runs(run_count, setup) { panic("the report depends on the number of cores") }
  if merge_within(setup.buffers * block_bytes, run_count, setup) is not none {
    panic("the limit isn't enforced")
  }
}

// Windows keep about 65,000 keys, or up to 170 for each run, with 8 bytes beside each. They also
// keep a sample of one key in a hundred at most, with 16. A list that grows by doubling holds up to
// three times its size while it moves.
fn window_scratch_bytes(run_count: Size, setup: Setup) -> Int {
  keys = max(65_536, 170 * run_count)
  samples = setup.buffers * setup.block_records / 100
  2 * keys * (record_bytes + 8) + 3 * samples * (record_bytes + 16)
}

fn main() {
  // So few runs go through the winner tree.
  few = Setup { buffers: 8, block_records: 1 << 18, disk_read_ns: [9, 9], record_ns: 1 }
  check(4, few, 0)

  more = Setup { ..few, buffers: 16 }
  check(8, more, window_scratch_bytes(8, more))

  // With three buffers for each run, a window has as many pieces as it ever does.
  many = Setup { buffers: 6000, block_records: 512, disk_read_ns: List.filled(8, 1), record_ns: 1 }
  check(2000, many, window_scratch_bytes(2000, many))
}
