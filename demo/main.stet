// Merges 200 runs on simulated disks, and compares forecasting with double buffering.

import forecast_merge { Setup, Timing, merge_lists }
import random

const run_count = 200
const records_per_run = 2000

// Some runs have their keys closer together than others, and so empty their buffers faster.
fn sorted_runs() -> List<List<Int>> {
  var rng = random.new(1)
  List.filled_by(run_count, _ => {
    key_range = rng.between(100_000, 1_000_000)
    List.filled_by(records_per_run, _ => rng.below(key_range)).sorted()
  })
}

fn print_row(policy: Str, buffers: Int, timing: Timing) {
  cells = ["{buffers}", "{timing.stalls}", ms(timing.stall_ns), ms(timing.elapsed_ns)]
  Console.print(policy.pad_end(18) + cells.map(cell => cell.pad_start(10)).join(""))
}

fn ms(ns: Int) -> Text { "{(F64(ns) / 1e6).to_fixed(1)} ms" }

fn main() {
  runs = sorted_runs()

  // A block takes 100 us to merge. The disks together can just keep up with that.
  for disks in [1, 4] {
    Console.print(
      "{disks.with_noun("disk", "disks").pad_end(18)}   buffers    stalls   stalled   elapsed"
    )
    for buffers in [200, 220, 250, 300, 400] {
      setup = Setup {
        buffers,
        block_records: 100,
        disk_read_ns: List.filled(disks, 95_000 * disks),
        record_ns: 1000,
      }

      // A real program would write each slice out here.
      report = merge_lists(runs, setup, key => key, _slice => {})
      print_row("  forecasting", buffers, report.forecasting)
      if buffers == 2 * run_count {
        print_row("  double buffering", buffers, report.double_buffering)
      }
    }
  }
}
