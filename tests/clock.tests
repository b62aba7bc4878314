// Rules of the simulated times that need no model.

import forecast_merge { Setup, merge_lists }
import random
import ./cases { observe, random_case }

test "all of the time is startup, stalls or merging" (seed: Int) {
  case = random_case(seed)
  real = observe(case)
  for timing in [real.report.forecasting, real.report.double_buffering] {
    expect timing.elapsed_ns
      == timing.startup_ns + timing.stall_ns + real.output.size * case.setup.record_ns
  }
}

// This is the classic result for forecasting: Knuth, The Art of Computer Programming, 5.4.6.
test "with two buffers a run, one disk that keeps pace never stalls the merge" (seed: Int) {
  var rng = random.new(seed)
  lists = List.filled_by(1 + rng.below(12), _ => {
    spread = 1 + rng.below(200)
    List.filled_by(4 * rng.below(15), _ => rng.below(spread)).sorted()
  })

  setup = Setup { buffers: 2 * lists.size, block_records: 4, disk_read_ns: [40], record_ns: 10 }
  expect merge_lists(lists, setup, n => n, _ => {}).forecasting.stalls == 0
}

// With one buffer, nothing overlaps, so the merge takes all the time that the setup's check allows
// for.
test "a merge can take the clock to its last nanosecond, and no further" {
  lists = [List.filled_by(511, n => n)]
  read_ns = Int.max_value() / 511 - 1
  setup = Setup { buffers: 1, block_records: 1, disk_read_ns: [read_ns], record_ns: 1 }
  report = merge_lists(lists, setup, n => n, _ => {})
  expect report.forecasting.elapsed_ns == Int.max_value()
  expect report.double_buffering.elapsed_ns == 511 * read_ns + 1
  expect merge_lists(lists, Setup { ..setup, record_ns: 2 }, n => n, _ => {}) fails :too_long
}
