// Compares real merges with the slow model. No other file's tests use the model's answers, so those
// would notice a mistake that it shares.

import forecast_merge { Report, Run, Setup, Stream, merge_lists }
import random
import ./cases {
  Case, Observed, drop_lengths, observe, observe_streams, random_case, with_lengths, with_limit,
}
import ./model { Record, simulate_merge }

fn expect_same_as_model(case: Case) {
  expect_models_answers(observe(case), case, with_lengths(case))
}

fn expect_models_answers(real: Observed, case: Case, runs: [Stream]) {
  forecasting = simulate_merge(:forecasting, runs, case.records, case.setup)
  expect real.output == forecasting.output
  expect real.reads == forecasting.reads
  expect real.report.forecasting == forecasting.timing

  double_buffering = simulate_merge(:double_buffering, runs, case.records, case.setup)
  expect real.report.double_buffering == double_buffering.timing
}

test "the output, every read and both timings are the model's" (seed: Int) {
  expect_same_as_model(random_case(seed))
}

test "they are also the model's for a fixed set of cases" {
  for seed in 0..400 { expect_same_as_model(random_case(seed)) }
}

test "merge_lists gives the model's answers for runs that are dealt to the disks in turn" (
  seed: Int,
  more_disks: u8,
) {
  var case = random_case(seed)
  case.setup.disk_read_ns.extend(
    List.filled_by(more_disks % 8, n => forecast_merge.Positive(1 + n))
  )
  for number, edit run in case.runs { run.disk = number % case.setup.disk_read_ns.size }
  expect_lists_same_as_model(case)
  expect_lists_same_as_model(with_limit(case, seed))
}

fn expect_lists_same_as_model(case: Case) {
  var output = List<Record>()
  report =
    merge_lists(case.records, case.setup, record => record.key, slice => output.extend(slice))
  forecasting = simulate_merge(:forecasting, with_lengths(case), case.records, case.setup)
  double_buffering = simulate_merge(:double_buffering, with_lengths(case), case.records, case.setup)
  expect output == forecasting.output
  expect report
    == Report { forecasting: forecasting.timing, double_buffering: double_buffering.timing }
}

fn expect_same_as_model_without_lengths(take case: Case, seed: Int) {
  runs = drop_lengths(edit case, seed)
  expect_models_answers(observe_streams(case, runs), case, runs)
}

test "with lengths missing, the output, every read and both timings are the model's" (seed: Int) {
  expect_same_as_model_without_lengths(random_case(seed), seed)
}

test "they are also the model's for a fixed set of cases with lengths missing" {
  for seed in 0..400 {
    expect_same_as_model_without_lengths(random_case(seed), seed)
  }
}

test "with a limit, the output, every read and both timings are the model's" (seed: Int) {
  case = with_limit(random_case(seed), seed)
  expect_same_as_model(case)
  expect_same_as_model_without_lengths(case, seed)
}

test "they are also the model's for a fixed set of cases with limits" {
  set_time_limit(120s)
  for seed in 0..400 {
    case = with_limit(random_case(seed), seed)
    expect_same_as_model(case)
    expect_same_as_model_without_lengths(case, seed)
  }
}

test "long blocks, which are merged on several threads, also give the model's answers" {
  set_time_limit(120s)
  var rng = random.new(each(0..3))
  records = List.filled_by(5, run => {
    keys = List.filled_by(300 + rng.below(600), _ => rng.below(500)).sorted()
    List.filled_by(keys.size, position => Record { key: keys[position], run, position })
  })

  runs = List.filled_by(5, run => Run { records: records[run].size, disk: run % 2 })
  setup = Setup { buffers: 12, block_records: 256, disk_read_ns: [200, 300], record_ns: 1 }
  expect_same_as_model(Case { runs, records, setup })
  expect_same_as_model_without_lengths(Case { runs, records, setup }, rng.below(100))
  expect_same_as_model(with_limit(Case { runs, records, setup }, rng.below(100)))
}
