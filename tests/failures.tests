// A caller whose `read` or `emit` fails has to hear of it, or it would lose records and not know.

import forecast_merge { BadCount, Run, Setup, Stream, merge, merge_lists, merge_streams }
import ../internal/by_window
import ../internal/plan

data Broken {}

// Counts the calls of `read` and `emit` together. Only one of them fails, so that a later failure
// can't stand in for one that was swallowed.
data Calls { made: Size = 0, failing: Size? = none }

fn Calls.make(edit self) {
  @made += 1
  if @made == @failing { fail Broken {} }
}

fn long_blocks() -> Setup {
  Setup { buffers: 9, block_records: 200, disk_read_ns: [90, 100, 110, 700], record_ns: 1 }
}

// The output ends in a short slice, which each way of merging emits in a place of its own.
fn runs_of(count: Size) -> List<Run> {
  List.filled_by(count, run => Run { records: 590, disk: run % 4 })
}

fn merge_counting(runs: [Run], edit calls: Calls) {
  with Caller = edit calls {
    _ = merge(
      runs,
      long_blocks(),
      0,
      n => n,
      (block, edit into) => {
        Caller.call()
        for index, edit record in into { record = block.first_record + index }
      },
      _ => Caller.call(),
    )
  }
}

port Caller {
  call() fails Broken
  calls_made() -> Size
}

Calls is Caller {
  fn call(edit self) fails Broken { @make() }
  fn calls_made(self) -> Size { @made }
}

test "whichever read or emit fails, the merge stops there and passes the failure on" {
  (count, is_by_window) = each((3, false), (5, true))
  runs = runs_of(count)
  expect by_window.suits(runs.map(plan.extent_of), long_blocks()) == is_by_window

  var all = Calls {}
  merge_counting(runs, edit all)
  expect all.made == 3 * count + (590 * count).ceil_div(200)

  for call in 1..=all.made {
    var calls = Calls { failing: call }
    expect merge_counting(runs, edit calls) fails Broken {}
    expect calls.made == call
  }
}

test "merge_lists passes on the failure of any emit" {
  lists = List.filled(each(3, 5), List.filled_by(590, n => n))
  for call in 1..=(590 * lists.size).ceil_div(200) {
    var calls = Calls { failing: call }
    expect merge_lists(lists, long_blocks(), n => n, _ => calls.make()) fails Broken {}
    expect calls.made == call
  }
}

// The runs end on full blocks, so each one's last read gives no records. If the call that's
// numbered `miscounted` is a read, it answers too many.
fn merge_streams_counting(count: Size, edit calls: Calls, miscounted: Size? = none) {
  with Caller = edit calls {
    _ = merge_streams(
      runs_of(count).map(run => Stream { disk: run.disk }),
      long_blocks(),
      0,
      n => n,
      (block, edit into) => {
        Caller.call()
        for index, edit record in into { record = block.first_record + index }
        if Caller.calls_made() == miscounted { return 201 }
        min(600 - block.first_record, 200)
      },
      _ => Caller.call(),
    )
  }
}

test "with no lengths, the merge also stops at whichever read or emit fails" {
  count = each(3, 5)
  var all = Calls {}
  merge_streams_counting(count, edit all)
  expect all.made == 4 * count + 3 * count

  for call in 1..=all.made {
    var calls = Calls { failing: call }
    expect merge_streams_counting(count, edit calls) fails Broken {}
    expect calls.made == call
  }
}

test "whichever read answers a bad count, it's the last call" {
  count = each(3, 5)
  var refusals = 0
  for call in 1..=7 * count {
    var calls = Calls {}
    merge_streams_counting(count, edit calls, call) catch BadCount(fault) {
      expect fault.count == 201 and calls.made == call
      refusals += 1
    }
  }

  expect refusals == 4 * count
}
