// A caller whose `read` or `emit` fails has to hear of it, or it would lose records and not know.

import forecast_merge { Run, Setup, merge, merge_lists }
import ../internal/by_window
import ../internal/plan

data Broken {}

// Counts the calls of `read` and `emit` together. Only one of them fails, so that a later failure
// can't stand in for one that was swallowed.
data Calls { made: Size = 0, failing: Size? = none }

fn Calls.make(edit self) {
  @made += 1
  if @made == @failing { fail Broken {} }
}

fn long_blocks() -> Setup {
  Setup { buffers: 9, block_records: 200, disk_read_ns: [90, 100, 110, 700], record_ns: 1 }
}

// The output ends in a short slice, which each way of merging emits in a place of its own.
fn runs_of(count: Size) -> List<Run> {
  List.filled_by(count, run => Run { records: 590, disk: run % 4 })
}

fn merge_counting(runs: [Run], edit calls: Calls) {
  with Caller = edit calls {
    _ = merge(
      runs,
      long_blocks(),
      0,
      n => n,
      (block, edit into) => {
        Caller.call()
        for index, edit record in into { record = block.first_record + index }
      },
      _ => Caller.call(),
    )
  }
}

port Caller {
  call() fails Broken
}

Calls is Caller {
  fn call(edit self) fails Broken { @make() }
}

test "whichever read or emit fails, the merge stops there and passes the failure on" {
  (count, is_by_window) = each((3, false), (5, true))
  runs = runs_of(count)
  expect by_window.suits(runs.map(plan.extent_of), long_blocks()) == is_by_window

  var all = Calls {}
  merge_counting(runs, edit all)
  expect all.made == 3 * count + (590 * count).ceil_div(200)

  for call in 1..=all.made {
    var calls = Calls { failing: call }
    expect merge_counting(runs, edit calls) fails Broken {}
    expect calls.made == call
  }
}

test "merge_lists passes on the failure of any emit" {
  lists = List.filled(each(3, 5), List.filled_by(590, n => n))
  for call in 1..=(590 * lists.size).ceil_div(200) {
    var calls = Calls { failing: call }
    expect merge_lists(lists, long_blocks(), n => n, _ => calls.make()) fails Broken {}
    expect calls.made == call
  }
}
