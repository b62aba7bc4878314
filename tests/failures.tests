// A caller whose `read` or `emit` fails has to hear of it, or it would lose records and not know.

import forecast_merge { BadCount, Read, Run, Setup, Stream, merge, merge_lists, merge_streams }
import ../internal/by_window
import ../internal/plan

data Broken {}

// Counts the calls of `read` and `emit` together. Only one of them fails, so that a later failure
// can't stand in for one that was swallowed.
data Calls { made: Size = 0, failing: Size? = none }

fn Calls.make(edit self) {
  @made += 1
  if @made == @failing { fail Broken {} }
}

fn long_blocks() -> Setup {
  Setup { buffers: 9, block_records: 200, disk_read_ns: [90, 100, 110, 700], record_ns: 1 }
}

// The output ends in a short slice, which each way of merging emits in a place of its own.
fn runs_of(count: Size) -> List<Run> {
  List.filled_by(count, run => Run { records: 590, disk: run % 4 })
}

port Caller {
  call() fails Broken
  calls_made() -> Size
}

Calls is Caller {
  fn call(edit self) fails Broken { @make() }
  fn calls_made(self) -> Size { @made }
}

type Way = with_lengths | without_lengths

// With no lengths, each run has three full blocks, so its last read gives no records. If the call
// that's numbered `miscounted` is a read, it answers too many.
fn merge_counting(way: Way, count: Size, edit calls: Calls, miscounted: Size? = none) {
  with Caller = edit calls {
    _ = match way {
      :with_lengths => merge(
        runs_of(count),
        long_blocks(),
        0,
        n => n,
        (block, edit into) => _ = read_counting(block, edit into, miscounted),
        _ => Caller.call(),
      )
      :without_lengths => merge_streams(
        runs_of(count).map(run => Stream { disk: run.disk }),
        long_blocks(),
        0,
        n => n,
        (block, edit into) => read_counting(block, edit into, miscounted),
        _ => Caller.call(),
      )
    }
  }
}

fn read_counting(block: Read, edit into: [Int], miscounted: Size?) -> Int {
  Caller.call()
  for index, edit record in into { record = block.first_record + index }
  if Caller.calls_made() == miscounted { return 201 }
  min(600 - block.first_record, 200)
}

test "whichever read or emit fails, the merge stops there and passes the failure on" {
  way = each(Way.all)
  (count, is_by_window) = each((3, false), (5, true))
  expect by_window.suits(runs_of(count).map(plan.extent_of), long_blocks()) == is_by_window

  var all = Calls {}
  merge_counting(way, count, edit all)
  (reads, emits) = match way {
    :with_lengths => (3 * count, (590 * count).ceil_div(200))
    :without_lengths => (4 * count, 3 * count)
  }

  expect all.made == reads + emits

  for call in 1..=all.made {
    var calls = Calls { failing: call }
    expect merge_counting(way, count, edit calls) fails Broken {}
    expect calls.made == call
  }
}

test "merge_lists passes on the failure of any emit" {
  lists = List.filled(each(3, 5), List.filled_by(590, n => n))
  for call in 1..=(590 * lists.size).ceil_div(200) {
    var calls = Calls { failing: call }
    expect merge_lists(lists, long_blocks(), n => n, _ => calls.make()) fails Broken {}
    expect calls.made == call
  }
}

test "whichever read answers a bad count, it's the last call" {
  count = each(3, 5)
  var refusals = 0
  for call in 1..=7 * count {
    var calls = Calls {}
    merge_counting(:without_lengths, count, edit calls, call) catch BadCount(fault) {
      expect fault.count == 201 and calls.made == call
      refusals += 1
    }
  }

  expect refusals == 4 * count
}
