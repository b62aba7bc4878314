# forecast_merge
A buffer manager for merging many sorted files. The usual way gives each file two buffers, most of which sit idle. This package shares one pool among them all, and forecasts: the run whose last loaded key is smallest will empty first, so it gets the next spare buffer.

Your records are really merged, and come back as slices. The disks are simulated, so you also learn how long the merge would have stalled, beside the same figures for plain double buffering.

## Using it
Add the package with `stet add DIR local/forecast_merge`, where DIR is this folder.

```stet
import local/forecast_merge { Setup, merge_lists }

fn main() {
  runs: List<List<Int>> = [[1, 2, 3, 4, 5, 6], [7, 8, 12], [9, 10, 11]]
  setup = Setup {
    buffers: 5,  // All the runs share these. Each run needs at least one.
    block_records: 2,
    disk_read_ns: [100],  // There's one disk, which takes 100 ns to read a block.
    record_ns: 50,  // Merging a record takes 50 ns.
  }

  report = merge_lists(runs, setup, record => record, slice => Console.print("{slice}"))
  Console.print("stalled {report.forecasting.stall_ns} ns with 5 buffers")
  Console.print("stalled {report.double_buffering.stall_ns} ns with double buffering's 6")
}
```

This prints `[1, 2]` to `[11, 12]`, and stalls of 0 ns and 200 ns.

| Call | What it merges |
|-|-|
| `merge_lists(lists, setup, key, emit)` | Runs that are in memory. They're dealt out to the disks in turn. |
| `merge(runs, setup, blank, key, read, emit)` | Runs of any size, from anywhere. Each `Run` gives its length and its disk, and your `read` fills one buffer at a time. demo/files.stet does that with real files. |

- A record is any type that can be copied, and a key is any that can be ordered. Keys are copied often, so numbers and tuples of numbers are the fastest.
- Equal keys come out by run number, and keep their order within a run.
- Both calls return a `Report`, with a `Timing` for each policy: the wait at startup, the count, total and longest of the stalls after that, and the elapsed time.
- They fail with a `SetupError` before anything is read, or with `Unsorted` when a block that's out of order is loaded. A failure of `read` or `emit` is passed on. After a failure, throw away what was emitted.
- Memory for `buffers` blocks, and one more for the output, is allocated at the start.

## What forecasting gains
`stet build demo/main.stet -o tmp/demo && tmp/demo` merges 200 runs with pools of several sizes. Part of what it prints:

    4 disks              buffers    stalls   stalled   elapsed
      forecasting            200      1123  396.7 ms  815.7 ms
      forecasting            220        93   18.8 ms  437.8 ms
      forecasting            250        45    7.9 ms  426.9 ms
      forecasting            300         7    1.4 ms  420.4 ms
      forecasting            400         0    0.0 ms  419.0 ms
      double buffering       400         4   14.5 ms  433.5 ms

It doesn't always win. A spare buffer goes to a disk that's free, so if one disk is much faster or less busy than another, it can fill the pool with blocks that are needed last.

In real time, bench/main.stet merged 50 million 8-byte keys from 500 runs in about 30 ns a record on one Xeon core. A plain merge with the standard Heap took about twice as long.

## What's proved
These are proved of the pool that hands out the buffers (internal/pool.stet):
- There's always a spare buffer for every starving run, which is a run that has blocks left to read and holds no buffer. The pool never refuses such a run, and refuses to read ahead only when that would take one of those buffers or there are none.
- No buffer is lost, made up or in two places at once, and each run's buffers are used in the order that it got them.

## What's only tested
The order of the output, the choice of run for each spare buffer, and both policies' times are compared with a slow model on generated merges (tests/). Separate tests check that each record is read once, that no disk does two reads at a time, and that one disk that keeps pace never stalls a merge of full blocks with two buffers a run, as Knuth showed. test/real_size.stet checks every record of a merge of 600 runs.

That each run is sorted is checked at run time, as each block is loaded.
