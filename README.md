# forecast_merge
A buffer manager for merging many sorted files. The usual way gives each file two buffers, most of which sit idle. This package shares one pool among them all, and forecasts: the run whose last loaded key is smallest will empty first, so it gets the next spare buffer.

Your records are really merged, and come back as slices. The disks are simulated, so you also learn how long the merge would have stalled, beside the same figures for plain double buffering.

## Using it
Add the package with `stet add DIR local/forecast_merge`, where DIR is this folder.

```stet
import local/forecast_merge { Setup, merge_lists }

fn main() {
  runs: List<List<Int>> = [[1, 2, 3, 4, 5, 6], [7, 8, 12], [9, 10, 11]]
  setup = Setup {
    buffers: 5,  // All the runs share these. Each run needs at least one.
    block_records: 2,
    disk_read_ns: [100],  // There's one disk, which takes 100 ns to read a block.
    record_ns: 50,  // Merging a record takes 50 ns.
  }

  report = merge_lists(runs, setup, record => record, slice => Console.print("{slice}"))
  Console.print("stalled {report.forecasting.stall_ns} ns with 5 buffers")
  Console.print("stalled {report.double_buffering.stall_ns} ns with double buffering's 6")
}
```

This prints `[1, 2]` to `[11, 12]`, and stalls of 0 ns and 200 ns.

| Call | What it merges |
|-|-|
| `merge_lists(lists, setup, key, emit)` | Runs that are in memory. They're dealt out to the disks in turn. |
| `merge(runs, setup, blank, key, read, emit)` | Runs of any size, from anywhere. Each `Run` gives its length and its disk, and your `read` fills one buffer at a time. demo/files.stet does that with real files. |

- A record is any type that can be copied, and a key is any that can be ordered. Each key is made at least twice, so numbers and tuples of numbers are the fastest.
- Equal keys come out by run number, and keep their order within a run.
- Both calls return a `Report`, with a `Timing` for each policy: the wait at startup, the count, total and longest of the stalls after that, and the elapsed time.
- They fail with a `SetupError` before anything is read, or with `Unsorted` when a block that's out of order is loaded. A failure of `read` or `emit` is passed on. After a failure, throw away what was emitted.
- Memory for `buffers` blocks, and one more for the output, is allocated at the start. A large merge also keeps about 65,000 keys as scratch space, with 8 bytes beside each, and samples about one loaded key in a hundred, with 16 bytes beside each.
- A large merge compares keys on several cores, and `STET_CORES=1` keeps it to one. `key`, `read` and `emit` are only called on your own thread, and `read` and `emit` in the same order on any machine.

## What forecasting gains
`stet build demo/main.stet -o tmp/demo && tmp/demo` merges 200 runs with pools of several sizes. Part of what it prints:

    4 disks              buffers    stalls   stalled   elapsed
      forecasting            200      1123  396.7 ms  815.7 ms
      forecasting            220        93   18.8 ms  437.8 ms
      forecasting            250        45    7.9 ms  426.9 ms
      forecasting            300         7    1.4 ms  420.4 ms
      forecasting            400         0    0.0 ms  419.0 ms
      double buffering       400         4   14.5 ms  433.5 ms

It doesn't always win. A spare buffer goes to a disk that's free, so if one disk is much faster or less busy than another, it can fill the pool with blocks that are needed last.

## Speed
Everything up to the most urgent run's last loaded key can be merged before the next read. So a large merge takes that window of records at once, divides it by key, and merges the parts' keys on several threads. A winner tree is faster for up to four runs, for very short blocks, or for far more runs than a block has records, and is used for those. The answers are the same either way.

bench/last_pass.stet times the last pass of an external sort: 500 runs on 8 disks, with 750 buffers of 2,048 records. These are from four cores of a shared AMD EPYC, and vary by about a tenth:

| Load | Time | On one core | Of that, `read` and `emit` | Memory | Of that, the buffers |
|-|-|-|-|-|-|
| 100 million 8-byte keys | 0.9 s | 1.8 s | 0.17 s | 16 MiB | 12 MiB |
| 40 million 64-byte log rows | 0.4 s | 0.7 s | 0.10 s | 98 MiB | 94 MiB |
| 10 million rows keyed by text | 0.8 s | 1.1 s | 0.16 s | 119 MiB | about 95 MiB |

Simulated disks that fall behind the merge leave shorter windows, and the 8-byte keys then take 1.1 s. In bench/main.stet, a plain merge of 500 runs with the standard Heap takes about six times as long as this package does.

## What's proved
These are proved of the pool that hands out the buffers (internal/pool.stet):
- There's always a spare buffer for every starving run, which is a run that has blocks left to read and holds no buffer. The pool never refuses such a run, and refuses to read ahead only when that would take one of those buffers or there are none.
- No buffer is lost, made up or in two places at once, and the pool gives back each run's buffers in the order that it got them.

## What's only tested
The order of the output, the choice of run for each spare buffer, and both policies' times are compared with a slow model on generated merges (tests/). Separate tests check that each record is read once, that no disk does two reads at a time, and that one disk that keeps pace never stalls a merge of full blocks with two buffers a run, as Knuth showed. Merging by windows is compared with the winner tree on generated merges, for every read, slice, failure and time, in order. The scripts in test/ check every record of two large merges, on real threads.

That each run is sorted is checked at run time, as each block is loaded.
