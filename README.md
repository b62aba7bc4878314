# forecast_merge
A buffer manager for merging many sorted files. The usual way gives each file two buffers, most of which sit idle. This package shares one pool among them all, and forecasts: the run whose last loaded key is smallest will empty first, so it gets the next spare buffer.

Your records are really merged, and come back as slices. The disks are simulated, so you also learn how long the merge would have stalled, beside the same figures for plain double buffering.

## Using it
Add the package with `stet add DIR local/forecast_merge`, where DIR is this folder.

```stet file=lists.stet
import local/forecast_merge { Setup, merge_lists }

fn main() {
  runs: List<List<Int>> = [[1, 2, 3, 4, 5, 6], [7, 8, 12], [9, 10, 11]]
  setup = Setup {
    buffers: 5,  // All the runs share these. Each run needs at least one.
    block_records: 2,
    disk_read_ns: [100],  // There's one disk, which takes 100 ns to read a block.
    record_ns: 50,  // Merging a record takes 50 ns.
  }

  report = merge_lists(runs, setup, record => record, slice => Console.print("{slice}"))
  Console.print("stalled {report.forecasting.stall_ns} ns with 5 buffers")
  Console.print("stalled {report.double_buffering.stall_ns} ns with double buffering's 6")
}
```

This prints:

```text file=lists.out
[1, 2]
[3, 4]
[5, 6]
[7, 8]
[9, 10]
[11, 12]
stalled 0 ns with 5 buffers
stalled 200 ns with double buffering's 6
```

| Call | What it merges |
|-|-|
| `merge_lists(lists, setup, key, emit)` | Runs that are in memory. They're dealt out to the disks in turn. |
| `merge(runs, setup, blank, key, read, emit)` | Runs of any size, from anywhere. Each `Run` gives its length and its disk, and your `read` fills one buffer at a time. |
| `merge_streams(runs, setup, blank, key, read, emit)` | The same, but each `Stream` may leave out its length, and your `read` returns how many records it gave. demo/files.stet does that with real files and pipes. |

- A record is any type that can be copied, and a key is any that can also be ordered. Neither may borrow, so use `Text` and not `Str`.
- A record's key is usually made twice, and never more than seven times, however long the record waits for its turn. Numbers and tuples of numbers are the fastest keys. If a key takes a lot of work, have `read` make it once and keep it in the record.
- Equal keys come out by run number, and keep their order within a run.
- Each call returns a `Report`, with a `Timing` for each policy: the wait at startup, the count, total and longest of the stalls after that, and the elapsed time.
- They fail with a `SetupError` before anything is read (but see below for a missing length), or with `Unsorted` when a block that's out of order is loaded. A failure of `read` or `emit` is passed on. After a failure, throw away what was emitted.
- For runs with lengths, `setup.check(runs)` checks the setup without merging. It succeeds just when `setup.can_merge(runs)`, which you can write in a claim of your own.
- Memory for `buffers` blocks, and one more for the output, is allocated at the start. `merge` and `merge_streams` fill it with copies of `blank`, so keep that small, and `merge_lists` with copies of your records in turn. Each run takes a few hundred bytes more.
- **Have `read` assign each record, as in `line = next`, if it holds a `Text` or a `List`.** One that's refilled in place, by `clear` and `add`, keeps the room of the longest value that it has ever held, so memory grows with the runs' lengths. With 20 buffers of 1,024, and one line in 1,000 of 100 KB, that takes hundreds of MiB on long runs, and assigning takes 13 MiB at most.
- A pool that's too large for memory isn't refused: it stops the program. Every buffer is as long as the longest block, so one long run among many short ones makes them all large.
- A large merge also keeps scratch space: about 65,000 keys, or up to 170 for each run if that's more, with 8 bytes beside each. It also samples about one loaded key in two hundred, with their positions, and keeps a few waiting records' keys for each run: at most 12 with blocks of 1,024, and one more each time that doubles.
- A large merge compares keys on several cores, and `STET_CORES=1` keeps it to one. `key`, `read` and `emit` are only called on your own thread, and `read` and `emit` in the same order on any machine.

## Runs whose lengths aren't known
This merges the sorted lines of the files or pipes that are named on its command line, and reads each just once. A line is all the bytes before its LF, so it uses `read_until`: `read_line` would drop a CR or a byte-order mark. A last line with no LF is given one, and a line that isn't UTF-8 is refused.

```stet file=lines.stet
import io
import local/forecast_merge { Setup, Stream, merge_streams }

data NotText { input: Text }

// Fills `into` from the front, and returns how many lines it put there.
fn read_lines(edit input: io.Reader, edit into: [Text]) -> Int {
  for count, edit line in into {
    bytes = input.read_until('\n') else return count  // A short count ends the run.
    line = bytes.into_text() else fail NotText { input: input.name }
  }

  into.size
}

fn main() {
  var inputs = Env.args().map(path => io.reader("{path}"))

  // A run whose length you do know can give it, as in `Stream { disk: 0, records: 500 }`.
  runs = List.filled(inputs.size, Stream { disk: 0 })
  setup = Setup {
    buffers: 2 * runs.size,
    block_records: 1024,
    disk_read_ns: [100_000],
    record_ns: 50,
  }

  _ = merge_streams(
    runs,
    setup,
    "",
    line => line,
    (block, edit into) => read_lines(edit inputs[block.run], edit into),
    lines => {
      for line in lines { Console.print(line) }
    },
  )
}
```

- A run with no length is offered a whole block each time. **Any smaller count ends it,** even 0, and it's never read again. So if a pipe has only part of a block ready, wait for the rest. Whatever lies beyond the count is ignored.
- A run with a length has to fill the room that it's given. A count that's short for such a run, negative, or more than the room fails with `BadCount`, which gives the run and the count.
- A run with no length that's empty, or ends on a full block, takes one more read to find its end. That takes a buffer and its disk's time under both policies, and the merge waits for it, even after the last record.
- Every run with no length needs a buffer, even if it turns out empty. If any length is missing, all of the pool is allocated, and `:too_long` may come partway through.

## If your program has claims
Once a program has a claim of its own, anywhere, `stet release` proves about 190 of this package's claims again, for that program's records, keys and closures. That takes about a minute for each call that merges, or a few if `key` captures a value, and Stet keeps the proofs for next time. A program with no claims is released in seconds, whatever it merges.

The search for those proofs has a limit, and depends on your closures' code as well as your types, so it can't be promised for every key. It's tested with keys that are integers, pairs of integers and text. Those split lines, parse dates, loop, recurse or decode JSON, and some panic on a bad line. To merge JSON logs by time, give the example above `import json`, the key `line => time_of(line)`, and this:

```stet file=time_of.stet
data Event { time: Int }
Event is json.Json

fn time_of(line: Str) -> Int {
  (json.decode<Event>(line) catch _ { panic("not JSON") }).time
}
```

**If your release fails at a line in deps/local.forecast_merge/, don't edit the package.** It may say that a search "reached its limit", or that a claim "needs a `proved require` to give an answer" and leads to "ordinary code that may panic or never return". The second can also just mean that a search ran out, even in a function that it doesn't name. Try these:

1. **Have `read` make the key, and keep it in the record,** so that `key` only picks a field. In the example, that's `record = (time_of(line), line)`, with `(0, copy "")` as the blank and `record => record.0` as the key. A bad line is still refused, and each line is only decoded once. For `merge_lists`, make the pairs first.
2. **Make the key an integer or a text,** if it's any other type. A key that's a list of texts, for one, doesn't go through.

Two other things are known to stop a release:

- **A key that is or holds a float.** After some minutes you'll see `release: FAILED: 17 claims aren't proved`, or a similar count, with lines in deps/local.forecast_merge/. The proofs need every key to equal itself, and a NaN doesn't. **Make the key an integer, as in `x => (x + 0.0).ordered_bits()`.** The order is the same, and adding 0.0 keeps the two zeros tied. A NaN then sorts after infinity and isn't refused, so have `read` refuse it if you need that.
- **A claim about when your closures make a call,** such as `claim if is_quiet { Console.print never called }` where `emit` prints. The prover doesn't carry `is_quiet` into the merge, so it says that the call "may break this claim". Put the merge in a function, and name that, as in `claim if is_quiet { print_merged never called }`.

## What forecasting gains
`stet build demo/main.stet -o tmp/demo && tmp/demo` merges 200 runs with pools of several sizes. Part of what it prints:

    4 disks              buffers    stalls   stalled   elapsed
      forecasting            200      1123  396.7 ms  815.7 ms
      forecasting            220        93   18.8 ms  437.8 ms
      forecasting            250        45    7.9 ms  426.9 ms
      forecasting            300         7    1.4 ms  420.4 ms
      forecasting            400         0    0.0 ms  419.0 ms
      double buffering       400         4   14.5 ms  433.5 ms

It doesn't always win. A spare buffer goes to a disk that's free, so if one disk is much faster or less busy than another, it can fill the pool with blocks that are needed last. A limit stops that.

## When a limit helps
`Setup { ..setup, max_buffers_per_disk: 50 }` lets the runs on any one disk hold at most 50 buffers between them. A buffer counts from the start of its read until it's spare again. A disk at its limit is passed over, as a busy one is, even if that leaves buffers spare. The limit works in all three calls, and changes when blocks are read, but never the output. Double buffering ignores it, and it doesn't shrink the pool that's allocated.

It helps when one disk is much faster or less busy than the others, and they need to read ahead to keep up. These are the elapsed times for 100 runs of random keys and 200 buffers, on one disk of 50 µs and three of 380 µs, when a block takes 100 µs to merge. Double buffering takes 1,013 ms.

| Limit | None | 125 | 100 | 50 | 30 | 25 |
|-|-|-|-|-|-|-|
| Forecasting | 1,511 ms | 1,511 ms | 1,013 ms | 1,009 ms | 1,096 ms | 3,954 ms |

- If the runs are spread evenly, start with the pool divided by the number of disks. If the disks are also alike and equally busy, leave the limit out.
- **Keep it well above the number of runs on any one disk,** which is 25 here. Only the difference is left for reading ahead. With little of that, the merge stalls, and a large one takes more real time too.
- A run that has no buffer is always given one, since the merge can't go on without it. So a disk with more runs than the limit isn't refused. It goes over the limit, with one buffer for each run, and doesn't read ahead until enough of them have finished.

## Speed
Everything up to the most urgent run's last loaded key can be merged before the next read. So a large merge takes that window of records at once, divides it by key, and merges the parts' keys on several threads. A winner tree is faster for up to four runs, for very short blocks, or for far more runs than a block has records, and is used for those. The answers are the same either way.

bench/last_pass.stet times the last pass of an external sort: 500 runs on 8 disks, with 750 buffers of 2,048 records. These are from four cores of a shared AMD EPYC, and vary by about a tenth:

| Load | Time | On one core | Of that, `read` and `emit` | Memory | Of that, the buffers |
|-|-|-|-|-|-|
| 100 million 8-byte keys | 0.9 s | 1.8 s | 0.17 s | 16 MiB | 12 MiB |
| 40 million 64-byte log rows | 0.4 s | 0.7 s | 0.10 s | 98 MiB | 94 MiB |
| 10 million rows keyed by text | 0.8 s | 1.1 s | 0.16 s | 119 MiB | about 95 MiB |

With `--no-lengths` it uses `merge_streams`, and takes about the same time and memory. Simulated disks that fall behind the merge leave shorter windows, and the 8-byte keys then take 1.1 s. In bench/main.stet, a plain merge of 500 runs with the standard Heap takes about six times as long as this package does.

## What's proved
These rules are proved for the records and keys that this repository's demos and benchmarks use, and not for every type. The next section says what else is left out.

**The output.** When a merge succeeds, it has read every run to its end, and `emit` has accepted each record that `read` gave, exactly once and unchanged, and nothing else. They came in order of key, with ties by run number and then as they were in the run. This holds for the winner tree and for windows alike (`run` in internal/whole_merge.stet, and `Output.is_merge_of` in internal/ledger.stet).

**The ends of runs.** A run with no length ends at its first short count. No run is read after its end, and no block is read twice (`load` in internal/buffers.stet). A count is refused if and only if it's negative, more than the room, or short for a run with a length (`check_count` in internal/stream.stet).

**Starving runs.** A run is starving if it holds no buffer, and has blocks left to read or an end to find.
- There's always a spare buffer for every starving run, so read-ahead never takes the last one (internal/pool.stet).
- A starving run never waits while its disk is free. Every wait for a block ends, even with just one buffer for each run, wherever the runs end (internal/forecast.stet and internal/supply.stet).

**The forecast.** Each read is for the run whose last loaded key is smallest, among those that have blocks left and whose disks are free. On a disk that's at its limit, only a starving run can be chosen. The read takes its disk's time, and goes to a buffer that no run is using. A free disk with something to read is only left idle if it's at its limit, or if every spare buffer is being kept for a starving run (`next_read` in internal/forecast.stet).

**The limit.** A disk only goes over the limit if it has more runs than that, and then each of them holds one buffer at most (internal/quota.stet). That counts each buffer that's loaded or being read into, even by a read that gives no records (internal/pool.stet). All the other rules here hold with any limit.

**The buffers.** They have room for at most `buffers` blocks. None is lost, made up or in two places at once, and no record is overwritten before it's merged.

**Unsorted runs.** No merge of an unsorted run succeeds. A block is refused as `Unsorted` if and only if one of the records that `read` gave has a smaller key than the record before it in the run. The check finds the first such record (`load` and `check_order` in internal/buffers.stet).

**Setups that are refused.** A merge is too long if its reads and its merging, done one after another, would overflow the simulated clock.
- A setup is refused at the start if and only if a run has no disk, there are too few buffers, or the merge is too long. At that point, a run with no length counts as one read (`check` in internal/plan.stet).
- If every length is given, the setup is never refused later. Otherwise, a block is refused as `:too_long` if and only if the reads and records that are known by then make the merge too long (`lengthen` in internal/forecast.stet).

**The clocks.** Neither policy's clock can overflow. Each policy's elapsed time is its startup, plus its stalls, plus the time to merge every record. That the startup and the stalls are the right ones is only tested, and so is the instant at which a buffer becomes spare.

## Where the proofs stop
- They're for the types and closures that the programs in demo/ and bench/ use. Those merge integers, lines of text, and rows whose key is a pair of integers or a text field. Other records and keys, such as floats, are at most tested, and so is refusing a NaN.
- They don't go through for every key, such as one that holds a float or is a list of texts, which matters [if your program has claims](#if-your-program-has-claims).
- They start from what `read` left in a buffer and the count that it answered, and end at the slices that `emit` accepted. So if your `read` leaves part of a block unfilled in `merge`, whatever was there is taken for records. `Buffers.load` and `outlet.send` make those calls and note them for the proofs, so read those two functions as part of the claims.
- They're about `whole_merge.run`, which all three calls use. What each call does around that is only tested: handing over your runs and blocks, passing each count through `check_count` in `merge_streams`, and copying the timings to the `Report`. So is the answer of `merge_lists` when it has no records or no disks.
- They don't say that a merge of sorted runs succeeds, or that a failure reaches you unchanged. The merging code keeps checks of its indexes that would panic on a bug, and most of its inner loops aren't proved to end.
- They assume that memory doesn't run out, and that work on several threads gives the same result as on one. Stet guarantees the second.

## What's only tested
- **The stall times.** Both policies' figures, and every read, are compared with a slow model on generated merges (tests/). That's done with and without a limit, and includes waiting until a block has arrived, the read that finds a run's end and when its buffer is spare, and how `merge_lists` deals its lists to the disks. Another test checks that one disk that keeps pace never stalls a merge of full blocks with two buffers a run, as Knuth showed.
- **That a limit changes nothing else.** One that's as large as the pool gives the same reads and times as none, and no limit changes double buffering's times.
- **Failures of `read` and `emit`.** Each call in turn is made to fail, in both ways of merging. The merge has to make no further call, and pass the failure on. Each read in turn also answers a bad count.
- **That a merge with lengths missing is only too long when it has to be.** Generated merges are run with the slowest disks that fit the clock, and with disks a nanosecond slower.
- **That windows look just like the winner tree.** They're compared on generated merges, for every read, slice, failure and time, in order. The sizes of the slices are tested too.
- **How often a key is made.** Each record's are counted on generated merges, in both ways of merging, and tests/keys.tests counts those of one that waits. slow/quiet_runs.sh times one busy JSON log among 400 quiet ones.
- **All the memory that a merge takes.** test/memory.stet runs both ways of merging under a limit that's worked out from the figures above. tests/memory.tests does the same for `merge_lists`, with one record that's far larger than the rest, and compares a `read` that assigns its lines with one that refills them. test/no_lengths.stet merges runs with no lengths that are far larger than its limit.
- **Real sizes and threads.** Three scripts in test/ check every record of a large merge, and test/pipes.sh gives the demo real pipes. test/importer.sh releases a program that uses the package, one that makes claims about its setup, and then the example above that merges lines. test/lines_example.sh checks that the example keeps every byte.
- **Releasing a program that has claims.** slow/releases.sh does that with integers and text, in all three calls, and with the ways around floats and claims about calls. slow/json_logs.sh merges JSON logs, with the time decoded by `key` and by `read`, and checks that bad lines are refused. slow/keys.sh tries four kinds of code with three types of key. The scripts in slow/ take minutes, so run them by hand, from this folder.

That each run is sorted is checked at run time, as each block is loaded.
