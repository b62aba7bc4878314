# forecast_merge
This package merges many sorted files through one shared pool of buffers. Your records are really merged, and come back as slices. The disks are simulated, so you also learn how long the merge would have waited for them.

Each sorted file is a **run**, and is on one disk. A run is read one **block** at a time, which is as many records as a buffer holds. The merge **stalls** when it has to wait for a block that hasn't arrived. A run is **starving** if it has more to read but holds no buffer, so that the merge can't get past it.

The usual way to avoid stalls is **double buffering**, which gives each run two buffers of its own, and most of those sit idle. This package **forecasts** instead. The run whose last loaded key is smallest will empty first, so it gets the next spare buffer. A buffer is always kept back for each starving run, so one for each run is enough to finish.

## What forecasting gains
`stet build demo/main.stet -o tmp/demo && tmp/demo` merges 200 runs with pools of several sizes. Its last table shows that forecasting is faster with 250 buffers than double buffering is with 400.

    4 disks              buffers    stalls   stalled   elapsed
      forecasting            200      1123  396.7 ms  815.7 ms
      forecasting            220        93   18.8 ms  437.8 ms
      forecasting            250        45    7.9 ms  426.9 ms
      forecasting            300         7    1.4 ms  420.4 ms
      forecasting            400         0    0.0 ms  419.0 ms
      double buffering       400         4   14.5 ms  433.5 ms

It doesn't always win. One disk that's much faster or less busy than the rest can fill the pool with blocks that are needed last, unless you [set a limit](#limiting-a-disks-buffers).

## A first merge
Make a program and add the package to it, where DIR is this folder.

```sh
stet new app tool empty
cd app
stet add DIR local/forecast_merge
```

Put this in src/main.stet.

```stet file=lists.stet
import local/forecast_merge { Setup, merge_lists }

fn main() {
  runs: List<List<Int>> = [[1, 2, 3, 4, 5, 6], [7, 8, 12], [9, 10, 11]]
  setup = Setup {
    buffers: 5,  // All the runs share these. Each run needs at least one.
    block_records: 2,
    disk_read_ns: [100],  // There's one disk, which takes 100 ns to read a block.
    record_ns: 50,  // Merging a record takes 50 ns.
  }

  report = merge_lists(runs, setup, record => record, slice => Console.print("{slice}"))
  Console.print("stalled {report.forecasting.stall_ns} ns with 5 buffers")
  Console.print("stalled {report.double_buffering.stall_ns} ns with double buffering's 6")
}
```

`stet run src/main.stet` then prints the slices, and the stalls of both ways of buffering.

```text file=lists.out
[1, 2]
[3, 4]
[5, 6]
[7, 8]
[9, 10]
[11, 12]
stalled 0 ns with 5 buffers
stalled 200 ns with double buffering's 6
```

There are three calls. In each, `key` gives a record's key, and `emit` receives the slices.

| Call | What it merges |
|-|-|
| `merge_lists(lists, setup, key, emit)` | It merges runs that are in memory, and deals them out to the disks in turn. |
| `merge(runs, setup, blank, key, read, emit)` | It merges runs of any size. Each `Run` gives its length and its disk, and your `read` fills one buffer at a time. The buffers start out with copies of `blank`. |
| `merge_streams(runs, setup, blank, key, read, emit)` | It does the same, but a `Stream` may leave out its length, and your `read` returns how many records it gave. |

- A record is any type that can be copied, and a key is any that can also be ordered. Neither may borrow, so use `Text` and not `Str`.
- Equal keys come out by run number, and keep their order within a run.
- Each call returns a `Report`, with a `Timing` for each way of buffering. That has the wait at startup, the count, total and longest of the stalls after that, and the elapsed time.
- A setup that can't work fails with a `SetupError` before anything is read. For runs with lengths, `setup.check(runs)` makes that check without merging.
- A block that's out of order fails with `Unsorted` when it's loaded, and a key that holds a NaN counts as out of order. A failure of `read` or `emit` is passed on. **After any failure, throw away what was emitted.**
- **In `merge`, `read` has to fill all of its slice.** Whatever it leaves there is taken for records, so a file that was cut short could give a wrong answer. `merge_streams` refuses a short count for a run with a length.

## Merging files
This merges the sorted lines of the files or pipes on its command line. Put it in src/main.stet, let it read them with `stet needs --fix`, and run `stet run src/main.stet -- FILE...`. demo/files.stet does the same for files of numbers.

```stet file=lines.stet
import io
import local/forecast_merge { Setup, Stream, merge_streams }

data NotText { input: Text }

// Fills `into` from the front, and returns how many lines it put there.
fn read_lines(edit input: io.Reader, edit into: [Text]) -> Int {
  for count, edit line in into {
    bytes = input.read_until('\n') else return count  // A short count ends the run.
    line = bytes.into_text() else fail NotText { input: input.name }
  }

  into.size
}

fn main() {
  var inputs = Env.args().map(path => io.reader("{path}"))

  // A run whose length you do know can give it, as in `Stream { disk: 0, records: 500 }`.
  runs = List.filled(inputs.size, Stream { disk: 0 })
  setup = Setup {
    buffers: 2 * runs.size,
    block_records: 1024,
    disk_read_ns: [100_000],
    record_ns: 50,
  }

  _ = merge_streams(
    runs,
    setup,
    "",
    line => line,
    (block, edit into) => read_lines(edit inputs[block.run], edit into),
    lines => {
      for line in lines { Console.print(line) }
    },
  )
}
```

It uses `read_until`, because `read_line` would drop a CR or a byte-order mark. A last line with no LF is given one, and a line that isn't UTF-8 is refused.

- A run with no length is offered a whole block each time. **Any smaller count ends it,** even 0, so if a pipe has only part of a block ready, wait for the rest. Whatever lies beyond the count is ignored.
- A count that's negative, more than the room, or short for a run with a length fails with `BadCount`.
- A run with no length that's empty, or ends on a full block, takes one more read to find its end. That takes a buffer and its disk's time under both ways of buffering, and the merge waits for it, even after the last record.
- Every run with no length needs a buffer, even if it turns out empty. If any length is missing, all of the pool is allocated, and the `SetupError` `:too_long` may come partway through.

To merge JSON logs by time, add `import json`, change the key to `line => time_of(line)`, and add this.

```stet file=time_of.stet
data Event { time: Int }
Event is json.Json

fn time_of(line: Str) -> Int {
  (json.decode<Event>(line) catch _ { panic("not JSON") }).time
}
```

## What's proved
These rules are proved for the records and keys that the programs in demo/ and bench/ use, which are integers, lines of text, and rows keyed by a pair of integers or a text. [Where the proofs stop](#where-the-proofs-stop) says what else is left out. The files are in internal/.

- **The output is right.** When a merge succeeds, it has read every run to its end, and `emit` has accepted each record that `read` gave, exactly once and unchanged, and nothing else. They came in order of key, with ties by run number and then as they were in the run (whole_merge.stet).
- **No unsorted run is merged.** The order is checked as each block is loaded. A block is refused if and only if one of its records has a smaller key than the one before it in the run, and the check finds the first such record (buffers.stet).
- **Runs end where they should.** A run with no length ends at its first short count. No run is read after its end, and no block is read twice. A count is refused in just the cases given above (buffers.stet and stream.stet).
- **Reads follow the forecast.** Each is for the run whose last loaded key is smallest, among those that have more to read and whose disks are free, and it takes its disk's time. On a disk that's at its limit, only a starving run can be chosen. A free disk with something to read is only left idle if it's at its limit, or if every spare buffer is being kept for a starving run (forecast.stet).
- **Read-ahead never takes a starving run's buffer.** There's always a spare one for every starving run, and none of them waits while its disk is free. Every wait for a block ends, even with one buffer for each run (pool.stet, forecast.stet and supply.stet).
- **The buffers are safe.** They have room for at most `buffers` blocks. None is lost, made up or in two places at once, and no record is overwritten before it's merged (pool.stet and supply.stet).
- **The limit is kept.** A disk only goes over it if it has more runs than that, and then each of them holds one buffer at most. All the other rules here hold with any limit (quota.stet).
- **Setups are only refused for a reason.** One is refused at the start if and only if a run has no disk, there are too few buffers, or the merge is too long. That means that its reads and its merging, done one after another, would overflow a 64-bit count of nanoseconds. A run with no length counts as one read at first, and a later block is refused if and only if what's known by then is too long. If every length is given, the setup is never refused later (plan.stet and forecast.stet).
- **The clocks add up.** Neither can overflow, and each elapsed time is its startup, plus its stalls, plus the time to merge every record (whole_merge.stet).

## What's only tested
- **The startup and the stalls are the right ones.** Both timings and every read are compared with a slow model on generated merges, with and without lengths and limits. That covers the instant at which a buffer becomes spare.
- **A limit changes nothing else.** One that's as large as the pool gives the same reads and times as none, and no limit changes double buffering's times.
- **A failure ends the merge.** Each call of `read` and `emit` in turn is made to fail, and each read to answer a bad count. The merge has to make no further call, and pass the failure on.
- **A merge with lengths missing is only too long when it has to be.** Generated merges are run with the slowest disks that fit the clock, and with disks a nanosecond slower.
- **Large and small merges look alike.** They use different methods, which are compared for every read, slice, failure and time. The sizes of the slices are tested too.
- **Memory and the making of keys stay within the figures below.** Merges are run under memory limits, and the calls of `key` are counted.
- **Real sizes, threads, pipes and releases work.** The scripts in test/ check every record of three large merges, run this page's examples, and release programs that use the package. Those in slow/ release programs that have claims, and time a merge of JSON logs. They take minutes, so run them by hand, from this folder.

## Limiting a disk's buffers
`Setup { ..setup, max_buffers_per_disk: 50 }` lets the runs on any one disk hold at most 50 buffers between them. A buffer counts from the start of its read until it's spare again, even if the read gives no records. A disk at its limit is barred from reading, even if that leaves buffers spare, unless one of its runs is starving. Any limit from 1 up is accepted, in all three calls. It changes when blocks are read, but never the output. Double buffering ignores it, and it doesn't shrink the pool that's allocated.

These are the elapsed times for 100 runs of random keys and 200 buffers, on one disk of 50 µs and three of 380 µs, when a block takes 100 µs to merge. Double buffering takes 1,013 ms.

| Limit | None | 125 | 100 | 50 | 30 | 25 |
|-|-|-|-|-|-|-|
| Forecasting | 1,511 ms | 1,511 ms | 1,013 ms | 1,009 ms | 1,096 ms | 3,954 ms |

- If the runs are spread evenly, start with the pool divided by the number of disks. If the disks are also alike and equally busy, leave the limit out.
- **Keep it well above the number of runs on any one disk,** which is 25 here. Only the difference is left for reading ahead. With little of that, the merge stalls, and a large one takes more real time too.
- A disk with more runs than the limit isn't refused. It goes over the limit, with one buffer for each run, and doesn't read ahead until enough of them have finished.

## Memory
- Room for `buffers` blocks, and one more for the output, is allocated at the start. It's filled with copies of `blank`, so keep that small. `merge_lists` uses copies of your records in turn. Each run takes a few hundred bytes more.
- **A pool that's too large for memory isn't refused, and stops the program.** Every buffer is as long as the longest block, so one long run among many short ones makes them all large.
- **Have `read` assign each record, as in `line = next`, if it holds a `Text` or a `List`.** One that's refilled by `clear` and `add` keeps the room of the longest value that it has ever held. With a few very long lines, that can take hundreds of MiB where assigning takes 13.
- A large merge also keeps about 65,000 keys, or up to 170 for each run if that's more, with 8 bytes beside each. It samples about one loaded key in two hundred, and keeps a few waiting keys for each run, which is at most 12 with blocks of 1,024.

## Speed
A large merge compares keys on several cores, and `STET_CORES=1` keeps it to one. `key`, `read` and `emit` are only called on your own thread, and `read` and `emit` in the same order on any machine.

A record's key is usually made twice, and never more than seven times. Numbers and tuples of numbers are the fastest keys. If a key takes a lot of work, have `read` make it once and keep it in the record.

bench/last_pass.stet merges 500 runs on 8 disks, with 750 buffers of 2,048 records. These figures are from four cores of a shared AMD EPYC, and vary by about a tenth. In bench/main.stet, a plain merge of 500 runs with the standard Heap takes about six times as long as this package does.

| Load | Time | On one core | Memory |
|-|-|-|-|
| 100 million 8-byte keys | 0.9 s | 1.8 s | 16 MiB |
| 40 million 64-byte log rows | 0.4 s | 0.7 s | 98 MiB |
| 10 million rows keyed by text | 0.8 s | 1.1 s | 119 MiB |

## If your program has claims
A program with no claims is released in seconds, whatever it merges. Once it has a claim anywhere, `stet release` proves this package's claims again, for that program's records, keys and closures. That takes a minute or a few for each call that merges, and Stet keeps the proofs for next time. Your claims may use `setup.can_merge(runs)`, which is true just when `setup.check(runs)` succeeds.

The search for those proofs has a limit, so it can't be promised for every key. It's tested with integers, pairs of integers and text, made by code that splits lines, parses dates, loops, recurses, decodes JSON or panics on a bad line.

**If your release fails at a line in deps/local.forecast_merge/, don't edit the package.** It may say that a search "reached its limit", or that a claim "needs a `proved require` to give an answer". The second can also mean that a search ran out, even in a function that it doesn't name. Try these:

- **Have `read` make the key, and keep it in the record,** so that `key` only picks a field. For JSON logs, that's `record = (time_of(line), line)`, with `(0, copy "")` as the blank and `record => record.0` as the key. For `merge_lists`, make the pairs first.
- **Make the key an integer or a text.** A key that's a list of texts, for one, doesn't go through.
- **Turn a float into an integer, as in `x => (x + 0.0).ordered_bits()`.** A key that holds a float leaves about 17 claims that aren't proved, because a NaN doesn't equal itself. The order stays the same, and adding 0.0 keeps the two zeros tied. A NaN then sorts after infinity and isn't refused, so have `read` refuse it if you need that.

A claim about when your closures make a call also stops a release, such as `claim if is_quiet { Console.print never called }` where `emit` prints. The prover says that the call "may break this claim". Put the merge in a function and name that, as in `claim if is_quiet { print_merged never called }`.

## Where the proofs stop
- Other records and keys, such as floats, are at most tested, and so is refusing a NaN.
- The proofs start from what `read` left in a buffer and the count that it answered, and end at the slices that `emit` accepted. `Buffers.load` and `outlet.send` make those calls and note them, so read those two functions as part of the claims.
- They're about `whole_merge.run`, which all three calls use. What each call does around that is only tested. That's handing over your runs and blocks, having each count checked in `merge_streams`, copying the timings to the `Report`, and the answer of `merge_lists` when it has no records or no disks.
- They don't say that a merge of sorted runs succeeds, or that a failure reaches you unchanged. The merging code keeps checks that would panic on a bug, and most of its inner loops aren't proved to end.
- They assume that memory doesn't run out, and that work on several threads gives the same result as on one. Stet guarantees the second.
