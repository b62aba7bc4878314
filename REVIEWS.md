# Reviews
These describe the code as it was. Both bugs below and the second review's two gaps have since been dealt with, except for keys that are floats. README.md says what holds today.

## 2027-01-08, after the limit on a disk's buffers
I found one bug, and no wrong record, read or time.

### Bug: an importer can't be released if its function that merges has a claim
**Input.** Make a program with `stet new app tool empty`, add the package as README.md says, and run `stet release` with this as src/main.stet:

```stet
import local/forecast_merge { Setup, merge_lists }

fn print_merged(runs: [List<Text>]) -> Int {
  claim if succeeds { result == runs.size }

  setup = Setup { buffers: 2, block_records: 1, disk_read_ns: [100], record_ns: 50 }
  _ = merge_lists(runs, setup, record => record, slice => Console.print("{slice}"))
  runs.size
}

fn main() { _ = print_merged([["a", "c"], ["b"]]) }
```

**The right answer.** It's released. The claim is true whatever the merge does, and rule 10 in NOTES.md says that an importer "can be released without proving the package's claims for its own types".

**What happened.** After 50 s, `release: FAILED: 4 claims aren't proved`. They're the package's own, such as internal/buffers.stet:98 and internal/by_window.stet:243. Without the `claim` line, it's released in a second, and merges correctly.
- With `F64` records, 17 claims aren't proved.
- It also fails with the kind of claim that README.md invites: `claim if succeeds { setup.can_merge(runs) }`, on a function that calls `setup.check(runs)` and then `merge` on `Text` records.
- With `Int` records, the program above is released, after 23 s. But one that gathers the slices in a list, returns it after `truncate(2)` and has `claim if succeeds { result.size <= 2 }` fails at internal/buffers.stet:162.

### What I tried
- **A model of my own,** on 60,000 small merges and 1,200 with up to 70 runs and blocks of up to 2,048, on one core and on four. They mixed all three calls, missing lengths, empty runs, limits from 1 to the largest Int, very uneven disks, many ties, and keys that were integers, text, floats with both zeros, tuples and lists. Every record, every read that a caller sees and both timings agreed.
- **Edges:** NaNs inside keys, no runs or disks, the clock's last nanosecond, and the largest lengths, pools and blocks.
- **Time and memory:** equal, disjoint and interleaved runs, a million runs, 100,000 disks, 5 billion records, tight limits, and megabyte keys among short ones. Nothing took over 10 s, and memory didn't grow with the runs' lengths.
- **README.md's examples, the demos and bench/last_pass.stet,** whose output and times are as it says. demo/files.stet also got a file that was cut short, an unsorted one, one named twice, an output that was also an input or a link to one, and a pipe that paused for 70 s inside a record.

### Gaps for the owner to decide
These look deliberate, but could hurt a user.
- **A disk with more runs than its limit goes over it, with no warning.** Three runs on one disk merge correctly with a limit of 1, by holding three buffers. This is the open question in NOTES.md.
- **A pool that's too large stops the program, and isn't a `SetupError`.** With `buffers: 1 << 50` and blocks of 1,024, `merge_streams` panics on three one-record runs with no lengths. It does so even with a limit of 2 on their one disk, which leaves only three buffers usable.
- **One long run makes every buffer large.** `merge_lists` took 1,530 MiB for 1.6 MB of Ints: one list of 200,000 and 999 lists of one, with 1,000 buffers and blocks of 200,000. With blocks of 1,024 it took 13 MiB at most.
- **`merge` can't tell that `read` left part of a block unfilled.** A source of [1, 2, 3] that was declared as 4 records, with one buffer of one record, came out as [1, 2, 3, 3]. So a file that's cut short can give a wrong answer silently, unless `read` checks. `merge_streams` refuses a short count.

## 2027-01-08, a second look at the same code
I found one more bug, and no wrong record. The one above is still open.

### Bug: one busy run among many quiet ones takes minutes, if a key takes work to make
**Input.** Merge JSON logs by time. Take README.md's example that merges lines, add `import json`, change the key from `line => line` to `line => time_of(line)`, and add this:

```stet
data Event { time: Int }
Event is json.Json

fn time_of(line: Str) -> Int {
  (json.decode<Event>(line) catch _ { panic("not JSON") }).time
}
```

Run it on `busy quiet*`, as this writes them. One log has 20 million short lines, and 400 have 100 lines of 5 KB over the same period. That's 566 MB in all.

```python
import json
n = 20_000_000
open("busy", "w").writelines('{"time": %d}\n' % t for t in range(n))
for f in range(400):
    events = ({"time": t, "readings": list(range(1000))} for t in range(f, n, n // 100))
    open(f"quiet{f}", "w").writelines(json.dumps(event) + "\n" for event in events)
```

**The right answer.** It takes a few seconds. The same program merges `busy` alone in 1.9 s, and `quiet*` in 1.2 s. With `block_records: 256` in place of the example's 1,024, it merges them all in 3.2 s, and `sort -m` takes 2.4 s.

**What happened.** It took 193 s, both as a plain build and as a release. The output was right.
- With a simulated disk that's 100 times as fast, it still took 127 s.
- It isn't only JSON. With `line.lower_ascii()` as the key, 20 million short lines and 400 files of 20 lines of 50 KB took 81 s, and 6 s with blocks of 256. With `line => line`, both took 3.4 s.
- README.md only says that each key is made "at least twice". In a `merge_lists` of four runs of two records and one long run, the key of one waiting record was made 54, 491 and 4,888 times, as the long run grew from 100,000 records to 1 million and 10 million.

### What I tried
- **21 kinds of record and key,** against a stable sort, with 1 to 24 runs in built programs, since tests don't use threads. Keys included `()`, Bool, i128, u64s above 2^63, infinities, arrays, Decimals, Boxes, Frozens and records. Records included optionals, variants, Maps and a `keys.Key`. Three kinds also ran as JavaScript.
- **Where a merge is called:** in a parallel loop, in `cores.map`, in two tasks that sleep in `emit`, and in another merge's `emit`. An inner merge's failure came out of the outer one unchanged, and so did failures of two types from `read` and `emit`. An importer with `must only panic explicitly` is released.
- **`setup.check` and `setup.fitted_to`,** on 20,000 setups with limits. The first always refused just what `merge` did, and the second changed no read, record or time.
- **The limit's figures.** README.md's table came out within 5% on random keys of my own. With no limit, bench/last_pass.stet's best of 12 times on one core is within 2% of what it was before the limit was added.
- **Files.** demo/files.stet merged 3,000, and refused a folder, a missing input and a pipe as its output. The example that merges lines got CR LF, a byte-order mark, NULs, blank lines and bytes that aren't UTF-8.

### Gaps for the owner to decide
- **Memory can grow with the runs' lengths if `read` reuses a record's storage,** which rule 4 in NOTES.md doesn't allow for. I filled each `Text` by `clear` and `add`, with one line in 1,000 of 100 KB, for 10 runs and 20 buffers of 1,024. That took 103 MiB for runs of 100,000 lines, and 761 MiB for runs of a million. Assigning each line took 13 MiB at most. It's the caller's own `read` that keeps the room, but README.md doesn't warn of it.
- **The example that merges lines drops each CR before an LF, and a byte-order mark.** So it can refuse a file that `LC_ALL=C sort` wrote: `a\tb\r\na\r\n` is "out of order at record 1".
