# Reviews

## 2027-01-08, after the limit on a disk's buffers
I found one bug, and no wrong record, read or time.

### Bug: an importer can't be released if its function that merges has a claim
**Input.** Make a program with `stet new app tool empty`, add the package as README.md says, and run `stet release` with this as src/main.stet:

```stet
import local/forecast_merge { Setup, merge_lists }

fn print_merged(runs: [List<Text>]) -> Int {
  claim if succeeds { result == runs.size }

  setup = Setup { buffers: 2, block_records: 1, disk_read_ns: [100], record_ns: 50 }
  _ = merge_lists(runs, setup, record => record, slice => Console.print("{slice}"))
  runs.size
}

fn main() { _ = print_merged([["a", "c"], ["b"]]) }
```

**The right answer.** It's released. The claim is true whatever the merge does, and rule 10 in NOTES.md says that an importer "can be released without proving the package's claims for its own types".

**What happened.** After 50 s, `release: FAILED: 4 claims aren't proved`. They're the package's own, such as internal/buffers.stet:98 and internal/by_window.stet:243. Without the `claim` line, it's released in a second, and merges correctly.
- With `F64` records, 17 claims aren't proved.
- It also fails with the kind of claim that README.md invites: `claim if succeeds { setup.can_merge(runs) }`, on a function that calls `setup.check(runs)` and then `merge` on `Text` records.
- With `Int` records, the program above is released, after 23 s. But one that gathers the slices in a list, returns it after `truncate(2)` and has `claim if succeeds { result.size <= 2 }` fails at internal/buffers.stet:162.

### What I tried
- **A model of my own,** on 60,000 small merges and 1,200 with up to 70 runs and blocks of up to 2,048, on one core and on four. They mixed all three calls, missing lengths, empty runs, limits from 1 to the largest Int, very uneven disks, many ties, and keys that were integers, text, floats with both zeros, tuples and lists. Every record, every read that a caller sees and both timings agreed.
- **Edges:** NaNs inside keys, no runs or disks, the clock's last nanosecond, and the largest lengths, pools and blocks.
- **Time and memory:** equal, disjoint and interleaved runs, a million runs, 100,000 disks, 5 billion records, tight limits, and megabyte keys among short ones. Nothing took over 10 s, and memory didn't grow with the runs' lengths.
- **README.md's examples, the demos and bench/last_pass.stet,** whose output and times are as it says. demo/files.stet also got a file that was cut short, an unsorted one, one named twice, an output that was also an input or a link to one, and a pipe that paused for 70 s inside a record.

### Gaps for the owner to decide
These look deliberate, but could hurt a user.
- **A disk with more runs than its limit goes over it, with no warning.** Three runs on one disk merge correctly with a limit of 1, by holding three buffers. This is the open question in NOTES.md.
- **A pool that's too large stops the program, and isn't a `SetupError`.** With `buffers: 1 << 50` and blocks of 1,024, `merge_streams` panics on three one-record runs with no lengths. It does so even with a limit of 2 on their one disk, which leaves only three buffers usable.
- **One long run makes every buffer large.** `merge_lists` took 1,530 MiB for 1.6 MB of Ints: one list of 200,000 and 999 lists of one, with 1,000 buffers and blocks of 200,000. With blocks of 1,024 it took 13 MiB at most.
- **`merge` can't tell that `read` left part of a block unfilled.** A source of [1, 2, 3] that was declared as 4 records, with one buffer of one record, came out as [1, 2, 3, 3]. So a file that's cut short can give a wrong answer silently, unless `read` checks. `merge_streams` refuses a short count.
