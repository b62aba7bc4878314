# Notes

## Open questions about the spec
None.

## Rules that must always hold
1. Every record that the reader gave or counted comes out exactly once, in order of key, and nothing else comes out. Equal keys come out by run number, and within a run in the order that they had.
2. A spare buffer goes to the run that's forecast to empty first, among those whose disks are free and aren't passed over for the limit.
3. Read-ahead never takes the last buffer from a starving run, so one buffer for each run is enough to finish, wherever the runs end.
4. The merge never uses more buffers than it was given, and never overwrites a record that it hasn't merged yet. Its memory doesn't grow with the runs' lengths, apart from any room that the reader keeps in its records by refilling them in place.
5. The stall times are those of the simulated disks, each of which reads one block at a time, and the two policies are timed on the same work.
6. A run that isn't sorted is refused, and never merged into a wrong order.
7. A caller sees the same reads, slices, failures and times, in the same order, however the merge is done and on however many cores.
8. Records stay on the caller's thread, so a record may hold a handle such as a `keys.Key`. Only keys go to other threads.
9. A failure of `read` or `emit` ends the merge at once, and is passed on.
10. A program with true claims of its own can merge integers, text, or JSON logs by time, and be released, even if it refuses a line that isn't JSON. Such a release proves the package's claims again, for its types and closures and with no saved proofs. That search has a limit, so the promise is for the programs that test/ and slow/ release, and README.md says what to try if another fails. It leaves out a program's own claim about when its `read` or `emit` makes a call. A program with no claims is released without those proofs, whatever it merges, so no `pub` function has a `proved require`.
11. No block is read twice, and once a run has ended, it's never read again.
12. A limit on a disk's buffers changes when blocks are read, and never the merged records or their order.
13. A limit as large as the pool gives the same reads and times as none. Leaving the limit out costs no speed.
14. A run that's only waiting doesn't have its keys made over and over. No record's key is made more than seven times, in any way of merging and on any number of cores.

## Other rules
- Each run is on one disk. A run that hasn't loaded a block yet is forecast before all that have, and ties go to the lower run number.
- A run is starving if it has blocks left on disk and holds no buffer, either loaded or being read into. One spare buffer is kept back for each starving run, even while its disk is busy.
- A free disk isn't left idle for a more urgent run on a busy disk, unless that run is starving.
- Plain double buffering gives each run two buffers of its own. A buffer is sent for refilling as soon as it's empty, and each disk serves its requests in the order that they came. At the start, it reads its runs' first blocks, and then their second ones.
- A disk takes the same time for every block, even a run's short last one. Taking the output takes no simulated time.
- A disk may take any time that the clock can count, from 1 ns to the largest Int, in all three ways of merging.
- Merging starts when every run has its first block. When a block empties, it waits for that run's next one.
- Disks that finish at the same instant are all free before any spare buffer is handed out, and a buffer that empties at that instant is spare by then.
- A run whose length is given as 0 needs no buffer, and is never read.
- A key that holds a NaN counts as out of order.
- A merge fails as too long if, and only if, its reads and its merging, done one after another, would overflow a 64-bit count of nanoseconds. If every length is given, that's before anything is read.
- A pool that's too large for memory isn't refused. It's all allocated at the start, and the program stops if it doesn't fit.

### The limit on a disk's buffers
- A setup may give the most buffers that any one disk's runs may hold between them. It's one number for all the disks, at least 1, and applies to all three ways of merging. Double buffering ignores it.
- A buffer counts against its disk from the moment that its read starts until it's spare again, even if the read gives no records.
- A disk at its limit is passed over, as a busy one is, unless one of its runs is starving. If no other disk has a run to read, the buffer stays spare.
- The disk is back in the choice at the instant that a buffer's becoming spare takes it below the limit, or leaves one of its runs starving.
- A disk with more runs than the limit isn't refused. It goes over the limit, with one buffer for each run.
- No setup is refused for its limit, and a limit doesn't shrink the pool that's allocated.

### Runs with no length
- Such a run is offered a whole block each time. Any smaller count ends it, and whatever lies beyond the count is ignored.
- A count that's negative, more than the room, or short for a run with a length ends the merge at once. None of that block is checked or merged.
- If the run is empty, or ends on a full block, it takes one more read, which gives no records. That read is forecast, and takes a buffer and its disk's time, like any other. Its buffer is spare the moment that it ends.
- Until its end has arrived, the run has blocks left, so it can starve. The merge waits for that read as startup if it's the run's first, and otherwise as a stall, even after the last record.
- Double buffering makes the same reads. If a buffer is waiting for its disk when the run's end arrives, it isn't read into, and takes no time.
- The run needs a buffer even if it turns out empty, and too few are refused before anything is read. The pool is then allocated in full.
- The merge fails as too long as soon as the reads and records that it knows of would overflow the clock, and a full block means one more read. A block's count is checked first, then its order, and then the clock.
