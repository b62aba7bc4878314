# Notes

## Open questions about the spec
None.

## Rules that must always hold
1. Every record that the reader gave or counted comes out exactly once, in order of key, and nothing else comes out. Equal keys come out by run number, and within a run in the order that they had. That holds with any limit on a disk's buffers. A run that isn't sorted is refused, and never merged into a wrong order.
2. A spare buffer goes to the run that's forecast to empty first, among those whose disks are free and aren't barred by the limit. A limit as large as the pool gives the same reads and times as none.
3. Read-ahead never takes the last buffer from a starving run, so one buffer for each run is enough to finish, wherever the runs end.
4. The merge never uses more buffers than it was given, and never overwrites a record that it hasn't merged yet. Its memory doesn't grow with the runs' lengths, apart from any room that the reader keeps in its records by refilling them in place.
5. No block is read twice, and once a run has ended, it's never read again.
6. The stall times are those of the simulated disks, each of which reads one block at a time, and the two policies are timed on the same work.
7. A caller sees the same reads, slices, failures and times, in the same order, however the merge is done and on however many cores.
8. Records stay on the caller's thread, so a record may hold a handle such as a `keys.Key`. Only keys go to other threads.
9. A failure of `read` or `emit` ends the merge at once, and is passed on.
10. A program with no claims can be released, whatever it merges. So can each program with claims that test/ and slow/ release. Those merge integers, text, and JSON logs by time, even if they refuse a line that isn't JSON.
11. No record's key is made more than seven times, however long it waits, in any way of merging and on any number of cores.

## Other rules

### The forecast
- A run that hasn't loaded a block yet is forecast before all that have, and ties go to the lower run number.
- One spare buffer is kept back for each starving run, even while its disk is busy. Apart from that, a free disk isn't left idle for a more urgent run on a busy disk.
- A barred disk is back in the choice at the instant that a buffer's becoming spare takes it below the limit, or leaves one of its runs starving.
- A run whose length is given as 0 needs no buffer, and is never read.

### The simulated clock
- A disk takes the same time for every block, even a run's short last one. That may be anything from 1 ns to the largest Int. Taking the output takes no simulated time.
- Merging starts when every run has its first block. When a block empties, it waits for that run's next one.
- Disks that finish at the same instant are all free before any spare buffer is handed out, and a buffer that empties at that instant is spare by then.
- Under double buffering, a buffer is sent for refilling as soon as it's empty, and each disk serves its requests in the order that they came. At the start, it reads its runs' first blocks, and then their second ones.

### Runs with no length
- The read that finds a run's end, and gives no records, is forecast like any other. Its buffer is spare the moment that it ends. Waiting for it counts as startup if it's the run's first read, and otherwise as a stall.
- Under double buffering, a buffer that's waiting for its disk when the run's end arrives isn't read into, and takes no time.
- A block's count is checked first, then its order, and then the clock, for which a full block means one more read. A bad count ends the merge at once, and none of that block is checked or merged.
