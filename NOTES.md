# Notes

## Open questions about the spec
- **What is a starving run?** We take it to be a run that has blocks left on disk and holds no buffer, either loaded or being read into. Every run that isn't empty starts out starving. One spare buffer is kept back for each of them, even while its disk is busy.
- **May a free disk be left idle?** The spec gives a spare buffer to the best run on a free disk, so we never hold one back for a more urgent run on a busy disk, unless that run is starving. A fast disk can therefore fill the pool with blocks that aren't needed yet.
- **What is plain double buffering?** We give each run two buffers of its own. A buffer is sent for refilling as soon as it's empty, and each disk serves its requests in the order that they came. At the start, it reads its runs' first blocks, and then their second ones.
- **Should a pool that's too large for memory be refused?** We allocate it all at the start, and the program stops if that doesn't fit. Every buffer is as long as the longest block, so one long run among many short ones makes them all large. The alternative is a `SetupError`, which would need a limit from the caller.

## Rules that must always hold
1. Every record comes out exactly once, in order of key. Equal keys come out by run number, and within a run in the order that they had.
2. A spare buffer goes to the run that's forecast to empty first, among those whose disks are free.
3. Read-ahead never takes the last buffer from a starving run, so one buffer for each run is enough to finish.
4. The merge never uses more buffers than it was given, and never overwrites a record that it hasn't merged yet.
5. The stall times are those of the simulated disks, each of which reads one block at a time, and the two policies are timed on the same work.
6. A run that isn't sorted is refused, and never merged into a wrong order.
7. A caller sees the same reads, slices, failures and times, in the same order, however the merge is done and on however many cores.
8. Records stay on the caller's thread, so a record may hold a handle such as a `keys.Key`. Only keys go to other threads.
9. A failure of `read` or `emit` ends the merge at once, and is passed on.
10. A program that imports the package can be released without proving the package's claims for its own types. So no `pub` function has a `proved require`.

## Other rules
- Each run is on one disk. A run that hasn't loaded a block yet is forecast before all that have, and ties go to the lower run number.
- A disk takes the same time for every block, even a run's short last one. Taking the output takes no simulated time.
- Merging starts when every run has its first block. When a block empties, it waits for that run's next one.
- Disks that finish at the same instant are all free before any spare buffer is handed out, and a buffer that empties at that instant is spare by then.
- An empty run needs no buffer, and is never read.
- A key that holds a NaN counts as out of order.
- A setup is refused if its reads and its merging, done one after another, would overflow a 64-bit count of nanoseconds.
