// How much of each run is known. A run with no length grows as it's read.

// What's known of a run so far. While it's open, `records` only counts those that have been read.
pub data Extent { records: Size, disk: Size, end: End = :known }
  where end is :known or records < Size.largest()

pub type End =
  | known   // The length was given, or a short block has shown it.
  | open    // There's no length, and every block so far was full.
  | probed  // A read has given no records.

pub fn Extent.is_open(self) -> Bool { @end is :open }

pub fn Extent.needs_reading(self) -> Bool { @records > 0 or @end is not :known }

// What's known once a read has put `count` records in room for `room`.
internal fn Extent.after_read(self, room: Size, count: Size) -> Extent {
  require count == room or (@is_open() and count < room)
  claim result.follows_read(self, room, count)

  if not @is_open() { return self }
  end: End = if count == room { :open } else if count > 0 { :known } else { :probed }
  Extent { ..self, records: @records + count, end }
}

// Only an open run changes, and any count that's less than the room ends it.
pub spec fn Extent.follows_read(self, before: Extent, room: Int, count: Int) -> Bool {
  if not before.is_open() { return self == before and count == room }
  0 <= count <= room
    and @disk == before.disk
    and @records == before.records + count
    and @is_open() == (count == room)
    and (@end is :probed) == (count == 0 and room > 0)
}

// Whether these are the same runs, after any number of reads.
pub spec fn have_grown(runs: [Extent], before: [Extent]) -> Bool {
  runs.size == before.size and every number, run in runs {
    was = before[number]
    if was.is_open() { run.disk == was.disk and run.records >= was.records } else { run == was }
  }
}

// This isn't a spec function, because the `require` of `whole_merge.run` may have to run it.
pub fn are_unread(runs: [Extent]) -> Bool {
  runs.all(run => run.end is :known or (run.is_open() and run.records == 0))
}

pub spec fn have_ends(runs: [Extent]) -> Bool {
  every run in runs { not run.is_open() }
}

internal spec fn total_records(runs: [Extent]) -> Int { runs.sum(run => run.records) }
