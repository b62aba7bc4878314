// Runs that may leave out their lengths, and the check on what their reader answers.

import ./extent { Extent }
import ./forecast { Read }

// A sorted file or pipe. Its run number is its place in the list of runs.
pub data Stream { disk: Size, records: Size? = none }

// The reader answered a count that's negative, more than its room, or short for a run with a
// length.
pub data BadCount { run: Size, count: Int }

BadCount is Shown {
  fn text(self) -> Text { "a read of run {@run} can't have given {@count} records" }
}

pub fn extent_of(run: Stream) -> Extent {
  claim result.disk == run.disk
  claim if run.records is some(length) {
    result.end is :known and result.records == length
  } else {
    result.is_open() and result.records == 0
  }

  records = run.records else return Extent { records: 0, disk: run.disk, end: :open }
  Extent { records, disk: run.disk }
}

pub fn check_count(run: Stream, block: Read, count: Int) -> Size fails BadCount {
  claim fails
    == (count < 0 or count > block.records or (run.records is not none and count < block.records))
  claim if succeeds { result == count }
  claim if fails BadCount(fault) { fault.run == block.run and fault.count == count }

  least = if run.records is none { 0 } else { block.records }
  if not least <= count <= block.records { fail BadCount { run: block.run, count } }
  count
}
