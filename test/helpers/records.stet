// What the scripts that make large merges share: records that are worked out from their places, and
// a check of each one that comes out.

import forecast_merge { Read, Report, Run, Setup, merge }

pub const block_records = 512
pub const disk_count = 8

pub data Record<K: Owned> { key: K, run: Int, position: Int }

pub fn setup_with(buffers: Size) -> Setup {
  Setup { buffers, block_records, disk_read_ns: List.filled(disk_count, 60_000), record_ns: 20 }
}

// Each run's keys rise at a rate of its own, and many of them tie.
pub fn number_at(run: Int, position: Int) -> Int { position * (1 + run % 17) / 3 }

// `key_at` takes a run and a position in it.
pub fn fill<K: Owned>(block: Read, edit into: [Record<K>], key_at: pure fn(Int, Int) -> K) {
  for index, edit record in into {
    position = block.first_record + index
    record = Record { key: key_at(block.run, position), run: block.run, position }
  }
}

pub type Checker<K: Ordered + Copy + Owned> {
  emitted: List<Int>,  // How many of each run's records have come out.
  previous: Record<K>? = none,
}

pub fn Checker.new(run_count: Size) -> Checker<K> { Checker { emitted: List.filled(run_count, 0) } }

pub fn Checker.check_slice(edit self, slice: [Record<K>], key_at: pure fn(Int, Int) -> K) {
  for record in slice {
    if record.position != @emitted[record.run]
        or record.key != key_at(record.run, record.position) {
      panic("a record was lost or changed")
    }

    if @previous is some(previous) and order_of(record) <= order_of(previous) {
      panic("a record is out of order")
    }

    @emitted[record.run] += 1
    @previous = record
  }
}

pub fn Checker.check_end(self, lengths: [Int]) {
  if @emitted != lengths { panic("a run wasn't merged to just its end") }
}

fn order_of<K: Copy + Owned>(record: Record<K>) -> (K, Int, Int) {
  (record.key, record.run, record.position)
}

// Merges runs of these lengths by `merge`, and checks all that comes out.
pub fn merge_checking<K: Ordered + Copy + Owned>(
  lengths: [Int],
  buffers: Size,
  blank_key: K,
  key_at: pure fn(Int, Int) -> K,
) -> Report {
  var checker = Checker<K>.new(lengths.size)
  report = merge(
    List.filled_by(lengths.size, run => Run { records: lengths[run], disk: run % disk_count }),
    setup_with(buffers),
    Record<K> { key: blank_key, run: 0, position: 0 },
    record => record.key,
    (block, edit into) => fill(block, edit into, key_at),
    slice => checker.check_slice(slice, key_at),
  )

  checker.check_end(lengths)
  report
}
