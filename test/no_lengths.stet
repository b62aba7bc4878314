// Merges runs with no lengths that are far larger than the memory it's allowed, in both ways of
// merging, and checks each record that comes out.

import forecast_merge { Report, Setup, Stream, merge_streams }
import tasks

const block_records = 512

data Record { key: Int, run: Int, position: Int }

// Each run's keys rise at a rate of its own, and many of them tie.
fn record_at(run: Int, position: Int) -> Record {
  Record { key: position * (1 + run % 17) / 3, run, position }
}

fn order_of(record: Record) -> (Int, Int, Int) { (record.key, record.run, record.position) }

fn merge_checking(lengths: [Int]) -> Report {
  setup = Setup {
    buffers: lengths.size * 3 / 2,
    block_records,
    disk_read_ns: List.filled(8, 60_000),
    record_ns: 20,
  }

  blank = Record { key: -1, run: 0, position: 0 }
  var previous = blank, emitted = List.filled(lengths.size, 0)
  var has_ended = List.filled(lengths.size, false)
  report = merge_streams(
    List.filled_by(lengths.size, run => Stream { disk: run % 8 }),
    setup,
    blank,
    record => record.key,
    (block, edit into) => {
      if has_ended[block.run] { panic("a run was read after its end") }
      for index, edit record in into { record = record_at(block.run, block.first_record + index) }
      count = min(into.size, lengths[block.run] - block.first_record)
      has_ended[block.run] = count < into.size
      count
    },
    slice => {
      for record in slice {
        if record != record_at(record.run, emitted[record.run]) {
          panic("a record was lost or changed")
        }

        if order_of(record) <= order_of(previous) { panic("a record is out of order") }
        emitted[record.run] += 1
        previous = record
      }
    },
  )

  if emitted != lengths or has_ended.has(false) { panic("a run wasn't merged to just its end") }
  report
}

fn check(lengths: [Int], memory: Int) {
  report = tasks.isolated(limits: tasks.Limits { memory }, () => merge_checking(lengths))

  // Under a limit, parallel work stays on one core.
  if report != merge_checking(lengths) { panic("the report depends on the number of cores") }
}

fn main() {
  // The pool takes 74 KB, and there are 20,000 blocks.
  check([10_000 * block_records, 0, 5_000_001, 7], 100_000)

  // The pool takes 11 MB, and the records 280 MB. Every other run is empty or ends on a full block.
  check(List.filled_by(600, run => run % 77 * block_records + run % 2 * 99), 14_000_000)
}
