// Merges 600 runs, with 12 million records between them, and checks each one that comes out.

import forecast_merge { Run, Setup, merge }

const run_count = 600
const records_per_run = 20_000

data Record { key: Int, run: Int, position: Int }

// Each run's keys rise at a rate of its own, and many of them tie.
fn record_at(run: Int, position: Int) -> Record {
  Record { key: position * (1 + run % 17) / 3, run, position }
}

fn order_of(record: Record) -> (Int, Int, Int) { (record.key, record.run, record.position) }

fn main() {
  runs = List.filled_by(run_count, run => Run { records: records_per_run, disk: run % 8 })
  setup = Setup {
    buffers: 900,
    block_records: 512,
    disk_read_ns: List.filled(8, 60_000),
    record_ns: 20,
  }

  blank = Record { key: -1, run: 0, position: 0 }
  var previous = blank, emitted = List.filled(run_count, 0)
  report = merge(
    runs,
    setup,
    blank,
    record => record.key,
    (block, edit into) => {
      for index, edit record in into { record = record_at(block.run, block.first_record + index) }
    },
    slice => {
      for record in slice {
        if record != record_at(record.run, emitted[record.run]) {
          panic("a record was lost or changed")
        }

        if order_of(record) <= order_of(previous) { panic("a record is out of order") }
        emitted[record.run] += 1
        previous = record
      }
    },
  )

  if emitted.any(count => count != records_per_run) { panic("a run wasn't merged to its end") }
  Console.print("{report}")
}
