// Merges 2 million rows keyed by text, and checks each one that comes out. Tests run parallel loops
// in order, so this is where keys that own memory really pass between threads.

import forecast_merge { Run, Setup, merge }

const run_count = 500

data Row { name: Text, run: Int, position: Int }

fn length_of(run: Int) -> Size { 750 + 13 * run }

// Every run covers the same names, so many of them tie.
fn row_at(run: Int, position: Int) -> Row {
  number = position * 100_000 / length_of(run)
  Row { name: "customers/{number.zero_pad(6)}{"x".repeat(number % 12)}", run, position }
}

fn main() {
  runs = List.filled_by(run_count, run => Run { records: length_of(run), disk: run % 8 })
  setup = Setup {
    buffers: 750,
    block_records: 512,
    disk_read_ns: List.filled(8, 60_000),
    record_ns: 20,
  }

  blank = Row { name: "", run: 0, position: 0 }
  var previous = blank, emitted = List.filled(run_count, 0)
  report = merge(
    runs,
    setup,
    blank,
    row => row.name,
    (block, edit into) => {
      for index, edit row in into { row = row_at(block.run, block.first_record + index) }
    },
    slice => {
      for row in slice {
        if row != row_at(row.run, emitted[row.run]) { panic("a row was lost or changed") }
        if (row.name[..], row.run) < (previous.name[..], previous.run) {
          panic("a row is out of order")
        }

        emitted[row.run] += 1
        previous = row
      }
    },
  )

  if emitted != runs.map(run => Int(run.records)) { panic("a run wasn't merged to its end") }
  Console.print("{report}")
}
