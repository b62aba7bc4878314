// Merges real files or pipes, which may be larger than memory. Each holds sorted little-endian
// u64s, and is read in order to its end, whatever size it reports.
//
//     files OUTPUT INPUT...

import forecast_merge { Setup, Stream, merge_streams }
import io

const record_bytes = 8
const block_records = 4096

data PartialRecord { file: Text }

PartialRecord is Shown {
  fn text(self) -> Text { "{@file} ends partway through a record" }
}

fn merge_files(output: Path, inputs: [io.File]) -> forecast_merge.Report {
  runs = List.filled_by(inputs.size, number => Stream { disk: number % 4 })
  setup = Setup {
    buffers: 2 * runs.size,
    block_records,
    disk_read_ns: List.filled(4, 300_000),
    record_ns: 20,
  }

  var report: forecast_merge.Report? = none
  io.save_with(output, write => {
    report = merge_streams(
      runs,
      setup,
      u64(0),
      key => key,
      (block, edit into) => read_block(inputs[block.run], block.first_record, edit into),
      slice => write(encoded(slice)),
    )
  })

  report else panic("save_with calls its closure")
}

// Returns how many records it gave. `read_at` waits for a pipe, and is only short at the end.
fn read_block(file: io.File, first_record: Size, edit into: [u64]) -> Int {
  var bytes = List.filled(into.size * record_bytes, u8(0))
  size = file.read_at(first_record * record_bytes, edit bytes)
  if size % record_bytes != 0 { fail PartialRecord { file: file.name } }

  count = size / record_bytes
  for index, edit key in into[..count] { key = bytes.load_le64(index * record_bytes) }
  count
}

fn encoded(keys: [u64]) -> List<u8> {
  var bytes = List<u8>()
  for key in keys { bytes.put_le64(key) }
  bytes
}

fn main() -> u8 {
  arguments = Env.args()
  if arguments.size < 2 {
    Log.line("usage: files OUTPUT INPUT...")
    return 2
  }

  report = merge_files("{arguments[0]}", arguments[1..].map(path => io.open("{path}")))
  Console.print("forecasting would stall for {report.forecasting.stall_ns} ns")
  Console.print("double buffering would stall for {report.double_buffering.stall_ns} ns")
  0
}
