// Merges real files, which may be larger than memory. Each holds sorted little-endian u64s.
//
//     files OUTPUT INPUT...

import forecast_merge { Run, Setup, merge }
import io

const record_bytes = 8
const block_records = 4096

data PartialRecord { file: Text }

PartialRecord is Shown {
  fn text(self) -> Text {
    "{@file} ends partway through a record, or shrank while it was read"
  }
}

fn merge_files(output: Path, inputs: [io.File]) -> forecast_merge.Report {
  var runs = List<Run>()
  for number, file in inputs {
    size = file.size()
    if size % record_bytes != 0 { fail PartialRecord { file: file.name } }
    runs.push(Run { records: size / record_bytes, disk: number % 4 })
  }

  setup = Setup {
    buffers: 2 * runs.size,
    block_records,
    disk_read_ns: List.filled(4, 300_000),
    record_ns: 20,
  }

  var report: forecast_merge.Report? = none
  io.save_with(output, write => {
    report = merge(
      runs,
      setup,
      u64(0),
      key => key,
      (block, edit into) => read_block(inputs[block.run], block.first_record, edit into),
      slice => write(encoded(slice)),
    )
  })

  report else panic("save_with calls its closure")
}

fn read_block(file: io.File, first_record: Size, edit into: [u64]) {
  bytes = file.read_exact(first_record * record_bytes, into.size * record_bytes)
    else fail PartialRecord { file: file.name }

  for index, edit key in into { key = bytes.load_le64(index * record_bytes) }
}

fn encoded(keys: [u64]) -> List<u8> {
  var bytes = List<u8>()
  for key in keys { bytes.put_le64(key) }
  bytes
}

fn main() -> u8 {
  arguments = Env.args()
  if arguments.size < 2 {
    Log.line("usage: files OUTPUT INPUT...")
    return 2
  }

  report = merge_files("{arguments[0]}", arguments[1..].map(path => io.open("{path}")))
  Console.print("forecasting would stall for {report.forecasting.stall_ns} ns")
  Console.print("double buffering would stall for {report.double_buffering.stall_ns} ns")
  0
}
