// README.md's example that merges lines. It's here so that the package's claims are proved for
// records that are plain text, as an importer's release may have to prove them. test/readme.sh
// fails if the two differ.
//
//     lines INPUT...

import forecast_merge { Setup, Stream, merge_streams }
import io

data NotText { input: Text }

// Fills `into` from the front, and returns how many lines it put there.
fn read_lines(edit input: io.Reader, edit into: [Text]) -> Int {
  for count, edit line in into {
    bytes = input.read_until('\n') else return count  // A short count ends the run.
    line = bytes.into_text() else fail NotText { input: input.name }
  }

  into.size
}

fn main() {
  var inputs = Env.args().map(path => io.reader("{path}"))

  // A run whose length you do know can give it, as in `Stream { disk: 0, records: 500 }`.
  runs = List.filled(inputs.size, Stream { disk: 0 })
  setup = Setup {
    buffers: 2 * runs.size,
    block_records: 1024,
    disk_read_ns: [100_000],
    record_ns: 50,
  }

  _ = merge_streams(
    runs,
    setup,
    "",
    line => line,
    (block, edit into) => read_lines(edit inputs[block.run], edit into),
    lines => {
      for line in lines { Console.print(line) }
    },
  )
}
