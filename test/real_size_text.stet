// Merges 2 million rows keyed by text, and checks each one that comes out. Tests run parallel loops
// in order, so this is where keys that own memory really pass between threads.

import ./helpers/records { merge_checking }

fn length_of(run: Int) -> Int { 750 + 13 * run }

// Every run covers the same names, so many of them tie.
fn name_at(run: Int, position: Int) -> Text {
  number = position * 100_000 / length_of(run)
  "customers/{number.zero_pad(6)}{"x".repeat(number % 12)}"
}

fn main() {
  lengths = List.filled_by(500, run => length_of(run))
  report = merge_checking<Text>(lengths, buffers: 750, blank_key: "", key_at: name_at)
  Console.print("{report}")
}
