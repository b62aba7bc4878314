// Merges 600 runs, with 12 million records between them, and checks each one that comes out.

import ./helpers/records { merge_checking, number_at }

fn main() {
  report = merge_checking(List.filled(600, 20_000), buffers: 900, blank_key: -1, key_at: number_at)
  Console.print("{report}")
}
