// How often a merge makes a record's key.

import forecast_merge { Run, Setup, Stream, merge, merge_lists, merge_streams }

// A key function can't count its own calls, but a test can see those of a port.
port Watched {
  key_of(record: Int) pure -> Int
}

type Identity {}

Identity is Watched {
  fn key_of(self, record: Int) -> Int { record }
}

with Watched = Identity {}

// This record waits for the whole of the busy run.
const waiting = 1 << 40

fn key_of(record: Int) -> Int {
  if record == waiting { Watched.key_of(record) } else { record }
}

type Call = lists | lengths | streams

// Merges four runs of two records with a long one.
fn keys_made_while_waiting(call: Call, busy_records: Size) -> Int {
  var lists = List.filled_by(4, run => [0, waiting + run].list())
  lists.push(List.filled_by(busy_records, n => Int(n)))
  setup = Setup { buffers: 200, block_records: 1024, disk_read_ns: [100], record_ns: 50 }
  before = Watched.key_of.calls.size
  _ = match call {
    :lists => merge_lists(lists, setup, n => key_of(n), _ => {})
    :lengths => merge(
      lists.map(list => Run { records: list.size, disk: 0 }),
      setup,
      0,
      n => key_of(n),
      (block, edit into) => _ = fill(lists[block.run][block.first_record..], edit into),
      _ => {},
    )
    :streams => merge_streams(
      List.filled(lists.size, Stream { disk: 0 }),
      setup,
      0,
      n => key_of(n),
      (block, edit into) => fill(lists[block.run][block.first_record..], edit into),
      _ => {},
    )
  }

  Watched.key_of.calls.size - before
}

fn fill(unread: [Int], edit into: [Int]) -> Int {
  given = unread.first_items(into.size)
  into[..given.size].copy_from(given)
  given.size
}

test "a waiting record's key isn't made more often for a longer wait" {
  call = each(Call.all)
  made = keys_made_while_waiting(call, 100_000)
  expect keys_made_while_waiting(call, 1_000_000) == made
  expect 2 <= made <= 7
}
