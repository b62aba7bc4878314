// Times real merges of 8-byte keys, beside a plain merge with the standard Heap.

import forecast_merge { Setup, merge_lists }
import random

const total_records = 50_000_000

fn sorted_runs(count: Size, max_gap: Int) -> List<List<u64>> {
  var rng = random.new(1)
  List.filled_by(count, _ => {
    var key: u64 = 0
    List.filled_by(total_records / count, _ => {
      key += u64(rng.below(max_gap + 1))
      key
    })
  })
}

// Depends on the order of the keys, so the two merges can be compared by it.
fn mix(hash: u64, key: u64) -> u64 { hash *% 31 +% key }

fn forecasting_merge(runs: [List<u64>]) -> u64 {
  setup = Setup {
    buffers: 2 * runs.size,
    block_records: 4096,
    disk_read_ns: List.filled(4, 300_000),
    record_ns: 20,
  }

  var hash: u64 = 0
  _ = merge_lists(
    runs,
    setup,
    key => key,
    slice => {
      for key in slice { hash = mix(hash, key) }
    },
  )

  hash
}

data Head { key: u64, run: Size, at: Size }

fn is_before(a: Head, b: Head) -> Bool { (a.key, a.run) < (b.key, b.run) }

fn heap_merge(runs: [List<u64>]) -> u64 {
  heads = List.filled_by(runs.size, run => Head { key: runs[run][0], run, at: 0 })
  var heap = Heap.of(heads, is_before), hash: u64 = 0
  while heap.peek() is some(head) {
    hash = mix(hash, head.key)
    if runs[head.run].get(head.at + 1) is some(key) {
      heap.replace_first(Head { key, run: head.run, at: head.at + 1 }, is_before)
    } else {
      heap.pop(is_before)
    }
  }

  hash
}

fn per_record(time: Duration) -> Text {
  "{(time.float_seconds() * 1e9 / F64(total_records)).to_fixed(1)} ns"
}

fn main() {
  for (count, max_gap) in [
    (8, 1_000_000),
    (100, 1_000_000),
    (500, 1_000_000),
    (500, 1),
    (5000, 1_000_000),
  ] {
    runs = sorted_runs(count, max_gap)
    start = Clock.monotonic()
    hash = forecasting_merge(runs)
    middle = Clock.monotonic()
    if heap_merge(runs) != hash { panic("the two merges disagree") }
    end = Clock.monotonic()
    Console.print(
      "{count} runs, gaps up to {max_gap}: {per_record(middle - start)} a record, Heap {per_record(end - middle)}"
    )
  }
}
