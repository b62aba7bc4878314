// Rules of a merge's reads and its output that need no model.

import forecast_merge { Setup, merge_lists }
import random
import ./cases { observe, random_case }

test "each record is read once, and no disk does two reads at a time" (seed: Int) {
  case = random_case(seed)
  var next_record = case.runs.map(_ => 0), free_ns = case.setup.disk_read_ns.map(_ => 0)
  for read in observe(case).reads {
    disk = case.runs[read.run].disk
    expect read.first_record == next_record[read.run] and read.start_ns >= free_ns[disk]
    next_record[read.run] += read.records
    free_ns[disk] = read.end_ns
  }

  expect next_record == case.runs.map(run => Int(run.records))
}

test "hundreds of runs finish with one buffer each, however uneven the disks" {
  var rng = random.new(7), output = List<Int>()
  lists = List.filled_by(300, _ => List.filled_by(rng.below(40), _ => rng.below(999)).sorted())
  setup = Setup { buffers: 300, block_records: 3, disk_read_ns: [1, 1, 5000], record_ns: 2 }
  _ = merge_lists(lists, setup, n => n, slice => output.extend(slice))
  expect output == lists.flatten().sorted()
}

test "any runs are either merged or refused for a real fault" (lists: List<List<u8>>) {
  var output = List<u8>()
  setup = Setup { buffers: lists.size + 1, block_records: 2, disk_read_ns: [3, 4], record_ns: 1 }
  _ = merge_lists(
    lists,
    setup,
    n => n,
    slice => output.extend(slice),
  ) catch forecast_merge.Unsorted(e) {
    expect lists[e.run][e.record] < lists[e.run][e.record - 1] and output.is_sorted()
    return
  }

  expect lists.all(list => list.is_sorted()) and output == lists.flatten().sorted()
}

test "every slice has from one record to a block's worth" (seed: Int) {
  case = random_case(seed)
  var sizes = List<Size>()
  _ = merge_lists(case.records, case.setup, record => record.key, slice => sizes.push(slice.size))
  expect sizes.all(size => 1 <= size <= case.setup.block_records)
}
