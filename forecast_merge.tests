import keys { FakeKeys }

with Keys, KeyChecks = FakeKeys.new()

fn small_setup() -> Setup {
  Setup { buffers: 4, block_records: 2, disk_read_ns: [10, 10], record_ns: 1 }
}

fn slices_of<T: Ordered + Copy + Owned>(lists: [List<T>], setup: Setup) -> List<List<T>> {
  var slices = List<List<T>>()
  _ = merge_lists(lists, setup, record => record, slice => slices.push(slice.list()))
  slices
}

test "the output comes in sorted slices of a block or less" {
  expect slices_of<Int>([[1, 4, 7], [], [2, 3], [5, 6]], small_setup())
    == [[1, 2], [3, 4], [5, 6], [7]]
}

test "ties go by run number, and keep their order in a run" {
  lists: List<List<(Int, Text)>> = [[(1, "z"), (2, "y"), (2, "x")], [(1, "c"), (1, "b"), (2, "a")]]
  var labels = ""
  _ = merge_lists(
    lists,
    small_setup(),
    record => record.0,
    slice => {
      for record in slice { labels.add(record.1) }
    },
  )

  expect labels == "zcbyxa"
}

test "keys can be text, or the ends of their range" {
  expect slices_of<Text>([["ant", "cat"], ["bee"]], small_setup()) == [["ant", "bee"], ["cat"]]

  (low, high) = (Int.min_value(), Int.max_value())
  expect slices_of<Int>([[high], [low, high, high]], small_setup()) == [[low, high], [high, high]]
}

test "with no records, nothing is emitted and no time passes" {
  expect slices_of<Int>([[], []], small_setup()).is_empty()

  runs = List.filled(each(0, 2), Run { records: 0, disk: 0 })
  setup = Setup { ..small_setup(), buffers: 0 }
  report = merge(runs, setup, 0, n => n, (_, edit _) => panic("read"), _ => panic("emitted"))
  expect report == Report { forecasting: Timing {}, double_buffering: Timing {} }
}

test "a run that's out of order is refused, within a block or between two" {
  expect slices_of<Int>([[1], [2, 1]], small_setup()) fails Unsorted { run: 1, record: 1 }
  expect slices_of<Int>([[1, 3, 2]], small_setup()) fails Unsorted { run: 0, record: 2 }
  expect slices_of<F64>([[1.0], [0.0 / 0.0]], small_setup()) fails Unsorted { run: 1, record: 0 }
}

test "a NaN is refused even where an earlier part of the key puts it in order" {
  lists: List<List<(Int, F64)>> = [[(0, 1.0), (1, 0.0 / 0.0)], [(1, 2.0)]]
  expect slices_of(lists, small_setup()) fails Unsorted { run: 0, record: 1 }
}

test "a setup that can't work is refused" {
  expect slices_of<Int>([[1], [2]], Setup { ..small_setup(), buffers: 1 }) fails :too_few_buffers(2)
  expect slices_of<Int>([[1]], Setup { ..small_setup(), disk_read_ns: [] }) fails :no_such_disk(0)
}

test "room that the runs can't fill isn't allocated" {
  setup = Setup { ..small_setup(), buffers: 1 << 50, block_records: 1 << 50 }
  expect slices_of<Int>([[1, 3], [2]], setup).flatten() == [1, 2, 3]
}

data BadSector { first_record: Size }
data DiskFull {}

test "a failure of read or emit ends the merge" {
  runs = [Run { records: 99, disk: 0 }]
  expect merge(
    runs,
    small_setup(),
    0,
    n => n,
    (block, edit _) => {
      if block.first_record >= 20 { fail BadSector { first_record: block.first_record } }
    },
    _ => {},
  ) fails BadSector { first_record: 20 }

  expect merge(
    runs,
    small_setup(),
    0,
    n => n,
    (_, edit _) => {},
    _ => fail DiskFull {},
  ) fails DiskFull {}
}

test "failures say what's wrong" {
  expect "{Unsorted { run: 3, record: 7 }}" == "run 3 is out of order at record 7"
  expect "{SetupError.too_few_buffers(5)}" == "the merge needs at least 5 buffers, one for each run"
}

data Signed { number: Int, signer: keys.Key }

// This wouldn't compile if a parallel loop could see the records.
test "a record may hold a handle that has to stay on its thread" {
  signer = Keys.random()
  lists = List.filled_by(5, run => List.filled_by(600, n => Signed { number: 5 * n + run, signer }))
  setup = Setup { ..small_setup(), buffers: 10, block_records: 300 }
  var numbers = List<Int>()
  _ = merge_lists(
    lists,
    setup,
    record => record.number,
    slice => numbers.append(slice.map(record => record.number)),
  )
  expect numbers == List.filled_by(3000, n => n)
}
