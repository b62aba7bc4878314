// Merging by windows has to look just like merging by records, which tests/ compares with a model.

import random
import ./by_record
import ./timing { Timing }

data Record<K> { key: K, run: Size, position: Size }

data Case {
  keys: List<List<Int>>,
  runs: List<Extent>,
  setup: Setup,
  tuning: Tuning,
  counts_keys: Bool = false,
}

// All that a caller can observe. A slice is given as its records' runs and positions.
type Event =
  | block_read(Read)
  | emitted(List<(Int, Int)>)
  | refused(Unsorted)
  | timed(Timing, Timing)

data Broken {}

port Observer {
  note(take event: Event) fails Broken
}

type Journal { events: List<Event> = [], failing_event: Size? = none }

Journal is Observer {
  fn note(edit self, take event: Event) fails Broken {
    @events.push(event)
    if @events.size - 1 == @failing_event { fail Broken {} }
  }
}

// A key function can't count its own calls, but a test can see those of a port.
port Counter {
  count(run: Size, position: Size) pure -> Bool
}

type Witness {}

Witness is Counter {
  fn count(self, _run: Size, _position: Size) -> Bool { true }
}

with Counter = Witness {}

fn counted_key<K: Copy + Owned>(case: Case, record: Record<K>) -> K {
  if case.counts_keys and not Counter.count(record.run, record.position) {
    panic("the answer is only used so that the call is made")
  }

  record.key
}

type Method = windows | records

// `key_of` turns the case's numbers into keys, and has to keep their order.
fn events_of<K: Ordered + Copy + Owned>(
  method: Method,
  case: Case,
  key_of: fn(Int, Size) -> K,
) -> List<Event> {
  var journal = Journal {}
  with Observer = edit journal {
    merge_observed(method, case, key_of) catch Unsorted(e) { Observer.note(:refused(e)) }
  }

  journal.events
}

fn merge_observed<K: Ordered + Copy + Owned>(
  method: Method,
  case: Case,
  key_of: fn(Int, Size) -> K,
) {
  blank = Record<K> { key: key_of(0, 0), run: 0, position: 0 }
  setup = case.setup.fitted_to_extents(case.runs)
  var supply = Supply<Record<K>, K>.start(
    case.runs,
    setup,
    count => List.filled(count, blank),
    record => counted_key(case, record),
    (block, edit into) => read_block(case, block, edit into, key_of),
  )

  match method {
    :windows => _ = merge(
      edit supply,
      case.tuning,
      count => List.filled(count, blank),
      record => counted_key(case, record),
      (block, edit into) => read_block(case, block, edit into, key_of),
      note_slice,
    )
    :records => _ = by_record.merge(
      edit supply,
      count => List.filled(count, blank),
      record => counted_key(case, record),
      (block, edit into) => read_block(case, block, edit into, key_of),
      note_slice,
    )
  }

  Observer.note(:timed(supply.forecaster.timing, supply.baseline.timing))
}

fn read_block<K: Owned>(
  case: Case,
  block: Read,
  edit into: [Record<K>],
  key_of: fn(Int, Size) -> K,
) -> Size {
  Observer.note(:block_read(block))
  count = min(into.size, case.keys[block.run].size - block.first_record)
  for index, edit record in into[..count] {
    position = block.first_record + index
    record = Record {
      key: key_of(case.keys[block.run][position], block.run),
      run: block.run,
      position,
    }
  }

  count
}

fn note_slice<K: Owned>(slice: [Record<K>]) {
  Observer.note(:emitted(slice.map(record => (Int(record.run), Int(record.position)))))
}

fn expect_same<K: Ordered + Copy + Owned>(case: Case, key_of: fn(Int, Size) -> K) {
  expect events_of(:windows, case, key_of) == events_of(:records, case, key_of)
}

// Runs may be empty, overlap or not, and have anything from one key to no ties. Parts may be tiny.
fn random_case(seed: Int, most_runs: Int, most_records: Int) -> Case {
  var rng = random.new(seed)
  spread = 1 << rng.below(12)
  stagger = rng.below(3) * rng.below(spread)
  keys = List.filled_by(rng.below(most_runs + 1), run => {
    lowest = stagger * (if seed % 2 == 0 { run } else { rng.below(4) })
    List.filled_by(rng.below(most_records + 1), _ => lowest + rng.below(spread)).sorted()
  })

  disk_read_ns = List.filled_by(1 + rng.below(4), _ => plan.Positive(1 + rng.below(40)))
  runs = keys.map(run => Extent { records: run.size, disk: rng.below(disk_read_ns.size) })
  setup = Setup {
    buffers: runs.count(run => run.records > 0) + rng.below(1 << rng.below(10)),
    block_records: 1 + rng.below(1 << rng.below(6)),
    disk_read_ns,
    record_ns: rng.below(4),
  }

  tuning = Tuning { round_records: 1 + rng.below(1 << rng.below(13)), least_part_records: 1 }

  Case { keys, runs, setup, tuning }
}

test "every read, slice and time is the same, and in the same order" (seed: Int) {
  expect_same(random_case(seed, 12, 80), (n, _) => n)
}

test "they are also the same for a fixed set of cases" {
  for seed in 0..300 { expect_same(random_case(seed, 12, 80), (n, _) => n) }
}

// Leaves out the lengths of all the runs, or of about half.
fn without_lengths(take case: Case, seed: Int) -> Case {
  var rng = random.new(seed)
  is_mixed = rng.below(2) == 0
  for edit run in case.runs {
    if is_mixed and rng.below(2) == 0 { continue }
    if run.records == 0 { case.setup.buffers += 1 }
    run = Extent { records: 0, disk: run.disk, end: :open }
  }

  case
}

test "they are the same when lengths are missing" (seed: Int) {
  expect_same(without_lengths(random_case(seed, 12, 80), seed), (n, _) => n)
}

test "they are the same for a fixed set of cases with lengths missing" {
  set_time_limit(120s)
  for seed in 0..300 {
    expect_same(without_lengths(random_case(seed, 12, 80), seed), (n, _) => n)
  }

  for seed in 0..8 {
    expect_same(without_lengths(random_case(seed, 400, 24), seed), (n, _) => n)
  }
}

test "they are the same when each disk's buffers are limited" (seed: Int, limit: u8) {
  set_time_limit(120s)
  var case = random_case(seed, 12, 80)
  case.setup.max_buffers_per_disk = 1 + Int(limit) % 16
  expect_same(case, (n, _) => n)
  expect_same(without_lengths(case, seed), (n, _) => n)
}

test "they are the same with hundreds of runs" {
  set_time_limit(120s)
  for seed in 0..24 { expect_same(random_case(seed, 400, 24), (n, _) => n) }
}

test "they are the same for text, tuples, and zeros that tie despite their signs" {
  set_time_limit(120s)
  case = random_case(each(0..8), each(12, 300), 30)
  expect_same(case, (n, _) => "shared/prefix/{(n / 3).zero_pad(9)}{"z".repeat(n % 3)}")
  expect_same(case, (n, _) => (n / 8, u8(n % 8)))
  expect_same(case, (n, run) => F64(n / 4) * (if n < 4 and run % 2 == 0 { -1.0 } else { 1.0 }))
}

test "a run that's out of order is refused at the same point" (seed: Int, place: u8) {
  var case = random_case(seed, 12, 80)
  edit keys = case.keys.last_where(run => run.size > 1) else return
  at = 1 + place % (keys.size - 1)
  keys[at] = keys[at - 1] - 1
  expect events_of(:windows, case, (n, _) => n).last() is some(:refused(_))
  expect_same(case, (n, _) => n)
}

test "a read or an emit that fails is the last call, and its failure is passed on" (
  seed: Int,
  pick: u16,
) {
  case = random_case(seed, 12, 80)
  calls = events_of(:records, case, (n, _) => n).filter(event => event is not :timed(_, _))
  if calls.is_empty() { return }

  last = Int(pick) % calls.size
  for method in Method.all {
    var journal = Journal { failing_event: last }
    with Observer = edit journal {
      expect merge_observed(method, case, (n, _) => n) fails Broken {}
    }

    expect journal.events == calls[..=last]
  }
}

// The most times that any one record's key is made.
fn most_keys_made(method: Method, case: Case) -> Int {
  before = Counter.count.calls.size
  _ = events_of(method, Case { ..case, counts_keys: true }, (n, _) => n)
  var made = Map<(Size, Size), Int>()
  for call in Counter.count.calls[before..] { made.increment((call.args.run, call.args.position)) }
  made.values().max() else 0
}

test "no record's key is made more than seven times, however long it waits" (seed: Int) {
  set_time_limit(120s)
  var case = random_case(seed, 8, 200), rng = random.new(~seed)
  case.setup.block_records = 1 + rng.below(1 << rng.below(8))

  // Some runs are far quieter than others.
  for run, edit keys in case.keys {
    one_in = 1 << rng.below(6)
    keys.retain(_ => rng.below(one_in) == 0)
    case.runs[run].records = keys.size
  }

  for method in Method.all {
    expect most_keys_made(method, case) <= 7
    expect most_keys_made(method, without_lengths(case, seed)) <= 7
  }
}

test "a pool that holds more blocks than a window takes is merged in several" {
  spread = each(1, 7, 100_000)
  keys = List.filled_by(3, run => List.filled_by(900, n => (n * (run + 1)) * spread / 900))
  runs = keys.map(run => Extent { records: run.size, disk: 0 })
  setup = Setup { buffers: 2000, block_records: 2, disk_read_ns: [1], record_ns: 900 }
  expect_same(Case { keys, runs, setup, tuning: Tuning {} }, (n, _) => n)
}

test "windows suit long blocks, unless the runs are very few, or outnumber a window's records" {
  setup = Setup { buffers: 750, block_records: 2048, disk_read_ns: List.filled(8, 1), record_ns: 1 }
  long = Extent { records: 100_000, disk: 0 }
  expect suits(List.filled(500, long), setup)
  expect not suits(List.filled(500, long), Setup { ..setup, block_records: 16 })
  expect not suits(List.filled(5000, long), Setup { ..setup, buffers: 5000 })
  expect not suits(List.filled(9, Extent { records: 9, disk: 0 }), setup)
  expect not suits(List.filled(500, long), Setup { ..setup, buffers: 1 << 21 })
  expect not suits([long, long], setup) and not suits([], setup)
}

test "one run that's still open may outweigh any number that have ended" {
  setup = Setup { buffers: 750, block_records: 2048, disk_read_ns: List.filled(8, 1), record_ns: 1 }
  short = List.filled(499, Extent { records: 9, disk: 0 })
  expect suits(short + [Extent { records: 2048, disk: 0, end: :open }], setup)
  expect not suits(short + [Extent { records: 2048, disk: 0, end: :probed }], setup)
}

test "windows don't suit a limit that leaves a disk little room to read ahead" {
  runs = List.filled_by(480, run => Extent { records: 100_000, disk: run % 8 })
  setup = Setup { buffers: 960, block_records: 256, disk_read_ns: List.filled(8, 1), record_ns: 1 }
  expect not suits(runs, Setup { ..setup, max_buffers_per_disk: Positive(each(1, 60, 61)) })
  expect suits(runs, Setup { ..setup, max_buffers_per_disk: Positive(each(70, Int.max_value())) })
}
