// Times the last pass of a large external sort: 500 runs whose lengths vary tenfold, on 8 disks,
// with 750 buffers of 2,048 records.
//
//     last_pass keys|logs|names [DISK_READ_NS] [--no-lengths]
//
// The records are made up as they're read, so the program's memory is the merge's. The disks' speed
// decides how far ahead of the merge the pool is loaded. By default they just keep up with it.

import forecast_merge { Positive, Read, Run, Setup, Stream, merge, merge_streams }
import random

const run_count = 500
const disk_count = 8
const block_records = 2048

data Options { disk_read_ns: Positive, has_lengths: Bool }

// Draws a run's values at random from a range, but in rising order.
type Source { value: u64, mean_gap: u64, state: u64 }

// The gaps between sorted random numbers are exponential. These have a mean of 65,536.
const gaps: List<u32> = List.filled_by(1024, step => {
  u32((-65536.0 * ((F64(step) + 0.5) / 1024.0).ln()).to_int() else panic("a gap is finite"))
})

fn Source.new(run: Size, records: Size, from: u64, span: u64) -> Source {
  Source { value: from, mean_gap: span / u64(records), state: u64(run) *% 0x9e37_79b9_7f4a_7c15 }
}

inline fn Source.next(edit self) -> u64 {
  @state = @state *% 6_364_136_223_846_793_005 +% 1_442_695_040_888_963_407
  @value += (u64(gaps[Int(@state >> 54)]) * @mean_gap) >> 16
  @value
}

fn runs_of(total: Size) -> List<Run> {
  var rng = random.new(1)
  weights = List.filled_by(run_count, _ => rng.between(1000, 10_000))
  total_weight = weights.sum()
  List.filled_by(run_count, run => Run {
    records: total * weights[run] / total_weight,
    disk: run % disk_count,
  })
}

// Depends on the order of the values, so two builds can be compared by it.
fn mix(hash: u64, value: u64) -> u64 { hash.rotate_left(1) +% value }

// Also times `read` and `emit` without the merge, since no merge can be faster than those.
fn time_merge<T: Copy + Owned, K: Ordered + Copy + Owned>(
  runs: [Run],
  sources: [Source],
  options: Options,
  blank: T,
  key: pure fn(T) -> K,
  make: fn(edit Source, Size) -> T,
  digest: fn(T) -> u64,
) {
  setup = Setup {
    buffers: 750,
    block_records,
    disk_read_ns: List.filled(disk_count, options.disk_read_ns),
    record_ns: 20,
  }

  var unread = sources.list(), hash: u64 = 0
  start = Clock.monotonic()
  report = if options.has_lengths {
    merge(
      runs,
      setup,
      blank,
      key,
      (block, edit into) => fill(edit unread[block.run], block.run, edit into, make),
      slice => hash = hash_of(hash, slice, digest),
    )
  } else {
    merge_streams(
      runs.map(run => Stream { disk: run.disk }),
      setup,
      blank,
      key,
      (block, edit into) => {
        count = min(into.size, runs[block.run].records - block.first_record)
        fill(edit unread[block.run], block.run, edit into[..count], make)
        count
      },
      slice => hash = hash_of(hash, slice, digest),
    )
  }

  middle = Clock.monotonic()
  Console.print("{hash.hex(16)} {report}")

  var block = List.filled(block_records, blank)
  unread = sources.list()
  for number, run in runs {
    for _ in 0..run.records / block_records {
      fill(edit unread[number], number, edit block, make)
      hash = hash_of(hash, block, digest)
    }
  }

  alone = Clock.monotonic() - middle
  Log.line(
    "merged in {(middle - start).ms()} ms, read and emit alone {alone.ms()} ms ({hash % 10})"
  )
}

fn fill<T: Owned>(
  edit source: Source,
  run: Size,
  edit into: [T],
  make: fn(edit Source, Size) -> T,
) {
  var local = source
  for edit record in into { record = make(edit local, run) }
  source = local
}

fn hash_of<T>(start: u64, records: [T], digest: fn(T) -> u64) -> u64 {
  var hash = start
  for record in records { hash = mix(hash, digest(record)) }
  hash
}

fn time_keys(options: Options) {
  runs = runs_of(100_000_000)
  sources = List.filled_by(run_count, run => Source(run, runs[run].records, 0, 1 << 56))
  time_merge(runs, sources, options, u64(0), key => key, (edit from, _) => from.next(), n => n)
}

data LogRow { time_ms: Int, source: u32, level: u32, message: [u64; 6] }

// Each run covers three minutes and starts ten seconds after the last, so it overlaps 34 others.
// About eight rows share each millisecond, and there are 64 sources.
fn time_logs(options: Options) {
  runs = runs_of(40_000_000)
  sources = List.filled_by(run_count, run => {
    Source(run, runs[run].records, u64(run * 10_000 * 64) << 8, (180_000 * 64) << 8)
  })

  time_merge(
    runs,
    sources,
    options,
    LogRow { time_ms: 0, source: 0, level: 0, message: [0; 6] },
    row => (row.time_ms, row.source),
    (edit from, run) => {
      value = from.next()
      LogRow {
        time_ms: Int(value >> 14),
        source: u32((value >> 8) & 63),
        level: u32(run),
        message: [value; 6],
      }
    },
    row => row.message[5] +% u64(row.level),
  )
}

data NamedRow { name: Text, id: u64 }

// None of these starts with another, so names sort as the numbers that they're made from do.
const prefixes: List<Text> = [
  "a/", "accounts/archive/", "accounts/open/", "b/", "customers/asia/", "customers/europe/east/",
  "customers/europe/west/", "customers/us/", "events/2026-12/", "events/2027-01/", "items/",
  "orders/paid/", "orders/pending/", "sessions/", "users/", "www.example.com/",
]

// A name is a prefix and eight letters, so it has 10 to 30 bytes.
fn name_of(value: u64) -> Text {
  var letters = [Ascii('a'); 8]
  for place in 0..8 {
    letters[place] = Ascii('a' + u8((value >> (28 - 4 * place)) & 15))
  }

  prefixes[Int(min(value >> 32, 15))] + letters.as_str()
}

fn time_names(options: Options) {
  runs = runs_of(10_000_000)
  sources = List.filled_by(run_count, run => Source(run, runs[run].records, 0, 15 << 32))
  time_merge(
    runs,
    sources,
    options,
    NamedRow { name: "", id: 0 },
    row => row.name,
    (edit from, run) => NamedRow { name: name_of(from.next()), id: u64(run) },
    row => row.id +% u64(row.name.size) +% u64(row.name.bytes.last() else 0),
  )
}

fn main() -> u8 {
  var arguments = Env.args().map(argument => "{argument}")
  has_lengths = not arguments.has("--no-lengths")
  arguments.retain(argument => argument != "--no-lengths")
  read_ns = Positive.of((arguments.get(1) else "300000").to_int() else 0)
  match (arguments.first() else "", read_ns.map(ns => Options { disk_read_ns: ns, has_lengths })) {
    ("keys", some(options)) => time_keys(options)
    ("logs", some(options)) => time_logs(options)
    ("names", some(options)) => time_names(options)
    else => {
      Log.line("usage: last_pass keys|logs|names [DISK_READ_NS] [--no-lengths]")
      return 2
    }
  }

  0
}
