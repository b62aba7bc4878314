// The memory that a merge takes, when its records own memory and their sizes vary.

import forecast_merge { Run, Setup, merge, merge_lists }
import random
import sim
import tasks

// Fails the test if the merge takes more bytes than this, beyond those of the lists.
fn merge_within(memory: Int, lists: [List<Text>], setup: Setup) {
  _ = tasks.isolated(
    limits: tasks.Limits { memory },
    () => merge_lists(lists, setup, line => line, _ => {}),
  )
}

fn short_lines(count: Size) -> List<Text> { List.filled_by(count, number => number.zero_pad(4)) }

test "a long first line doesn't multiply the memory that a merge takes" {
  var lists = List.filled(4, short_lines(1000))
  lists[0][0].add("x".repeat(100_000))
  setup = Setup { buffers: 8, block_records: 500, disk_read_ns: [100], record_ns: 1 }
  merge_within(4_000_000, lists, setup)
}

// A short line takes less than this, with its place in a list.
const line_bytes = 64

// For the lists that have an item for each run or buffer, and for the keys of short lines.
const bookkeeping_bytes = 1_000_000

// It may be in a buffer and in the output, and its key may be in each structure that orders runs.
const copies_in_use = 24

test "wherever a long line is, the buffers only take what lines of average size would" (seed: Int) {
  var rng = random.new(seed)
  is_by_window = each(false, true)
  var lists = List.filled_by(if is_by_window { 6 } else { 1 + rng.below(4) }, _ => {
    short_lines(300 + rng.below(600))
  })

  lists.insert(rng.below(lists.size + 1), short_lines(rng.below(3)))
  setup = Setup {
    buffers: lists.size + 3 + rng.below(20),
    block_records: if is_by_window { 256 + rng.below(600) } else { 1 + rng.below(60) },
    disk_read_ns: List.filled(4, 100),
    record_ns: rng.below(3),
  }

  // The ends of the lists are the likeliest to be singled out.
  long_bytes = 200_000
  filled = List.filled_by(lists.size, run => run).filter(run => not lists[run].is_empty())
  edit list = lists[filled[each(0, rng.below(filled.size), filled.size - 1)]]
  list[each(0, rng.below(list.size), list.size - 1)].add("x".repeat(long_bytes))

  room = (setup.buffers + 1) * setup.block_records
  average_bytes = line_bytes + long_bytes / lists.sum(lines => lines.size)
  merge_within(room * average_bytes + copies_in_use * long_bytes + bookkeeping_bytes, lists, setup)
}

type Filling = assigned | in_place

// Merges 10 runs in 13 MiB, when about one line in 1,000 has 100 KB.
fn merge_filled(lines: Size, filling: Filling) {
  setup = Setup { buffers: 20, block_records: 1024, disk_read_ns: [100_000], record_ns: 50 }
  _ = tasks.isolated(
    limits: tasks.Limits { memory: 13 << 20 },
    () => merge(
      List.filled(10, Run { records: lines, disk: 0 }),
      setup,
      "",
      line => line,
      (block, edit into) => fill(block, edit into, filling),
      _ => {},
    ),
  )
}

fn fill(block: forecast_merge.Read, edit into: [Text], filling: Filling) {
  var rng = random.new(block.start_ns)
  for index, edit line in into {
    var next = (block.first_record + index).zero_pad(7)
    if rng.below(1000) == 0 { next.add("x".repeat(100_000)) }
    match filling {
      :assigned => line = next
      :in_place => {
        line.clear()
        line.add(next)
      }
    }
  }
}

test "longer runs take no more memory if the reader assigns each line" {
  set_time_limit(120s)
  merge_filled(each(100_000, 1_000_000), :assigned)
}

test "a reader that refills its lines in place keeps their room, as README.md warns" {
  sim.allow_panics(1)
  expect merge_filled(100_000, :in_place) fails tasks.StopReport { reason: :memory, .. }
}
