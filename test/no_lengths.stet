// Merges runs with no lengths that are far larger than the memory it's allowed, in both ways of
// merging, and checks each record that comes out.

import forecast_merge { Report, Stream, merge_streams }
import tasks
import ./helpers/records { Checker, Record, block_records, disk_count, fill, number_at, setup_with }

fn merge_without_lengths(lengths: [Int]) -> Report {
  var checker = Checker<Int>.new(lengths.size), has_ended = List.filled(lengths.size, false)
  report = merge_streams(
    List.filled_by(lengths.size, run => Stream { disk: run % disk_count }),
    setup_with(lengths.size * 3 / 2),
    Record { key: -1, run: 0, position: 0 },
    record => record.key,
    (block, edit into) => {
      if has_ended[block.run] { panic("a run was read after its end") }
      fill(block, edit into, number_at)
      count = min(into.size, lengths[block.run] - block.first_record)
      has_ended[block.run] = count < into.size
      count
    },
    slice => checker.check_slice(slice, number_at),
  )

  checker.check_end(lengths)
  if has_ended.has(false) { panic("a run's end wasn't read") }
  report
}

fn check(lengths: [Int], memory: Int) {
  report = tasks.isolated(limits: tasks.Limits { memory }, () => merge_without_lengths(lengths))

  // Under a limit, parallel work stays on one core.
  if report != merge_without_lengths(lengths) { panic("the report depends on the number of cores") }
}

fn main() {
  // The pool takes 74 KB, and there are 20,000 blocks.
  check([10_000 * block_records, 0, 5_000_001, 7], 100_000)

  // The pool takes 11 MB, and the records 280 MB. Every other run is empty or ends on a full block.
  check(List.filled_by(600, run => run % 77 * block_records + run % 2 * 99), 14_000_000)
}
