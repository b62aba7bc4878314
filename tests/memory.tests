// The memory that merge_lists takes, when its records own memory and their sizes vary.

import forecast_merge { Setup, merge_lists }
import tasks

// Fails the test if the merge takes more bytes than this, beyond those of the lists.
fn merge_within(memory: Int, lists: [List<Text>], setup: Setup) {
  _ = tasks.isolated(
    limits: tasks.Limits { memory },
    () => merge_lists(lists, setup, line => line, _ => {}),
  )
}

test "a long first line doesn't multiply the memory that a merge takes" {
  var lists = List.filled(4, List<Text>.filled(1000, "short"))
  lists[0][0] = "a".repeat(100_000)
  setup = Setup { buffers: 8, block_records: 500, disk_read_ns: [100], record_ns: 1 }
  merge_within(4_000_000, lists, setup)
}
