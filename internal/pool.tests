test "read-ahead leaves the last buffer for a starving run" {
  var pool = Pool([5, 5], 3)
  expect pool.give(0) is not none and pool.give(0) is not none
  expect pool.give(0) is none
  expect pool.give(1) is not none

  // Run 1 starves again, so the buffer that it has just emptied is kept for it.
  pool.release(1)
  expect pool.give(0) is none
  expect pool.give(1) is not none
}

test "a finished run's buffer floats to another run" {
  var pool = Pool([1, 3], 2)
  buffer = pool.give(0)
  expect pool.give(1) is not none and pool.give(1) is none
  pool.release(0)
  expect pool.give(0) is none and pool.give(1) == buffer
}

test "a probe's buffer is spare when it ends, although older ones aren't" {
  var pool = Pool([1, 5], 3)
  pool.add_read(0)
  block = pool.give(0)
  probe = pool.offer(0)
  pool.start_probe(0)
  expect pool.give(1) is not none and pool.give(1) is none

  pool.end_probe(0)
  expect pool.oldest(0) == block and pool.give(0) is none and pool.give(1) == probe
}

test "no buffer is kept for a run that's probing, since it has one" {
  var pool = Pool([1, 5], 3)
  pool.start_probe(0)
  expect pool.oldest(0) is none and pool.is_probing(0)
  expect pool.give(1) is not none and pool.give(1) is not none and pool.give(1) is none
}

type RunNumber = Int where 0 <= it <= 2
type Step = give(RunNumber) | release(RunNumber)

test "chains are queues that never share a buffer" (steps: List<Step>) {
  var pool = Pool([9, 2, 30], 6), queues = List.filled(3, List<Size>())
  for step in steps {
    match step {
      :give(run) => if pool.give(run) is some(buffer) {
        expect buffer < 6 and not queues.flatten().has(buffer)
        queues[run].push(buffer)
      }
      :release(run) => if not queues[run].is_empty() {
        pool.release(run)
        _ = queues[run].remove(0)
      }
    }

    for run, queue in queues {
      expect pool.oldest(run) == queue.first()
      for at, buffer in queue { expect pool.after(run, buffer) == queue.get(at + 1) }
    }
  }
}
