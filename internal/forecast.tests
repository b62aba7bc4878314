import ./supply { Supply }

// Each block has one record, so a run is just the last keys of its blocks.
data Case { keys: List<List<Int>>, disks: List<Size>, disk_read_ns: List<Positive>, buffers: Size }

type Positive = plan.Positive

// Empties blocks of the given runs, 100 ns apart. Returns each read's run and starting time.
fn reads_in(case: Case, emptied: [Size]) -> List<(Int, Int)> {
  runs =
    List.filled_by(case.keys.size, n => Extent { records: case.keys[n].size, disk: case.disks[n] })
  setup = Setup {
    buffers: case.buffers,
    block_records: 1,
    disk_read_ns: case.disk_read_ns,
    record_ns: 100,
  }

  var reads = List<(Int, Int)>()
  var supply = Supply<Int, Int>.start(
    runs,
    setup,
    count => List.filled(count, 0),
    n => n,
    (read, edit into) => load(edit reads, case, read, edit into),
  )
  for done, run in emptied {
    supply.empty_block(
      run,
      done + 1,
      n => n,
      (read, edit into) => load(edit reads, case, read, edit into),
    )
  }

  reads
}

fn load(edit reads: List<(Int, Int)>, case: Case, read: Read, edit into: [Int]) -> Size {
  reads.push((read.run, read.start_ns))
  into[0] = case.keys[read.run][read.first_record]
  1
}

test "the spare buffer goes to the run with the smallest last key, and then the lowest number" {
  keys: List<List<Int>> = [[5, 9], [3, 9], [3, 9]]
  case = Case { keys, disks: [0, 0, 0], disk_read_ns: [10], buffers: 4 }
  expect reads_in(case, [1, 2]) == [(0, 0), (1, 10), (2, 20), (1, 30), (2, 130), (0, 230)]
}

test "disks that finish together compete for the spare buffer by forecast" {
  case = Case { keys: [[5, 9], [3, 9]], disks: [0, 1], disk_read_ns: [10, 10], buffers: 3 }
  expect reads_in(case, []) == [(0, 0), (1, 0), (1, 10)]
}

test "a more urgent run is passed over while its disk is busy" {
  keys: List<List<Int>> = [[1, 2, 3], [8, 9]]
  case = Case { keys, disks: [0, 1], disk_read_ns: [10, 15], buffers: 4 }
  expect reads_in(case, []) == [(0, 0), (1, 0), (0, 10), (1, 15)]
}

test "a fast disk doesn't take the buffer of a run that's starving behind a slow one" {
  keys: List<List<Int>> = [[1, 2, 3], [4], [5]]
  case = Case { keys, disks: [0, 1, 1], disk_read_ns: [1, 50], buffers: 3 }
  expect reads_in(case, []) == [(0, 0), (1, 0), (2, 50)]
}
