// Keeps the runs that have blocks left to read, in the order that they're forecast to empty.

import ./plan { Run }

// `last_key` is none until the run's first block has been read.
pub data Forecast<K: Owned> { last_key: K?, run: Size }

// The merge takes records in order of key and then of run, so runs empty in that order too.
fn empties_sooner<K: Ordered + Owned>(a: Forecast<K>, b: Forecast<K>) -> Bool {
  match (a.last_key, b.last_key) {
    (some(a_key), some(b_key)) if a_key != b_key => a_key < b_key
    (none, some(_)) => true
    (some(_), none) => false
    else => a.run < b.run
  }
}

// Each run with blocks left to read is in `candidates` or in `waiting`.
pub type Agenda<K: Ordered + Copy + Owned> {
  candidates: Heap<Forecast<K>>,     // The most urgent run of each free disk.
  waiting: List<Heap<Forecast<K>>>,  // Each disk's other runs.
}

// Every disk starts out free.
internal fn Agenda.new(runs: [Run], disks: Size) -> Agenda<K> {
  var waiting = List.filled_by(disks, _ => Heap<Forecast<K>>())
  for number, run in runs {
    if run.records > 0 {
      waiting[run.disk].push(Forecast { last_key: none, run: number }, empties_sooner)
    }
  }

  var agenda = Agenda<K> { candidates: Heap(), waiting }
  for disk in 0..disks { agenda.free_disk(disk) }
  agenda
}

// The most urgent run on a free disk.
internal fn Agenda.first(self) -> Size? { @candidates.peek()?.run }

// The first run's disk has begun to read it. `next` is the run's new forecast, or none if that was
// its last block.
internal fn Agenda.serve_first(edit self, disk: Size, take next: Forecast<K>?) {
  @candidates.pop(empties_sooner)
  if take next is some(forecast) { @waiting[disk].push(forecast, empties_sooner) }
}

internal fn Agenda.free_disk(edit self, disk: Size) {
  if @waiting[disk].pop(empties_sooner) is some(first) { @candidates.push(first, empties_sooner) }
}
