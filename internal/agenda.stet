// Keeps the runs that have reads left, in the order that they're forecast to empty.

import ./extent { Extent }

// `last_key` is none until the run's first block has been read.
pub data Forecast<K: Owned> { last_key: K?, run: Size }

// The merge takes records in order of key and then of run, so runs empty in that order too.
fn empties_sooner<K: Ordered + Owned>(a: Forecast<K>, b: Forecast<K>) -> Bool {
  match (a.last_key, b.last_key) {
    (some(a_key), some(b_key)) if a_key != b_key => a_key < b_key
    (none, some(_)) => true
    (some(_), none) => false
    else => a.run < b.run
  }
}

// The rule that `empties_sooner` has to follow. A run that has loaded nothing comes first.
internal spec fn is_sooner<K: Ordered + Owned>(a: Forecast<K>, b: Forecast<K>) -> Bool {
  a_key = a.last_key else return b.last_key is not none or a.run < b.run
  b.last_key is some(b_key) and (a_key < b_key or (a_key == b_key and a.run < b.run))
}

type Queue<K: Ordered + Copy + Owned> { heap: Heap<Forecast<K>> = Heap() }
  claim is_heap(@heap.items(), empties_sooner)
  claim every forecast in @heap.items() { @heap.items().count_of(forecast) == 1 }

spec fn Queue.has(self, forecast: Forecast<K>) -> Bool {
  opaque

  @heap.items().has(forecast)
}

fn Queue.new() -> Queue<K> {
  claim every forecast: Forecast<K> { not result.has(forecast) }

  Queue {}
}

fn Queue.first(self) -> read Forecast<K>? {
  claim if result is some(first) { @has(first) }
  claim every other: Forecast<K> {
    if @has(other) { result is some(first) and not is_sooner(other, first) }
  }

  @heap.peek()
}

fn Queue.push(edit self, take forecast: Forecast<K>) {
  proved require not @has(forecast)
  claim every other: Forecast<K> { @has(other) == ((old self).has(other) or other == forecast) }

  @heap.push(forecast, empties_sooner)
}

fn Queue.pop(edit self) -> Forecast<K>? {
  claim result == (old self).first()
  claim every other: Forecast<K> { @has(other) == ((old self).has(other) and other != result) }

  @heap.pop(empties_sooner)
}

pub type Agenda<K: Ordered + Copy + Owned> {
  candidates: Queue<K>,  // The most urgent run of each free disk that isn't barred.
  waiting: List<Queue<K>>,  // Each disk's other runs.
  pub readonly is_free_but_barred: List<Bool>,  // For each disk. See `Quota.bars`.
  pub readonly runs: ProofOnly<List<Extent>>,
  pub readonly forecasts: ProofOnly<List<Forecast<K>?>>,  // None for a run with nothing to read.
  pub readonly is_free: ProofOnly<List<Bool>>,            // For each disk.
}
  claim @forecasts.size == @runs.size and @is_free.size == @waiting.size
  claim @is_free_but_barred.size == @waiting.size
  claim every disk, is_out in @is_free_but_barred { @is_free[disk] or not is_out }
  claim every run in @runs { run.disk < @waiting.size }
  claim every run, entry in @forecasts {
    if entry is some(forecast) { forecast.run == run }
  }
  // Each run with reads left is in one queue, and nothing else is in any.
  claim every forecast: Forecast<K> {
    if @candidates.has(forecast) {
      is_current(forecast, @forecasts)
        and @is_free[@runs[forecast.run].disk]
        and not @is_free_but_barred[@runs[forecast.run].disk]
    }
  }
  claim every disk, queue in @waiting {
    every forecast: Forecast<K> {
      queue.has(forecast)
        == (is_current(forecast, @forecasts)
          and @runs[forecast.run].disk == disk
          and not @candidates.has(forecast))
    }
  }
  // On a disk that's in the choice, a run only waits behind a more urgent one.
  claim every run, entry in @forecasts {
    if entry is some(forecast)
        and @is_free[@runs[run].disk]
        and not @is_free_but_barred[@runs[run].disk] {
      any first: Forecast<K> {
        @candidates.has(first)
          and @runs[first.run].disk == @runs[run].disk
          and not is_sooner(forecast, first)
      }
    }
  }
  claim every a: Forecast<K> {
    every b: Forecast<K> {
      if @candidates.has(a) and @candidates.has(b) and @runs[a.run].disk == @runs[b.run].disk {
        a == b
      }
    }
  }

spec fn is_current<K: Ordered + Owned>(forecast: Forecast<K>, forecasts: [Forecast<K>?]) -> Bool {
  forecast.run < forecasts.size and forecasts[forecast.run] == forecast
}

internal spec fn Agenda.is_in_choice(self, disk: Size) -> Bool {
  disk < @is_free.size and @is_free[disk] and not @is_free_but_barred[disk]
}

// Every disk starts out free.
internal fn Agenda.new(runs: [Extent], disks: Size) -> Agenda<K> {
  proved require every run in runs { run.disk < disks }
  claim result.runs == runs
    and result.is_free.size == disks
    and every disk in 0..disks { result.is_in_choice(disk) }
  claim every number, run in runs {
    result.forecasts[number]
      == if run.needs_reading() { Forecast<K> { last_key: none, run: number } } else { none }
  }

  spec forecasts = range_list(0, runs.size)
    .map(run => if runs[run].needs_reading() { Forecast<K> { last_key: none, run } } else { none })
  var waiting = List.filled(disks, Queue<K>.new())
  for number, run in runs {
    invariant every disk, queue in waiting {
      every forecast: Forecast<K> {
        queue.has(forecast)
          == (forecast.run < number
            and is_current(forecast, forecasts)
            and runs[forecast.run].disk == disk)
      }
    }

    if run.needs_reading() {
      waiting[run.disk].push(Forecast { last_key: none, run: number })
    }
  }

  var agenda = Agenda<K> {
    candidates: Queue<K>.new(),
    waiting,
    is_free_but_barred: List.filled(disks, false),
    runs: proof_only(runs),
    forecasts: proof_only(forecasts),
    is_free: proof_only(List.filled(disks, false)),
  }

  for disk in 0..disks {
    invariant agenda.runs == runs and agenda.forecasts == forecasts and agenda.is_free.size == disks
    invariant every other, is_free in agenda.is_free { is_free == (other < disk) }

    agenda.free_disk(disk)
  }

  agenda
}

// The most urgent run on a free disk that isn't barred.
internal fn Agenda.first(self) -> Size? {
  claim if result is some(run) {
    run < @runs.size and @is_in_choice(@runs[run].disk) and @forecasts[run] is not none
  }

  claim every run, entry in @forecasts {
    if entry is some(other) and @is_in_choice(@runs[run].disk) {
      result is some(first)
        and @forecasts[first] is some(forecast)
        and (first == run or is_sooner(forecast, other))
    }
  }

  @candidates.first()?.run
}

// The first run's disk has begun to read it. `next` is the run's new forecast, or none if that was
// its last read.
internal fn Agenda.serve_first(edit self, disk: Size, take next: Forecast<K>?) {
  proved require @first() is some(run)
    and @runs[run].disk == disk
    and if next is some(forecast) { forecast.run == run }
  claim @runs == old @runs and @is_free == (old @is_free).with_item_at(disk, false)
  claim @is_free_but_barred == old @is_free_but_barred
  claim (old self).first() is some(run) and @forecasts == (old @forecasts).with_item_at(run, next)

  spec served = @first() else 0
  _ = @candidates.pop()
  @is_free = proof_only(@is_free.with_item_at(disk, false))
  @forecasts = proof_only(@forecasts.with_item_at(served, next))
  if take next is some(forecast) { @waiting[disk].push(forecast) }
}

internal fn Agenda.free_disk(edit self, disk: Size) {
  proved require disk < @is_free.size and not @is_free[disk]
  claim @runs == old @runs and @forecasts == old @forecasts
  claim @is_free == (old @is_free).with_item_at(disk, true)
  claim @is_free_but_barred == old @is_free_but_barred

  if @waiting[disk].pop() is some(first) { @candidates.push(first) }
  @is_free = proof_only(@is_free.with_item_at(disk, true))
}

// The disk has finished its read, but the limit keeps it out of the choice.
internal fn Agenda.free_barred_disk(edit self, disk: Size) {
  proved require disk < @is_free.size and not @is_free[disk]
  claim @runs == old @runs and @forecasts == old @forecasts
  claim @is_free == (old @is_free).with_item_at(disk, true)
  claim @is_free_but_barred == (old @is_free_but_barred).with_item_at(disk, true)

  @is_free_but_barred[disk] = true
  @is_free = proof_only(@is_free.with_item_at(disk, true))
}

// Puts a free disk that was barred back in the choice.
internal fn Agenda.readmit(edit self, disk: Size) {
  proved require disk < @is_free.size and @is_free_but_barred[disk]
  claim @runs == old @runs and @forecasts == old @forecasts and @is_free == old @is_free
  claim @is_free_but_barred == (old @is_free_but_barred).with_item_at(disk, false)

  if @waiting[disk].pop() is some(first) { @candidates.push(first) }
  @is_free_but_barred[disk] = false
}
