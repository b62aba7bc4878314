// What the forecaster's claims say of its clock, its disks and its starving runs.

part of forecast

// Each read starts once and ends once. If it doesn't leave one fewer to make, it fills a buffer.
internal spec fn Forecaster.steps_left(self) -> Int {
  claim result >= 0

  2 * (@pool.reads_left().sum() + @pool.unchained()) + @busy_disks.size
}

internal spec fn Forecaster.job(self) -> Job { Job { runs: @runs, setup: @setup } }

internal spec fn Forecaster.latest_ns(self) -> Int {
  @job().latest_ns(@pool.reads_left(), @job().work_left_ns(@timing))
}

internal spec fn Forecaster.only_time_passed(self, before: Forecaster<K>) -> Bool {
  @pool.has_same_chains(before.pool)
    and @agenda.forecasts == before.agenda.forecasts
    and @busy_disks.size <= before.busy_disks.size
    and @free_ns == before.free_ns
}

internal spec fn Forecaster.only_counted(self, before: Forecaster<K>) -> Bool {
  identical(@pool, before.pool) and identical(@agenda, before.agenda) and @now_ns == before.now_ns
}

spec fn lists_busy_disks(heap: [BusyDisk], is_free: [Bool], free_ns: [Int]) -> Bool {
  is_free.size == free_ns.size
    and is_heap(heap, finishes_sooner)
    and (every busy in heap {
      busy.disk < free_ns.size
        and not is_free[busy.disk]
        and busy.until_ns == free_ns[busy.disk]
        and heap.count_of(busy) == 1
    })
    and every disk, until_ns in free_ns {
      is_free[disk] or any busy in heap { busy.disk == disk and busy.until_ns == until_ns }
    }
}

// Whether each run that's probing is listed for its disk, which is busy, and nothing else is
// listed.
spec fn lists_probes(probes: [Size?], probing: [Bool], runs: [Extent], is_free: [Bool]) -> Bool {
  probes.size == is_free.size
    and probing.size == runs.size
    and (every run, file in runs {
      file.disk < probes.size and probing[run] == (probes[file.disk] == run)
    })
    and every disk, entry in probes {
      if entry is some(run) {
        run < runs.size and runs[run].disk == disk and not is_free[disk]
      }
    }
}

// A run with reads left and no buffer has either loaded nothing, or is the most urgent of all.
spec fn starving_runs_come_first<K: Ordered + Owned>(
  forecasts: [Forecast<K>?],
  held: [List<Size>],
) -> Bool {
  held.size == forecasts.size and every run, entry in forecasts {
    if entry is some(forecast) {
      if forecast.last_key is none {
        held[run].is_empty()
      } else {
        not held[run].is_empty() or every other_run, other_entry in forecasts {
          if other_run != run and other_entry is some(other) { is_sooner(forecast, other) }
        }
      }
    }
  }
}

spec fn has_limit_of(setup: Setup, runs: [Extent], pool: Pool) -> Bool {
  quota = pool.quota else return setup.max_buffers_per_disk is none
  quota.limit == setup.max_buffers_per_disk and quota.is_for(runs, setup.disk_read_ns.size)
}

spec fn lists_barred_disks(is_free_but_barred: [Bool], is_free: [Bool], pool: Pool) -> Bool {
  is_free_but_barred.size == is_free.size
    and (if pool.quota is some(quota) { quota.disk_count() == is_free.size })
    and every disk, is_out in is_free_but_barred { is_out == (is_free[disk] and pool.bars(disk)) }
}

// The agenda chooses among whole disks. That's enough, since a disk's starving runs come first.
proof fn first_keeps_to_limit<K: Ordered + Copy + Owned>(forecaster: Forecaster<K>) {
  claim every run, file in forecaster.runs {
    if forecaster.can_read(run) { forecaster.agenda.is_in_choice(file.disk) }
  }

  claim if forecaster.agenda.first() is some(run) {
    forecaster.can_read(run) and forecaster.pool.has_room_for(run)
  }

  if forecaster.pool.quota is some(counts) {
    prove every disk in 0..counts.disk_count() {
      counts.bars(disk) == (counts.is_at_limit(disk) and not counts.has_starving_run(disk))
    } by {
      quota.bars_by_the_rule(counts, disk)
    }
  }
}
