// Gathers the output into slices of one size.

import ./history { Seen, all_seen }

// How many records ahead to prefetch. The processor can't follow hundreds of streams.
const prefetch_distance = 32

// Every call of `emit` is made here, so that `sent` is all that it has accepted.
internal inline fn send<T: Owned, E>(
  slice: [T],
  edit sent: ProofOnly<List<Seen<T>>>,
  emit: fn([T]) fails E,
) fails E {
  claim if succeeds { identical(sent, old sent + all_seen(slice)) }

  emit(slice)
  sent = proof_only(sent + all_seen(slice))
}

pub type Outlet<T: Owned> {
  slice: List<T>,
  filled: Size = 0,
  pub readonly sent: ProofOnly<List<Seen<T>>> = proof_only([]),
}

// Takes the room for a slice. The records that are in it are only there to be overwritten.
internal fn Outlet.new<T: Owned>(take slice: List<T>) -> Outlet<T> {
  claim result.gathered().size == 0 and result.slice.size == slice.size

  Outlet { slice }
}

// Copies out the records at these places, and emits each slice that fills.
internal fn Outlet.gather<T: Copy + Owned, E>(
  edit self,
  records: [T],
  places: [u32],
  emit: fn([T]) fails E,
) fails E {
  proved require @has_room() and every place in places { place < records.size }
  claim if succeeds {
    @has_room() and are_copied(@gathered(), (old self).gathered(), records, places)
  }

  var rest = places
  while not rest.is_empty() {
    invariant @has_room() and rest.size <= places.size and rest == places[places.size - rest.size..]
    decreases rest.size

    count = min(rest.size, @slice.size - @filled)
    copy_out(records, rest, edit @slice[@filled..@filled + count])
    rest = rest[count..]
    @filled += count
    if @filled == @slice.size {
      send(@slice, edit @sent, emit)
      @filled = 0
    }
  }
}

fn copy_out<T: Copy + Owned>(records: [T], places: [u32], edit into: [T]) {
  require into.size <= places.size
  claim every at, record in into {
    places[at] < records.size and identical(record, records[Int(places[at])])
  }

  for at, edit record in into {
    if places.get(at + prefetch_distance) is some(ahead) { records.prefetch(Int(ahead)) }
    record = records[Int(places[at])]
  }
}

internal fn Outlet.finish<T: Owned, E>(edit self, emit: fn([T]) fails E) fails E {
  claim if succeeds { identical(@sent, (old self).gathered()) }

  if @filled > 0 { send(@slice[..@filled], edit @sent, emit) }
}

internal spec fn Outlet.has_room(self) -> Bool { @filled < @slice.size }

internal spec fn Outlet.gathered(self) -> [Seen<T>] {
  @sent + all_seen(@slice[..min(@filled, @slice.size)])
}

// Whether `all` is `before`, and then the records at these places.
internal spec fn are_copied<T: Owned>(
  all: [Seen<T>],
  before: [Seen<T>],
  records: [T],
  places: [u32],
) -> Bool {
  all.size == before.size + places.size and every at, record in all {
    if at < before.size {
      identical(record.value, before[at].value)
    } else {
      places[at - before.size] < records.size
        and identical(record.value, records[Int(places[at - before.size])])
    }
  }
}
