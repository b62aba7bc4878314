// Gathers the output into slices of one size.

// How many records ahead to prefetch. The processor can't follow hundreds of streams.
const prefetch_distance = 32

// Every call of `emit` is made here, so that `sent` is all that it has accepted.
internal inline fn send<T: Owned, E>(
  slice: [T],
  edit sent: ProofOnly<List<T>>,
  emit: fn([T]) fails E,
) fails E {
  claim if succeeds { identical(sent, old sent + slice) }

  emit(slice)
  sent = proof_only(sent + slice)
}

pub type Outlet<T: Owned> { slice: List<T>, filled: Size = 0 }

internal fn Outlet.new<T: Copy + Owned>(slice_records: Size, blank: T) -> Outlet<T> {
  Outlet { slice: List.filled(slice_records, blank) }
}

// Copies out the records at these places, and emits each slice that fills.
internal fn Outlet.gather<T: Copy + Owned, E>(
  edit self,
  records: [T],
  places: [u32],
  emit: fn([T]) fails E,
) fails E {
  var rest = places
  while not rest.is_empty() {
    count = min(rest.size, @slice.size - @filled)
    copy_out(records, rest, edit @slice[@filled..@filled + count])
    rest = rest[count..]
    @filled += count
    if @filled == @slice.size {
      emit(@slice)
      @filled = 0
    }
  }
}

fn copy_out<T: Copy + Owned>(records: [T], places: [u32], edit into: [T]) {
  require into.size <= places.size

  for at, edit record in into {
    if places.get(at + prefetch_distance) is some(ahead) { records.prefetch(Int(ahead)) }
    record = records[Int(places[at])]
  }
}

internal fn Outlet.finish<T: Owned, E>(self, emit: fn([T]) fails E) fails E {
  if @filled > 0 { emit(@slice[..@filled]) }
}
