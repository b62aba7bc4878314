// Cuts the parts' output into slices of one size. Only a slice that spans two parts is moved.

// `slice` holds the `filled` records that are left over from earlier parts.
pub type Outlet<T: Owned> { slice: List<T>, filled: Size = 0 }

pub fn Outlet.new<T: Copy + Owned>(slice_records: Size, blank: T) -> Outlet<T> {
  Outlet { slice: List.filled(slice_records, blank) }
}

// Emits each slice that the records complete, and returns how many of them that used up.
pub fn Outlet.emit_full<T: Owned, E>(edit self, edit records: [T], emit: fn([T]) fails E) -> Size
    fails E {
  var used: Size = 0
  while records.size - used >= @slice.size - @filled {
    end = used + @slice.size - @filled
    if @filled == 0 {
      emit(records[used..end])
    } else {
      @keep(edit records[used..end])
      emit(@slice)
      @filled = 0
    }

    used = end
  }

  used
}

// Moves records into the next slice, which must have room for them.
pub fn Outlet.keep<T: Owned>(edit self, edit records: [T]) {
  edit room = @slice[@filled..@filled + records.size]
  for at in 0..records.size { swap(edit room[at], edit records[at]) }
  @filled += records.size
}

pub fn Outlet.finish<T: Owned, E>(self, emit: fn([T]) fails E) fails E {
  if @filled > 0 { emit(@slice[..@filled]) }
}

// How many records ahead `gather` prefetches. The processor can't follow dozens of streams.
const prefetch_distance = 32

// Copies out `records[places[index]]` for each index in `order`, and emits each slice that fills.
pub fn Outlet.gather<T: Copy + Owned, E>(
  edit self,
  records: [T],
  places: [Size],
  order: [u32],
  emit: fn([T]) fails E,
) fails E {
  var rest = order
  while not rest.is_empty() {
    count = min(rest.size, @slice.size - @filled)
    for at, edit record in @slice[@filled..@filled + count] {
      if rest.get(at + prefetch_distance) is some(ahead) { records.prefetch(places[Int(ahead)]) }
      record = records[places[Int(rest[at])]]
    }

    rest = rest[count..]
    @filled += count
    if @filled == @slice.size {
      emit(@slice)
      @filled = 0
    }
  }
}
