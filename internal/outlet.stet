// Cuts the parts' output into slices of one size. Only a slice that spans two parts is moved.

// `slice` holds the `filled` records that are left over from earlier parts.
pub type Outlet<T: Owned> { slice: List<T>, filled: Size = 0 }

pub fn Outlet.new<T: Copy + Owned>(slice_records: Size, blank: T) -> Outlet<T> {
  Outlet { slice: List.filled(slice_records, blank) }
}

// Emits each slice that the records complete, and returns how many of them that used up.
pub fn Outlet.emit_full<T: Owned, E>(edit self, edit records: [T], emit: fn([T]) fails E) -> Size
    fails E {
  var used: Size = 0
  while records.size - used >= @slice.size - @filled {
    end = used + @slice.size - @filled
    if @filled == 0 {
      emit(records[used..end])
    } else {
      @keep(edit records[used..end])
      emit(@slice)
      @filled = 0
    }

    used = end
  }

  used
}

// Moves records into the next slice, which must have room for them.
pub fn Outlet.keep<T: Owned>(edit self, edit records: [T]) {
  edit room = @slice[@filled..@filled + records.size]
  for at in 0..records.size { swap(edit room[at], edit records[at]) }
  @filled += records.size
}

pub fn Outlet.finish<T: Owned, E>(self, emit: fn([T]) fails E) fails E {
  if @filled > 0 { emit(@slice[..@filled]) }
}
