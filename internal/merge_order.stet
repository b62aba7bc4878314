// Works out the order in which sorted runs of keys merge, by merging their indexes two runs at a
// time.

import hint

// What's left of a merge: two runs of indexes, and where their output goes.
type Merge { left: Size, left_size: Size, right: Size, right_size: Size, out: Size }

// Fills the first half of `order` with the indexes of the keys, by key and then by index. The
// second half is scratch space. Run r is `keys[edges[r]..edges[r + 1]]`, and none is empty.
pub fn find<K: Ordered>(keys: [K], edges: [Size], edit order: [u32]) {
  require order.size == 2 * keys.size

  size = keys.size
  for index in 0..size {
    order[index] = u32(index)
    order[size + index] = u32(index)
  }

  merge_runs(keys, edges, edit order, 0, size)
}

// Merges the runs into the half of `order` at `to`, by way of the half at `from`. A run that hasn't
// been merged yet is still in both.
fn merge_runs<K: Ordered>(keys: [K], edges: [Size], edit order: [u32], to: Size, from: Size) {
  if edges.size <= 2 { return }
  split = even_split(edges)
  merge_runs(keys, edges[..split + 1], edit order, from, to)
  merge_runs(keys, edges[split..], edit order, from, to)

  (start, middle, end) = (edges[0], edges[split], edges[edges.size - 1])
  merge_pair(keys, edit order, Merge {
    left: from + start,
    left_size: middle - start,
    right: from + middle,
    right_size: end - middle,
    out: to + start,
  })
}

// The inner edge that's nearest the middle, so that long runs are merged fewer times than short
// ones.
fn even_split(edges: [Size]) -> Size {
  middle = (edges[0] + edges[edges.size - 1]) / 2
  above = 1 + edges[1..edges.size - 2].partition_point(edge => edge < middle)
  if above > 1 and middle - edges[above - 1] < edges[above] - middle { above - 1 } else { above }
}

// Each step of a merge has to wait for the one before it. So this divides the merge in two, and
// works on both ends of both halves at once.
fn merge_pair<K: Ordered>(keys: [K], edit order: [u32], whole: Merge) {
  var (low, high) = halves(keys, order, whole)
  loop {
    steps = min(min(low.left_size, low.right_size), min(high.left_size, high.right_size))
    if steps < 2 { break }
    merge_ends(keys, edit order, edit low, edit high, steps)
  }

  finish(keys, edit order, low)
  finish(keys, edit order, high)
}

fn halves<K: Ordered>(keys: [K], order: [u32], whole: Merge) -> (Merge, Merge) {
  half = (whole.left_size + whole.right_size) / 2

  // Finds how many of the first half come from the left run.
  var least = max(0, half - whole.right_size), most = min(half, whole.left_size)
  while least < most {
    guess = (least + most) / 2
    if keys[Int(order[whole.right + half - guess - 1])] < keys[Int(order[whole.left + guess])] {
      most = guess
    } else {
      least = guess + 1
    }
  }

  (
    Merge { ..whole, left_size: least, right_size: half - least },
    Merge {
      left: whole.left + least,
      left_size: whole.left_size - least,
      right: whole.right + half - least,
      right_size: whole.right_size - (half - least),
      out: whole.out + half,
    },
  )
}

fn Merge.has_room(self, steps: Size, size: Size) -> Bool {
  steps <= @left_size
    and steps <= @right_size
    and @left + @left_size <= size
    and @right + @right_size <= size
    and @out + @left_size + @right_size <= size
}

// The hot loop. Takes this many steps from the front and the back of each merge.
fn merge_ends<K: Ordered>(
  keys: [K],
  edit order: [u32],
  edit low: Merge,
  edit high: Merge,
  steps: Size,
) {
  require low.has_room(steps, order.size), high.has_room(steps, order.size)

  hint.no_inline()

  var low_front = low.front()
  var low_back = low.back()
  var high_front = high.front()
  var high_back = high.back()
  low_last = low.out + low.left_size + low.right_size - 1
  high_last = high.out + high.left_size + high.right_size - 1
  for step in 0..steps {
    invariant low_front.is_within(low.front(), step), low.back().is_within(low_back, step)
    invariant high_front.is_within(high.front(), step), high.back().is_within(high_back, step)

    low_front.take_first(low_front.is_right_less(keys, order), edit order, low.out + step)
    low_back.take_last(low_back.is_right_less(keys, order), edit order, low_last - step)
    high_front.take_first(high_front.is_right_less(keys, order), edit order, high.out + step)
    high_back.take_last(high_back.is_right_less(keys, order), edit order, high_last - step)
  }

  low = between(low_front, low_back, low.out + steps)
  high = between(high_front, high_back, high.out + steps)
}

// A position in each run.
type Heads { left: Int, right: Int }

fn Merge.front(self) -> Heads { Heads { left: @left, right: @right } }

fn Merge.back(self) -> Heads {
  Heads { left: @left + @left_size - 1, right: @right + @right_size - 1 }
}

fn between(front: Heads, back: Heads, out: Size) -> Merge {
  Merge {
    left: front.left,
    left_size: back.left + 1 - front.left,
    right: front.right,
    right_size: back.right + 1 - front.right,
    out,
  }
}

spec fn Heads.is_within(self, start: Heads, steps: Int) -> Bool {
  start.left <= @left <= start.left + steps and start.right <= @right <= start.right + steps
}

// A match can't be predicted, so these three are written to compile to conditional moves. If the
// comparison moves into the other two, or they advance by adding, tuple keys get branches and take
// twice as long.
inline fn Heads.is_right_less<K: Ordered>(self, keys: [K], order: [u32]) -> Bool {
  keys[Int(order[@right])] < keys[Int(order[@left])]
}

inline fn Heads.take_first(edit self, is_right_less: Bool, edit order: [u32], out: Int) {
  (left, right) = (order[@left], order[@right])
  order[out] = if is_right_less { right } else { left }
  @right = if is_right_less { @right + 1 } else { @right }
  @left = if is_right_less { @left } else { @left + 1 }
}

inline fn Heads.take_last(edit self, is_right_less: Bool, edit order: [u32], out: Int) {
  (left, right) = (order[@left], order[@right])
  order[out] = if is_right_less { left } else { right }
  @left = if is_right_less { @left - 1 } else { @left }
  @right = if is_right_less { @right } else { @right - 1 }
}

fn finish<K: Ordered>(keys: [K], edit order: [u32], rest: Merge) {
  var heads = rest.front(), out = rest.out
  last = rest.back()
  while heads.left <= last.left and heads.right <= last.right {
    heads.take_first(heads.is_right_less(keys, order), edit order, out)
    out += 1
  }

  if heads.left <= last.left {
    order.copy_items(heads.left, out, last.left + 1 - heads.left)
  } else {
    order.copy_items(heads.right, out, last.right + 1 - heads.right)
  }
}
