// Works out the order in which sorted runs of keys merge, by merging their indexes two runs at a
// time.
//
// Each step of a merge has to wait for the one before it. So the hot loop works on both ends of two
// merges at once.

part proofs/merge_order

// Two runs of indexes, and where their output goes. Ties go to the left one.
type Merge { left: Size, left_size: Size, right: Size, right_size: Size, out: Size }

// Fills the first half of `order` with the indexes of the keys, by key and then by index. The
// second half is scratch space. Run r is `keys[edges[r]..edges[r + 1]]`.
internal fn find<K: Ordered>(keys: [K], edges: [Size], edit order: [u32]) {
  require order.size == 2 * keys.size
  proved require are_run_edges(keys, edges)
  claim is_order_of(keys, order)

  // Each level of merges reads one half and writes the other, so a run has to start out in both.
  for at, edit index in order[..keys.size] { index = u32(at) }
  order.copy_items(0, keys.size, keys.size)

  groups = groups_of(edges)
  var merges = List<Merge>(), lanes = List.filled(2, Lane {})
  var goal: ProofOnly<Goal> = proof_only(Goal { order, source: 0, size: keys.size })
  proof nothing_is_merged(groups, edges, keys, order)
  for number, group in reverse groups {
    invariant goal.size == keys.size
      and goal.order.size == order.size
      and is_merged_from(number, groups, edges, keys, goal.order)
    invariant lanes.size == 2 and lanes[0].steps == 0 and lanes[1].steps == 0
    invariant every at in 0..order.size {
      order[at] == goal.order[at] or any merge in merges { merge.writes(at) }
    }

    invariant merges.is_empty()
      or (number > 0 and goal.source == half_for(groups[number - 1].depth + 1, keys.size))
    invariant every merge in merges {
      merge.is_part_of(goal, keys) and merge.is_apart_from(goal.source, goal.source + goal.size)
    }

    invariant every merge in merges {
      every at in 0..number {
        half = keys.size - goal.source
        groups[at].depth != groups[number - 1].depth
          or merge.is_apart_from(half + edges[groups[at].first], half + edges[groups[at].last])
      }
    }

    (from, to) = if group.depth % 2 == 0 { (keys.size, 0) } else { (0, keys.size) }
    (start, middle, end) = (edges[group.first], edges[group.split], edges[group.last])
    next = Merge {
      left: from + start,
      left_size: middle - start,
      right: from + middle,
      right_size: end - middle,
      out: to + start,
    }

    proof group_is_merged(number, next, groups, edges, keys, goal.order)
    spec with_next = Goal {
      order: next.applied_to(goal.order, keys),
      source: from,
      size: keys.size,
    }

    prove every merge in merges { merge.is_part_of(with_next, keys) } by {
      stays_part_of(merge, next, goal, keys)
    }

    goal = proof_only(with_next)
    merges.push(next)

    if groups.get(number - 1)?.depth != group.depth {
      merge_all(keys, edit order, edit merges, edit lanes, goal)
    }
  }

  prove order == goal.order
  proof all_is_merged(groups, edges, keys, order)
}

// A node of the tree of merges, which joins the runs between three edges.
type Group { first: Size, split: Size, last: Size, depth: Size }

// Lists the tree's nodes, a level at a time from its root.
fn groups_of(edges: [Size]) -> List<Group> {
  claim is_tree(result, edges.size, result.size)

  var groups = List<Group>(), next: Size = 0
  groups.reserve(edges.size)
  if edges.size > 2 { groups.push(group_of(edges, 0, edges.size - 1, 0)) }
  while groups.get(next) is some(found) {
    invariant is_tree(groups, edges.size, next)
    invariant next == groups.size or every group in groups { group.depth <= groups[next].depth + 1 }

    Group { first, split, last, depth } = found
    if split - first > 1 { groups.push(group_of(edges, first, split, depth + 1)) }
    if last - split > 1 { groups.push(group_of(edges, split, last, depth + 1)) }
    next += 1
  }

  groups
}

// Splits at the edge nearest the middle, so that long runs are merged fewer times than short ones.
fn group_of(edges: [Size], first: Size, last: Size, depth: Size) -> Group {
  claim result.first == first and result.last == last and result.depth == depth
  claim if last - first > 1 { first < result.split < last }

  total = edges[first] + edges[last]
  var split = first + 1, size = last - first - 2
  while size > 0 {
    half = size / 2
    split += (size - half) * Int(edges[split + half] + edges[split + half + 1] < total)
    size = half
  }

  Group { first, split, last, depth }
}

// One end of a merge: the next position in each run, and in the output.
type End { left: Int = 0, right: Int = 0, out: Int = 0 }

// A merge in progress. It's finished after `steps` more steps from each end.
type Lane {
  front: End = End {},
  back: End = End {},
  steps: Size = 0,
  whole: ProofOnly<Merge> =
    proof_only(Merge { left: 0, left_size: 0, right: 0, right_size: 0, out: 0 }),
}

// A level's last merge is shared between the lanes if it has this many steps left.
const least_steps_to_share = 32

// Carries out merges that don't depend on each other, and leaves the list empty.
fn merge_all<K: Ordered>(
  keys: [K],
  edit order: [u32],
  edit merges: List<Merge>,
  edit lanes: [Lane],
  goal: ProofOnly<Goal>,
) {
  require lanes.size == 2
  proved require lanes[0].steps == 0
    and lanes[1].steps == 0
    and is_work_left(merges, lanes, goal, keys, order)
  claim order == goal.order and merges.is_empty() and lanes[0].steps == 0 and lanes[1].steps == 0

  loop {
    // Every position that isn't right yet belongs to a merge in the list, or to a lane.
    invariant is_work_left(merges, lanes, goal, keys, order)

    for lane in 0..2 {
      invariant is_work_left(merges, lanes, goal, keys, order)
      invariant merges.is_empty() or every filled in 0..lane { lanes[filled].steps > 0 }

      while lanes[lane].steps == 0 and merges.pop() is some(next) {
        invariant is_work_left(merges, lanes, goal, keys, order)
        invariant merges.is_empty() or every filled in 0..lane { lanes[filled].steps > 0 }

        lanes[lane] = start(keys, edit order, next, goal)
      }
    }

    if lanes[0].steps == 0 or lanes[1].steps == 0 {
      last = if lanes[0].steps == 0 { lanes[1] } else { lanes[0] }
      if last.steps == 0 { return }
      if last.steps >= least_steps_to_share {
        rest = last.rest()
        proof rest_is_a_merge(last, rest, goal, keys)
        (low, high) = halves(keys, order, rest, goal)
        merges.extend([low, high])
        lanes.fill(Lane {})
        continue
      }

      // Both lanes do the same work, which takes no longer than one would.
      lanes.fill(last)
    }

    steps = min(lanes[0].steps_within(order.size), lanes[1].steps_within(order.size))
    take_steps(keys, edit order, edit lanes, steps, goal)
  }
}

// The hot loop never asks if a run has ended. So wherever one would end before the middle of the
// output, this first copies the part of the other run that lies beyond it.
fn start<K: Ordered>(keys: [K], edit order: [u32], merge: Merge, goal: ProofOnly<Goal>) -> Lane {
  proved require goal.is_sourced_from(order) and merge.is_part_of(goal, keys)
  claim goal.is_no_further(order, old order)
    and (result.steps == 0 or result.is_on_course(goal, keys, 0))
  claim every at in 0..order.size {
    if merge.writes(at) { result.writes(at) or order[at] == goal.order[at] }
  }

  var left = merge.left, left_size = merge.left_size, out = merge.out
  var right = merge.right, right_size = merge.right_size
  while left_size > 0 and right_size > 0 {
    spec rest = Merge { left, left_size, right, right_size, out }

    invariant goal.is_no_further(order, old order) and rest.is_part_of(goal, keys)

    steps = (left_size + right_size + 1) / 2
    (left_end, right_end) = (left + left_size, right + right_size)
    (left_last, right_last) = (left_end - 1, right_end - 1)
    out_end = out + left_size + right_size

    // The longer run has to have more than this many records before the shorter one's last, and as
    // many after its first.
    keep = steps - 1 - min(left_size, right_size)
    beyond = max(left_size, right_size) - keep
    if keep >= 0 and left_size < right_size {
      if not is_before(keys, order, right + keep, left_last) {
        proof trim_back(rest, goal, keys, left_end, right + keep)
        order.copy_items(right + keep, out_end - beyond, beyond)
        right_size = keep
        continue
      }

      if is_before(keys, order, right_last - keep, left) {
        proof trim_front(rest, goal, keys, left, right + beyond)
        order.copy_items(right, out, beyond)
        (right, right_size, out) = (right + beyond, keep, out + beyond)
        continue
      }
    } else if keep >= 0 {
      if is_before(keys, order, right_last, left + keep) {
        proof trim_back(rest, goal, keys, left + keep, right_end)
        order.copy_items(left + keep, out_end - beyond, beyond)
        left_size = keep
        continue
      }

      if not is_before(keys, order, right, left_last - keep) {
        proof trim_front(rest, goal, keys, left + beyond, right)
        order.copy_items(left, out, beyond)
        (left, left_size, out) = (left + beyond, keep, out + beyond)
        continue
      }
    }

    return Lane {
      front: End { left, right, out },
      back: End { left: left_last, right: right_last, out: out_end - 1 },
      steps,
      whole: proof_only(rest),
    }
  }

  order.copy_items(if left_size > 0 { left } else { right }, out, left_size + right_size)
  Lane {}
}

fn Lane.rest(self) -> Merge {
  Merge {
    left: @front.left,
    left_size: @back.left + 1 - @front.left,
    right: @front.right,
    right_size: @back.right + 1 - @front.right,
    out: @front.out,
  }
}

// Divides a merge into those of the first and second halves of its output.
fn halves<K: Ordered>(
  keys: [K],
  order: [u32],
  whole: Merge,
  goal: ProofOnly<Goal>,
) -> (Merge, Merge) {
  proved require goal.is_sourced_from(order) and whole.is_part_of(goal, keys)
  claim result.0.is_part_of(goal, keys) and result.1.is_part_of(goal, keys)
  claim result.0.out == whole.out
    and result.0.out_end() == result.1.out
    and result.1.out_end() == whole.out_end()

  half = (whole.left_size + whole.right_size) / 2

  // Finds how many of the first half come from the left run.
  var least = max(0, half - whole.right_size), most = min(half, whole.left_size)
  while least < most {
    invariant max(0, half - whole.right_size) <= least <= most <= min(half, whole.left_size)
    invariant most == min(half, whole.left_size)
      or goal.is_before(keys, whole.right + half - most - 1, whole.left + most)

    guess = (least + most) / 2
    if is_before(keys, order, whole.right + half - guess - 1, whole.left + guess) {
      most = guess
    } else {
      least = guess + 1
    }
  }

  proof split_at(whole, goal, keys, whole.left + least, whole.right + half - least)
  (
    Merge { ..whole, left_size: least, right_size: half - least },
    Merge {
      left: whole.left + least,
      left_size: whole.left_size - least,
      right: whole.right + half - least,
      right_size: whole.right_size - (half - least),
      out: whole.out + half,
    },
  )
}

// Whether the right run's record at this position comes out before the left run's.
inline fn is_before<K: Ordered>(keys: [K], order: [u32], right: Int, left: Int) -> Bool {
  keys[Int(order[right])] < keys[Int(order[left])]
}

// The hot loop. A comparison's result can't be predicted, so it's written to compile with no branch
// on one. That depends on the positions staying in memory and being moved on by addition: with them
// in locals, either text or tuple keys get branches, and take twice as long.
fn take_steps<K: Ordered>(
  keys: [K],
  edit order: [u32],
  edit lanes: [Lane],
  steps: Size,
  goal: ProofOnly<Goal>,
) {
  require steps > 0,
    lanes.size == 2,
    lanes[0].has_room(steps, order.size),
    lanes[1].has_room(steps, order.size)
  proved require goal.is_sourced_from(order)
  proved require every lane in lanes { steps <= lane.steps and lane.is_on_course(goal, keys, 0) }
  claim goal.is_no_further(order, old order)
  claim every number, lane in lanes {
    lane.is_on_course(goal, keys, 0) and every at in 0..order.size {
      if (old lanes)[number].writes(at) { lane.writes(at) or order[at] == goal.order[at] }
    }
  }

  for step in 0..steps {
    // No claim needs this, but without it the loop keeps twelve checks of its positions.
    invariant lanes[0].is_within(step, old lanes[0]), lanes[1].is_within(step, old lanes[1])
    invariant goal.is_no_further(order, old order)
    invariant lanes[0].is_on_course(goal, keys, step), lanes[1].is_on_course(goal, keys, step)
    invariant lanes[0].has_written(goal, order, step), lanes[1].has_written(goal, order, step)

    proof {
      step_both_ends(lanes[0], goal, keys, step)
      step_both_ends(lanes[1], goal, keys, step)
    }

    edit first = lanes[0]
    first.front.take_first(first.front.is_right_first(keys, order), edit order, step)
    first.back.take_last(first.back.is_right_first(keys, order), edit order, step)
    edit second = lanes[1]
    second.front.take_first(second.front.is_right_first(keys, order), edit order, step)
    second.back.take_last(second.back.is_right_first(keys, order), edit order, step)
  }

  for edit lane in lanes {
    lane.front.out += steps
    lane.back.out -= steps
    lane.steps -= steps
  }
}

inline fn End.take_first(edit self, is_right_first: Bool, edit order: [u32], step: Size) {
  (left, right) = (order[@left], order[@right])
  order[@out + step] = if is_right_first { right } else { left }
  @right += Int(is_right_first)
  @left += Int(not is_right_first)
}

inline fn End.take_last(edit self, is_right_first: Bool, edit order: [u32], step: Size) {
  (left, right) = (order[@left], order[@right])
  order[@out - step] = if is_right_first { left } else { right }
  @left -= Int(is_right_first)
  @right -= Int(not is_right_first)
}

inline fn End.is_right_first<K: Ordered>(self, keys: [K], order: [u32]) -> Bool {
  is_before(keys, order, @right, @left)
}

// The rest lets the compiler drop the hot loop's checks of its positions, since they'd stay in
// `order` whichever run each step took from.
fn Lane.steps_within(self, size: Size) -> Size {
  min(@steps, min(size - @front.right, @back.left + 1))
}

fn Lane.has_room(self, steps: Size, size: Size) -> Bool {
  @front.is_between(0, size - steps) and @back.is_between(steps - 1, size - 1)
}

fn End.is_between(self, low: Int, high: Int) -> Bool {
  low <= @left <= high and low <= @right <= high and low <= @out <= high
}

spec fn Lane.is_within(self, steps: Int, start: Lane) -> Bool {
  start.front.left <= @front.left <= start.front.left + steps
    and start.front.right <= @front.right <= start.front.right + steps
    and start.back.left - steps <= @back.left <= start.back.left
    and start.back.right - steps <= @back.right <= start.back.right
    and @front.out == start.front.out
    and @back.out == start.back.out
}
