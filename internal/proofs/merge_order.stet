// Why merge_order.stet is right.
//
// Each level of merges has a goal, which is what `order` would hold after a plain version of them.
// The code only ever writes what the goal has at a position. So it doesn't matter in what order the
// work is done, or if some is done twice, as long as none is left out.

part of merge_order

// Whether the key at index `a` comes out before the one at `b`.
internal spec fn comes_first<K: Ordered>(keys: [K], a: Int, b: Int) -> Bool {
  0 <= a < keys.size
    and 0 <= b < keys.size
    and (keys[a] < keys[b] or (keys[a] == keys[b] and a < b))
}

internal spec fn rises<K: Ordered>(keys: [K], order: [u32], from: Int, to: Int) -> Bool {
  0 <= from <= to <= order.size and every j in from..to {
    every i in from..j { comes_first(keys, order[i], order[j]) }
  }
}

internal spec fn are_run_edges<K: Ordered>(keys: [K], edges: [Size]) -> Bool {
  edges.size >= 2
    and edges[0] == 0
    and edges[edges.size - 1] == keys.size
    and (every j in 0..edges.size {
      every i in 0..j { edges[i] <= edges[j] }
    })
    and every run in 1..edges.size {
      every at in edges[run - 1] + 1..edges[run] { keys[at - 1] <= keys[at] }
    }
}

// The plain merge of two runs.
spec fn merged<K: Ordered>(keys: [K], left: [u32], right: [u32]) -> [u32] {
  decreases left.size + right.size
  claim result.size == left.size + right.size
  claim every index in result { left.has(index) or right.has(index) }

  if left.is_empty() { return right }
  if right.is_empty() { return left }
  if comes_first(keys, right[0], left[0]) {
    [right[0]] + merged(keys, left, right[1..])
  } else {
    [left[0]] + merged(keys, left[1..], right)
  }
}

spec fn can_merge<K: Ordered>(keys: [K], left: [u32], right: [u32]) -> Bool {
  rises(keys, left, 0, left.size) and rises(keys, right, 0, right.size) and every a in left {
    every b in right { a < b < keys.size }
  }
}

proof fn merged_rises<K: Ordered>(keys: [K], left: [u32], right: [u32]) {
  require can_merge(keys, left, right)
  decreases left.size + right.size
  claim rises(keys, merged(keys, left, right), 0, left.size + right.size)

  if left.is_empty() or right.is_empty() { return }
  if comes_first(keys, right[0], left[0]) {
    merged_rises(keys, left, right[1..])
  } else {
    merged_rises(keys, left[1..], right)
  }
}

proof fn merged_splits<K: Ordered>(keys: [K], left: [u32], right: [u32], i: Int, j: Int) {
  require can_merge(keys, left, right), 0 <= i <= left.size, 0 <= j <= right.size
  require i == 0 or j == right.size or comes_first(keys, left[i - 1], right[j])
  require j == 0 or i == left.size or comes_first(keys, right[j - 1], left[i])
  decreases i + j
  claim merged(keys, left, right)
    == merged(keys, left[..i], right[..j]) + merged(keys, left[i..], right[j..])

  if i + j == 0 or left.is_empty() or right.is_empty() { return }
  if comes_first(keys, right[0], left[0]) {
    merged_splits(keys, left, right[1..], i, j - 1)
  } else {
    merged_splits(keys, left[1..], right, i - 1, j)
  }
}

// What `order` has to hold after a level of merges, which read the half that starts at `source`.
spec data Goal { order: List<u32>, source: Int, size: Int }

spec fn Goal.is_sourced_from(self, order: [u32]) -> Bool {
  order.size == @order.size
    and 0 <= @source
    and @source + @size <= order.size
    and @is_met(order, @source, @source + @size)
}

spec fn Goal.is_met(self, order: [u32], from: Int, to: Int) -> Bool {
  order.size == @order.size and every at in 0..order.size {
    if from <= at < to { order[at] == @order[at] }
  }
}

spec fn Goal.is_no_further(self, order: [u32], before: [u32]) -> Bool {
  order.size == @order.size
    and before.size == @order.size
    and every at in 0..order.size { order[at] == @order[at] or order[at] == before[at] }
}

spec fn Merge.left_end(self) -> Int { @left + @left_size }
spec fn Merge.right_end(self) -> Int { @right + @right_size }
spec fn Merge.out_end(self) -> Int { @out + @left_size + @right_size }
spec fn Merge.writes(self, at: Int) -> Bool { @out <= at < @out_end() }

spec fn Merge.fits(self, goal: Goal) -> Bool {
  0 <= goal.source
    and goal.source + goal.size <= goal.order.size <= Size.max_items()
    and goal.source <= @left
    and @left_end() <= goal.source + goal.size
    and goal.source <= @right
    and @right_end() <= goal.source + goal.size
    and @out_end() <= goal.order.size
}

// Whether the goal has this merge's plain answer.
spec fn Merge.is_part_of<K: Ordered>(self, goal: Goal, keys: [K]) -> Bool {
  opaque

  claim if result { @fits(goal) }

  @fits(goal)
    and can_merge(keys, goal.order[@left..@left_end()], goal.order[@right..@right_end()])
    and goal.order[@out..@out_end()]
      == merged(keys, goal.order[@left..@left_end()], goal.order[@right..@right_end()])
}

// What `is_before` finds.
spec fn Goal.is_before<K: Ordered>(self, keys: [K], right: Int, left: Int) -> Bool {
  0 <= right < @order.size
    and 0 <= left < @order.size
    and @order[right] < keys.size
    and @order[left] < keys.size
    and keys[Int(@order[right])] < keys[Int(@order[left])]
}

// Whether the plain merge is ever at these two positions at once.
spec fn Merge.passes<K: Ordered>(self, goal: Goal, keys: [K], left: Int, right: Int) -> Bool {
  @left <= left <= @left_end()
    and @right <= right <= @right_end()
    and (left == @left or right == @right_end() or not goal.is_before(keys, right, left - 1))
    and (right == @right or left == @left_end() or goal.is_before(keys, right - 1, left))
}

spec fn Merge.out_at(self, left: Int, right: Int) -> Int {
  @out + (left - @left) + (right - @right)
}

spec fn Merge.up_to(self, left: Int, right: Int) -> Merge {
  require @left <= left <= @left_end(), @right <= right <= @right_end()

  Merge { ..self, left_size: left - @left, right_size: right - @right }
}

spec fn Merge.on_from(self, left: Int, right: Int) -> Merge {
  require @left <= left <= @left_end() <= Size.max_items(),
    @right <= right <= @right_end() <= Size.max_items(),
    @out_end() <= Size.max_items()

  Merge {
    left,
    left_size: @left_end() - left,
    right,
    right_size: @right_end() - right,
    out: @out_at(left, right),
  }
}

// A record that comes before one of the other run's also comes before those after it.
proof fn runs_are_sorted<K: Ordered>(whole: Merge, goal: Goal, keys: [K]) {
  require whole.is_part_of(goal, keys)
  claim rises(keys, goal.order, whole.left, whole.left_end()),
    rises(keys, goal.order, whole.right, whole.right_end())
  claim every left in whole.left..whole.left_end() {
    every right in whole.right..whole.right_end() {
      goal.order[left] < goal.order[right] < keys.size
    }
  }
}

proof fn split_at<K: Ordered>(whole: Merge, goal: Goal, keys: [K], left: Int, right: Int) {
  require whole.is_part_of(goal, keys), whole.passes(goal, keys, left, right)
  claim whole.up_to(left, right).is_part_of(goal, keys)
  claim whole.on_from(left, right).is_part_of(goal, keys)

  lefts = goal.order[whole.left..whole.left_end()]
  rights = goal.order[whole.right..whole.right_end()]
  (i, j) = (left - whole.left, right - whole.right)
  merged_splits(keys, lefts, rights, i, j)
}

proof fn trim_front<K: Ordered>(whole: Merge, goal: Goal, keys: [K], left: Int, right: Int) {
  require whole.is_part_of(goal, keys),
    whole.passes(goal, keys, left, right),
    left == whole.left or right == whole.right
  claim whole.on_from(left, right).is_part_of(goal, keys)
  claim every at in whole.out..whole.out_at(left, right) {
    goal.order[at]
      == goal.order[at - whole.out + if left > whole.left { whole.left } else { whole.right }]
  }

  split_at(whole, goal, keys, left, right)
}

proof fn trim_back<K: Ordered>(whole: Merge, goal: Goal, keys: [K], left: Int, right: Int) {
  require whole.is_part_of(goal, keys),
    whole.passes(goal, keys, left, right),
    left == whole.left_end() or right == whole.right_end()
  claim whole.up_to(left, right).is_part_of(goal, keys)
  claim every at in whole.out_at(left, right)..whole.out_end() {
    goal.order[at]
      == goal.order[
        at - whole.out_at(left, right) + if left < whole.left_end() { left } else { right }
      ]
  }

  split_at(whole, goal, keys, left, right)
}

spec fn Merge.steps(self) -> Int { (@left_size + @right_size + 1) / 2 }

// Whether neither end of the merge runs out of a run before it reaches the middle.
spec fn Merge.suits_lane<K: Ordered>(self, goal: Goal, keys: [K]) -> Bool {
  opaque

  claim if result { @is_part_of(goal, keys) }

  (left_keep, right_keep) = (@steps() - 1 - @right_size, @steps() - 1 - @left_size)
  @is_part_of(goal, keys)
    and @left_size > 0
    and @right_size > 0
    and (right_keep < 0
      or (goal.is_before(keys, @right + right_keep, @left_end() - 1)
        and not goal.is_before(keys, @right_end() - 1 - right_keep, @left)))
    and (left_keep < 0
      or (not goal.is_before(keys, @right_end() - 1, @left + left_keep)
        and goal.is_before(keys, @right, @left_end() - 1 - left_keep)))
}

proof fn step_forward<K: Ordered>(whole: Merge, goal: Goal, keys: [K], left: Int, right: Int) {
  spec is_right = goal.is_before(keys, right, left)

  require whole.suits_lane(goal, keys), whole.passes(goal, keys, left, right)
  require whole.out_at(left, right) < whole.out + whole.steps()

  claim left < whole.left_end() and right < whole.right_end()
  claim whole.passes(goal, keys, left + Int(not is_right), right + Int(is_right))
  claim goal.order[whole.out_at(left, right)] == goal.order[if is_right { right } else { left }]

  runs_are_sorted(whole, goal, keys)
  split_at(whole, goal, keys, left, right)
}

// `left` and `right` are the last positions that haven't been taken.
proof fn step_back<K: Ordered>(whole: Merge, goal: Goal, keys: [K], left: Int, right: Int) {
  spec is_left = goal.is_before(keys, right, left)

  require whole.suits_lane(goal, keys), whole.passes(goal, keys, left + 1, right + 1)
  require whole.out_at(left + 1, right + 1) > whole.out_end() - whole.steps()

  claim left >= whole.left and right >= whole.right
  claim whole.passes(goal, keys, left + Int(not is_left), right + Int(is_left))
  claim goal.order[whole.out_at(left, right) + 1] == goal.order[if is_left { left } else { right }]

  runs_are_sorted(whole, goal, keys)
  split_at(whole, goal, keys, left + 1, right + 1)
  trim_back(
    whole.up_to(left + 1, right + 1),
    goal,
    keys,
    left + Int(not is_left),
    right + Int(is_left),
  )
}

// Whether both ends are where the plain merge would be, after `step` steps that `out` and `steps`
// don't show yet.
spec fn Lane.is_on_course<K: Ordered>(self, goal: Goal, keys: [K], step: Int) -> Bool {
  @whole.suits_lane(goal, keys)
    and @front.out + @steps == @whole.out + @whole.steps()
    and @back.out - @steps == @whole.out_end() - 1 - @whole.steps()
    and @front.leads(@whole, goal, keys, step)
    and @back.trails(@whole, goal, keys, step)
}

spec fn End.leads<K: Ordered>(self, whole: Merge, goal: Goal, keys: [K], step: Int) -> Bool {
  opaque

  whole.passes(goal, keys, @left, @right) and whole.out_at(@left, @right) == @out + step
}

spec fn End.trails<K: Ordered>(self, whole: Merge, goal: Goal, keys: [K], step: Int) -> Bool {
  opaque

  whole.passes(goal, keys, @left + 1, @right + 1) and whole.out_at(@left, @right) + 1 == @out - step
}

spec fn Lane.writes(self, at: Int) -> Bool { @steps > 0 and @front.out <= at <= @back.out }

spec fn Lane.has_written(self, goal: Goal, order: [u32], steps: Int) -> Bool {
  goal.is_met(order, @front.out, @front.out + steps)
    and goal.is_met(order, @back.out + 1 - steps, @back.out + 1)
}

proof fn step_both_ends<K: Ordered>(lane: Lane, goal: Goal, keys: [K], step: Int) {
  spec (front, back, whole) = (lane.front, lane.back, lane.whole)
  spec takes_right = goal.is_before(keys, front.right, front.left)
  spec takes_left = goal.is_before(keys, back.right, back.left)

  require lane.is_on_course(goal, keys, step), step < lane.steps

  claim front.reads_source(goal) and back.reads_source(goal)
  claim 0 <= front.out + step < goal.order.size and 0 <= back.out - step < goal.order.size
  claim goal.order[front.out + step]
    == goal.order[if takes_right { front.right } else { front.left }]
  claim goal.order[back.out - step] == goal.order[if takes_left { back.left } else { back.right }]
  claim End {
    ..front,
    left: front.left + Int(not takes_right),
    right: front.right + Int(takes_right),
  }.leads(whole, goal, keys, step + 1)

  claim End {
    ..back,
    left: back.left - Int(takes_left),
    right: back.right - Int(not takes_left),
  }.trails(whole, goal, keys, step + 1)

  step_forward(whole, goal, keys, front.left, front.right)
  step_back(whole, goal, keys, back.left, back.right)
}

spec fn End.reads_source(self, goal: Goal) -> Bool {
  goal.source <= @left < goal.source + goal.size and goal.source <= @right < goal.source + goal.size
}

// Whether the merges and the lanes would reach the goal between them.
spec fn is_work_left<K: Ordered>(
  merges: [Merge],
  lanes: [Lane],
  goal: Goal,
  keys: [K],
  order: [u32],
) -> Bool {
  goal.is_sourced_from(order)
    and lanes.size == 2
    and (every merge in merges { merge.is_part_of(goal, keys) })
    and (every lane in lanes { lane.steps == 0 or lane.is_on_course(goal, keys, 0) })
    and every at in 0..order.size {
      order[at] == goal.order[at]
        or lanes[0].writes(at)
        or lanes[1].writes(at)
        or any merge in merges { merge.writes(at) }
    }
}

proof fn rest_is_a_merge<K: Ordered>(lane: Lane, rest: Merge, goal: Goal, keys: [K]) {
  require lane.is_on_course(goal, keys, 0)
  require rest.left == lane.front.left, rest.right == lane.front.right, rest.out == lane.front.out
  require rest.left_end() == lane.back.left + 1, rest.right_end() == lane.back.right + 1
  claim rest.is_part_of(goal, keys) and rest.out_end() == lane.back.out + 1

  split_at(lane.whole, goal, keys, rest.left, rest.right)
  split_at(lane.whole.on_from(rest.left, rest.right), goal, keys, rest.left_end(), rest.right_end())
}

// Whether the half of `order` at `half` has the indexes `start..end` at those positions, in order.
spec fn has_run<K: Ordered>(keys: [K], order: [u32], half: Int, start: Int, end: Int) -> Bool {
  0 <= half + start <= half + end <= order.size
    and is_run(keys, order[half + start..half + end], start, end)
}

spec fn is_run<K: Ordered>(keys: [K], run: [u32], start: Int, end: Int) -> Bool {
  opaque

  rises(keys, run, 0, run.size) and every index in run { start <= index < end }
}

spec fn Group.is_apart_from(self, other: Group) -> Bool {
  @last <= other.first or other.last <= @first
}

spec fn Group.is_below(self, other: Group) -> Bool {
  @depth > other.depth
    and ((other.first <= @first and @last <= other.split)
      or (other.split <= @first and @last <= other.last))
}

// Whether the runs between two edges are one run, or else are merged at this depth.
spec fn are_joined(groups: [Group], first: Int, last: Int, depth: Int) -> Bool {
  last == first + 1 or any group in groups {
    group.first == first and group.last == last and group.depth == depth
  }
}

// Whether the list is a tree of merges, in which the first `done` have their children.
spec fn is_tree(groups: [Group], edge_count: Int, done: Int) -> Bool {
  0 <= done <= groups.size
    and (if groups.first() is some(root) {
      root.first == 0 and root.last == edge_count - 1 and root.depth == 0
    } else {
      edge_count <= 2
    })
    and (every group in groups { group.first < group.split < group.last < edge_count })
    and (every j in 0..groups.size {
      every i in 0..j {
        groups[i].depth <= groups[j].depth
          and (groups[j].is_apart_from(groups[i]) or (i < done and groups[j].is_below(groups[i])))
      }
    })
    and every i in 0..done {
      are_joined(groups, groups[i].first, groups[i].split, groups[i].depth + 1)
        and are_joined(groups, groups[i].split, groups[i].last, groups[i].depth + 1)
    }
}

// The half of `order` that's written by the merges at this depth.
spec fn half_for(depth: Int, size: Int) -> Int {
  if depth % 2 == 0 { 0 } else { size }
}

// Whether `order` has all that's still needed, once the groups from `next` on have been merged.
spec fn is_merged_from<K: Ordered>(
  next: Int,
  groups: [Group],
  edges: [Size],
  keys: [K],
  order: [u32],
) -> Bool {
  opaque

  size = keys.size
  order.size == 2 * size
    and are_run_edges(keys, edges)
    and is_tree(groups, edges.size, groups.size)
    and 0 <= next <= groups.size
    and (groups.size > 0 or has_run(keys, order, 0, 0, size))
    and every number, group in groups {
      group.is_kept(number >= next, groups[max(next - 1, 0)].depth, edges, keys, order)
    }
}

// A merged group's output is kept until the level above it has ended. Until a group is merged, its
// inputs that are single runs are kept.
spec fn Group.is_kept<K: Ordered>(
  self,
  is_merged: Bool,
  level: Int,
  edges: [Size],
  keys: [K],
  order: [u32],
) -> Bool {
  source = half_for(@depth + 1, keys.size)
  @first < @split < @last < edges.size
    and if is_merged {
      @depth > level + 1
        or has_run(keys, order, half_for(@depth, keys.size), edges[@first], edges[@last])
    } else {
      (@split > @first + 1 or has_run(keys, order, source, edges[@first], edges[@split]))
        and (@last > @split + 1 or has_run(keys, order, source, edges[@split], edges[@last]))
    }
}

spec fn Merge.is_for(self, group: Group, edges: [Size], size: Int) -> Bool {
  (from, to) = (half_for(group.depth + 1, size), half_for(group.depth, size))
  group.first < group.split < group.last < edges.size
    and @left == from + edges[group.first]
    and @left_end() == @right
    and @right == from + edges[group.split]
    and @right_end() == from + edges[group.last]
    and @out == to + edges[group.first]
}

spec fn Merge.applied_to<K: Ordered>(self, order: [u32], keys: [K]) -> [u32] {
  opaque

  claim result.size == order.size
  claim every at in 0..order.size { @writes(at) or result[at] == order[at] }

  if max(@out_end(), max(@left_end(), @right_end())) > order.size { return order }
  order[..@out]
    + merged(keys, order[@left..@left_end()], order[@right..@right_end()])
    + order[@out_end()..]
}

proof fn is_left_alone<K: Ordered>(merge: Merge, order: [u32], keys: [K], from: Int, to: Int) {
  claim if 0 <= from <= to <= order.size and (to <= merge.out or merge.out_end() <= from) {
    merge.applied_to(order, keys)[from..to] == order[from..to]
  }
}

proof fn nothing_is_merged<K: Ordered>(groups: [Group], edges: [Size], keys: [K], order: [u32]) {
  require order.size == 2 * keys.size,
    are_run_edges(keys, edges),
    is_tree(groups, edges.size, groups.size)
  require every at, index in order {
    index == if at < keys.size { at } else { at - keys.size }
  }

  claim is_merged_from(groups.size, groups, edges, keys, order)

  prove every run in 1..edges.size {
    has_run(keys, order, 0, edges[run - 1], edges[run])
      and has_run(keys, order, keys.size, edges[run - 1], edges[run])
  }
}

proof fn merge_joins_runs<K: Ordered>(
  merge: Merge,
  order: [u32],
  keys: [K],
  from: Int,
  to: Int,
  start: Int,
) {
  spec after = merge.applied_to(order, keys)
  spec middle = start + merge.left_size
  spec end = middle + merge.right_size

  require order.size == 2 * keys.size <= Size.max_items(),
    from == 0 or to == 0,
    from + to == keys.size,
    0 <= start,
    end <= keys.size
  require merge.left == from + start, merge.right == from + middle, merge.out == to + start
  require has_run(keys, order, from, start, middle), has_run(keys, order, from, middle, end)

  claim has_run(keys, after, to, start, end)
  claim merge.is_part_of(Goal { order: after, source: from, size: keys.size }, keys)

  lefts = order[merge.left..merge.left_end()]
  rights = order[merge.right..merge.right_end()]
  merged_rises(keys, lefts, rights)
}

proof fn group_is_merged<K: Ordered>(
  number: Int,
  merge: Merge,
  groups: [Group],
  edges: [Size],
  keys: [K],
  order: [u32],
) {
  spec after = merge.applied_to(order, keys)

  require 0 <= number < groups.size, order.size <= Size.max_items()
  require is_merged_from(number + 1, groups, edges, keys, order),
    merge.is_for(groups[number], edges, keys.size)

  claim is_merged_from(number, groups, edges, keys, after)
  claim merge.is_part_of(
    Goal { order: after, source: half_for(groups[number].depth + 1, keys.size), size: keys.size },
    keys,
  )

  group = groups[number]
  from = half_for(group.depth + 1, keys.size)
  prove has_run(keys, order, from, edges[group.first], edges[group.split])
  prove has_run(keys, order, from, edges[group.split], edges[group.last])
  merge_joins_runs(merge, order, keys, from, keys.size - from, edges[group.first])
  prove every at, other in groups {
    other.is_kept(at >= number, group.depth, edges, keys, after)
  } by {
    half = half_for(other.depth + Int(at < number), keys.size)
    is_left_alone(merge, order, keys, half + edges[other.first], half + edges[other.split])
    is_left_alone(merge, order, keys, half + edges[other.split], half + edges[other.last])
    is_left_alone(merge, order, keys, half + edges[other.first], half + edges[other.last])
  }
}

proof fn stays_part_of<K: Ordered>(earlier: Merge, merge: Merge, goal: Goal, keys: [K]) {
  require earlier.is_part_of(goal, keys), earlier.is_apart_from(merge.out, merge.out_end())
  require merge.is_apart_from(goal.source, goal.source + goal.size)
  claim earlier.is_part_of(Goal { ..goal, order: merge.applied_to(goal.order, keys) }, keys)
}

spec fn Merge.is_apart_from(self, from: Int, to: Int) -> Bool { to <= @out or @out_end() <= from }

proof fn all_is_merged<K: Ordered>(groups: [Group], edges: [Size], keys: [K], order: [u32]) {
  require is_merged_from(0, groups, edges, keys, order)
  claim is_order_of(keys, order)

  run = order[..keys.size]
  prove every index in 0..keys.size {
    any at in 0..keys.size { order[at] == index }
  } by {
    none_is_missing(run.map(each => Int(each)), index)
  }
}

proof fn none_is_missing(indexes: [Int], wanted: Int) {
  require 0 <= wanted < indexes.size, every index in indexes { 0 <= index < indexes.size }
  require every j in 0..indexes.size {
    every i in 0..j { indexes[i] != indexes[j] }
  }

  claim indexes.has(wanted)

  if not indexes.has(wanted) {
    pigeonhole_in_range(indexes + [wanted], index => index, 0, indexes.size)
  }
}

// Whether `order` starts with the index of every key, by key and then by index.
internal spec fn is_order_of<K: Ordered>(keys: [K], order: [u32]) -> Bool {
  rises(keys, order, 0, keys.size)
    and (every at in 0..keys.size { order[at] < keys.size })
    and every index in 0..keys.size {
      any at in 0..keys.size { order[at] == index }
    }
}
