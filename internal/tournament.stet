// A winner tree, which finds the run whose next record comes first.
//
// With n runs, nodes n to 2n - 1 are the leaves, and each node above them holds the earlier of its
// two children. The tree shrinks as runs finish, so it needs no key that stands for infinity.

part proofs/tournament

pub data Entry<K: Owned> { key: K, run: Size }

pub type Tournament<K: Ordered + Owned> {
  nodes: List<Entry<K>>,  // Node 0 is only padding, so that siblings differ in their last bit.
  leaf_of_run: List<Size>,
}
  claim @nodes.size % 2 == 0
  claim every at in 1..@nodes.size / 2 { is_played(@nodes, at) }
  claim every leaf in @nodes.size / 2..@nodes.size { @leaf_of_run.get(@nodes[leaf].run) == leaf }

// Takes the first key of each run that has one. No run may appear twice.
internal fn Tournament.new<K: Ordered + Copy + Owned>(entries: [Entry<K>]) -> Tournament<K> {
  proved require every j in 0..entries.size {
    every i in 0..j { entries[i].run != entries[j].run }
  }

  claim every entry in entries { result.key_of(entry.run) == entry.key }
  claim every run: Size {
    result.key_of(run) is none or any entry in entries { entry.run == run }
  }

  var nodes = entries.repeat(2), leaf_of_run = List<Size>()
  for index, entry in entries {
    invariant every done in 0..index { leaf_of_run.get(entries[done].run) == entries.size + done }

    leaf_of_run.grow_to(entry.run + 1, 0)
    leaf_of_run[entry.run] = entries.size + index
  }

  for at in reverse 1..entries.size {
    invariant every later in max(at, 1)..entries.size { is_played(nodes, later) }

    nodes[at] = earlier(nodes[2 * at], nodes[2 * at + 1])
  }

  Tournament { nodes, leaf_of_run }
}

// The run with the smallest key, or the lowest such run if there's a tie.
internal fn Tournament.winner(self) -> Size? {
  claim if result is some(run) { @key_of(run) is not none }
  claim every other: Size {
    if @key_of(other) is some(other_key) {
      result is some(run)
        and @key_of(run) is some(key)
        and (key < other_key or (key == other_key and run <= other))
    }
  }

  prove every at in 1..@nodes.size { not beats(@nodes[at], @nodes[1]) } by {
    root_is_first(@nodes, at)
  }

  proof if @nodes.size > 0 { node_is_a_leaf(self, 1) }
  @nodes.get(1)?.run
}

// Gives a run that's still in the tree its next key.
internal inline fn Tournament.advance<K: Ordered + Copy + Owned>(edit self, run: Size, key: K) {
  proved require @key_of(run) is not none
  claim every other: Size {
    @key_of(other) == if other == run { key } else { (old self).key_of(other) }
  }

  replay(edit @nodes, @leaf_of_run[run], Entry { key, run })
}

// Takes out a run that's still in the tree.
internal fn Tournament.remove<K: Ordered + Copy + Owned>(edit self, run: Size) {
  proved require @key_of(run) is not none
  claim every other: Size {
    @key_of(other) == if other == run { none } else { (old self).key_of(other) }
  }

  last = @nodes.size - 1
  if last > 1 {
    // The last leaf fills the gap, and then its sibling moves up to replace their parent.
    move_leaf(edit @nodes, edit @leaf_of_run, last, @leaf_of_run[run])
    move_leaf(edit @nodes, edit @leaf_of_run, last - 1, last / 2)
  }

  @nodes.truncate(last - 1)
}

fn move_leaf<K: Ordered + Copy + Owned>(
  edit nodes: [Entry<K>],
  edit leaf_of_run: [Size],
  from: Size,
  to: Size,
) {
  entry = nodes[from]
  leaf_of_run[entry.run] = to
  replay(edit nodes, to, entry)
}

// Puts an entry at a leaf, and plays the matches from there to the root again.
inline fn replay<K: Ordered + Copy + Owned>(edit nodes: [Entry<K>], leaf: Size, entry: Entry<K>) {
  claim if leaf > 0 { nodes[leaf] == entry }
  claim every other in max(leaf / 2 + 1, 2)..nodes.size {
    other == leaf or nodes[other] == (old nodes)[other]
  }

  claim every above in 1..leaf {
    if is_played(old nodes, above) { is_played(nodes, above) }
  }

  var at = leaf, best = entry
  while at > 1 {
    invariant if at == leaf {
      best == entry
    } else {
      1 <= at <= leaf / 2 and leaf < nodes.size and nodes[leaf] == entry
    }

    invariant at == leaf
      or (2 * at + 1 < nodes.size and is_winner(best, nodes[2 * at], nodes[2 * at + 1]))
    invariant every above in 1..leaf {
      if above != at and above != at / 2 and is_played(old nodes, above) { is_played(nodes, above) }
    }

    prove at ^ 1 == if at % 2 == 0 { at + 1 } else { at - 1 }
    nodes[at] = best
    best = earlier(best, nodes[at ^ 1])
    at >>= 1
  }

  nodes[1] = best
}

// A match's result can't be predicted, so this is written to compile to conditional moves. Choosing
// the key and the run separately is about a quarter faster than one test of both.
inline fn earlier<K: Ordered + Copy + Owned>(a: Entry<K>, b: Entry<K>) -> Entry<K> {
  claim is_winner(result, a, b)

  unless_smaller = if b.key == a.key { min(a.run, b.run) } else { a.run }
  Entry { key: min(a.key, b.key), run: if b.key < a.key { b.run } else { unless_smaller } }
}

// The key that the tree has for a run, or none if the run isn't in it.
internal spec fn Tournament.key_of(self, run: Size) -> K? {
  leaf = try @leaf_of_run.get(run)
  if @nodes.size / 2 <= leaf < @nodes.size and @nodes[leaf].run == run {
    @nodes[leaf].key
  } else {
    none
  }
}
