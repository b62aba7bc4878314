// A winner tree, which finds the run whose next record comes first.
//
// With n runs, nodes n to 2n - 1 are the leaves, and each node above them holds the earlier of its
// two children. The tree shrinks as runs finish, so it needs no key that stands for infinity.

pub data Entry<K: Owned> { key: K, run: Size }

pub type Tournament<K: Owned> {
  nodes: List<Entry<K>>,  // Node 0 is only padding, so that siblings differ in their last bit.
  leaf_of_run: List<Size>,
}

// Takes the first key of each run that has one. No run may appear twice.
internal fn Tournament.new<K: Ordered + Copy + Owned>(entries: [Entry<K>]) -> Tournament<K> {
  var nodes = entries.repeat(2), leaf_of_run = List<Size>()
  for index, entry in entries {
    leaf_of_run.grow_to(entry.run + 1, 0)
    leaf_of_run[entry.run] = entries.size + index
  }

  for at in reverse 1..entries.size { nodes[at] = earlier(nodes[2 * at], nodes[2 * at + 1]) }

  Tournament { nodes, leaf_of_run }
}

// The run with the smallest key, or the lowest such run if there's a tie.
internal fn Tournament.winner(self) -> Size? { @nodes.get(1)?.run }

// Gives a run that's still in the tree its next key.
internal inline fn Tournament.advance<K: Ordered + Copy + Owned>(edit self, run: Size, key: K) {
  replay(edit @nodes, @leaf_of_run[run], Entry { key, run })
}

// Takes out a run that's still in the tree.
internal fn Tournament.remove<K: Ordered + Copy + Owned>(edit self, run: Size) {
  last = @nodes.size - 1
  if last > 1 {
    // The last leaf fills the gap, and then its sibling moves up to replace their parent.
    @move_leaf(last, @leaf_of_run[run])
    @move_leaf(last - 1, last / 2)
  }

  @nodes.truncate(last - 1)
}

fn Tournament.move_leaf<K: Ordered + Copy + Owned>(edit self, from: Size, to: Size) {
  entry = @nodes[from]
  @leaf_of_run[entry.run] = to
  replay(edit @nodes, to, entry)
}

// Puts an entry at a leaf, and plays the matches from there to the root again.
inline fn replay<K: Ordered + Copy + Owned>(edit nodes: [Entry<K>], leaf: Size, entry: Entry<K>) {
  var at = leaf, best = entry
  while at > 1 {
    nodes[at] = best
    best = earlier(best, nodes[at ^ 1])
    at >>= 1
  }

  nodes[1] = best
}

// A match's result can't be predicted, so this is written to compile to conditional moves. Choosing
// the key and the run separately is about a quarter faster than one test of both.
inline fn earlier<K: Ordered + Copy + Owned>(a: Entry<K>, b: Entry<K>) -> Entry<K> {
  unless_smaller = if b.key == a.key { min(a.run, b.run) } else { a.run }
  Entry { key: min(a.key, b.key), run: if b.key < a.key { b.run } else { unless_smaller } }
}
