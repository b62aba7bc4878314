// Why the root of the tree is its first leaf.

part of tournament

spec fn beats<K: Ordered + Owned>(a: Entry<K>, b: Entry<K>) -> Bool {
  a.key < b.key or (a.key == b.key and a.run < b.run)
}

spec fn is_winner<K: Ordered + Owned>(winner: Entry<K>, a: Entry<K>, b: Entry<K>) -> Bool {
  winner == if beats(b, a) { b } else { a }
}

spec fn is_played<K: Ordered + Owned>(nodes: [Entry<K>], at: Int) -> Bool {
  at >= 1 and 2 * at + 1 < nodes.size and is_winner(nodes[at], nodes[2 * at], nodes[2 * at + 1])
}

proof fn root_is_first<K: Ordered + Owned>(nodes: [Entry<K>], at: Int) {
  require 1 <= at < nodes.size,
    nodes.size % 2 == 0,
    every above in 1..nodes.size / 2 { is_played(nodes, above) }
  decreases at
  claim not beats(nodes[at], nodes[1])

  if at > 1 { root_is_first(nodes, at / 2) }
}

proof fn node_is_a_leaf<K: Ordered + Owned>(tree: Tournament<K>, at: Int) {
  require 1 <= at < tree.nodes.size
  decreases tree.nodes.size - at
  claim tree.key_of(tree.nodes[at].run) == tree.nodes[at].key

  if at < tree.nodes.size / 2 {
    node_is_a_leaf(tree, 2 * at)
    node_is_a_leaf(tree, 2 * at + 1)
  }
}
