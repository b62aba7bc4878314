import random

fn expect_stable_order(runs: [List<Int>]) {
  keys = runs.flatten()
  var edges: List<Size> = [0], order = List.filled(2 * keys.size, u32(0))
  for run in runs { edges.push(edges[edges.size - 1] + run.size) }
  find(keys, edges, edit order)
  expect order[..keys.size].map(Int) == keys.sorted_indexes((a, b) => a < b)
}

test "the order is that of a stable sort" (runs: List<List<u8>>) {
  expect_stable_order(runs.filter(run => not run.is_empty()).map(run => run.map(Int).sorted()))
}

test "it's also so for long runs of very different lengths and ranges" (seed: Int) {
  var rng = random.new(seed)
  expect_stable_order(List.filled_by(1 + rng.below(9), _ => {
    (lowest, spread) = (rng.below(300), 1 << rng.below(12))
    List.filled_by(1 + rng.below(1 << rng.below(9)), _ => lowest + rng.below(spread)).sorted()
  }))
}

test "a long run is merged last, with all the short ones" {
  expect group_of([0, 1, 2, 3, 100], 0, 4, 0).split == 3
  expect group_of([0, 97, 98, 99, 100], 0, 4, 0).split == 1
}
