// Why the tree's winner is the next record of the merge.

part of by_record

// Whether the cursor is at this position, in the run's current block.
spec fn Cursor.is_at<T: Owned, K: Ordered + Copy + Owned>(
  self,
  run: Size,
  position: Int,
  supply: Supply<T, K>,
) -> Bool {
  known = supply.history()
  run < supply.fronts.size
    and run < known.runs.size
    and supply.fronts[run] <= position < supply.block_end(run) <= known.tags[run].size
    and @at == known.tags[run][position].place
    and @end == @at + supply.block_end(run) - position
    and @next_block == supply.block_end(run)
}

// Whether the run's cursor and the tree both have its next record, if there is one.
spec fn is_tracked<T: Owned, K: Ordered + Copy + Owned>(
  run: Size,
  cursors: [Cursor],
  tree: Tournament<K>,
  done: Ledger<K>,
  supply: Supply<T, K>,
) -> Bool {
  known = supply.history()
  if run >= known.runs.size { return tree.key_of(run) is none }
  run < cursors.size
    and run < done.taken.size
    and if done.taken[run] == known.runs[run].records {
      tree.key_of(run) is none and not known.runs[run].is_open()
    } else {
      cursors[run].is_at(run, done.taken[run], supply)
        and tree.key_of(run) == known.tags[run][done.taken[run]].key
    }
}

proof fn winner_is_next<T: Owned, K: Ordered + Copy + Owned>(
  run: Size,
  cursors: [Cursor],
  tree: Tournament<K>,
  done: Ledger<K>,
  supply: Supply<T, K>,
) {
  spec known = supply.history()

  require cursors.size == known.runs.size, cursors.size <= Size.max_items()
  require done.fits(known), run < done.taken.size, done.taken[run] < known.tags[run].size
  require tree.winner() == run, every other: Size { is_tracked(other, cursors, tree, done, supply) }

  claim done.is_next(known.tags[run][done.taken[run]], known)
}
