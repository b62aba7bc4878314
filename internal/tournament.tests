type SmallKey = Int where 0 <= it <= 3  // Few keys make for many ties.
type Step = advance(u8, SmallKey) | remove(u8)

test "the winner is the first entry of a plain list" (keys: List<SmallKey?>, steps: List<Step>) {
  var model = List<Entry<Int>>()
  for run, key in keys {
    if key is some(first) { model.push(Entry { key: first, run }) }
  }

  var tree = Tournament<Int>.new(model)
  for step in steps {
    if model.is_empty() { break }
    match step {
      :advance(pick, key) => {
        edit entry = model[Int(pick) % model.size]
        entry.key = key
        tree.advance(entry.run, key)
      }
      :remove(pick) => tree.remove(model.remove(Int(pick) % model.size).run)
    }

    expect tree.winner() == model.min_by(entry => (entry.key, entry.run))?.run
  }
}

test "equal keys win in order of run, in a tree of any size" {
  runs = each(0..40)
  var tree = Tournament<Int>.new(List.filled_by(runs, run => Entry { key: 7, run }))
  for run in 0..runs {
    expect tree.winner() == run
    tree.remove(run)
  }

  expect tree.winner() is none
}
