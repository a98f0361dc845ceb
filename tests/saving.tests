// Saving and restoring, as a user sees them.

import hoeffding { BadSave, Field, Options, Prediction, Tree }

import ./streams { printed_rules, sail_until, sailing }

fn either_save(tree: Tree, is_full: Bool) -> List<u8> {
  if is_full { tree.save() } else { tree.save_light() }
}

test "a tree that's restored again and again ends as one that was never saved" {
  var tree = sailing(), unsaved = sailing()
  for examples in [0, 1, 199, 200, 777, 10_000] {
    sail_until(edit tree, examples)
    tree = Tree.restore(tree.save())
  }

  sail_until(edit tree, 20_000)
  sail_until(edit unsaved, 20_000)
  expect tree.correct == 18_492 and tree.node_count() == 5 and tree.active_leaves() == 3
  expect printed_rules(tree).last() == "if wind > 25.5 then stay (7,312 of 7,312)"
  expect tree.save() == unsaved.save()
  expect tree.fields() == [Field.numeric("wind"), Field.categorical("sky", ["clear", "rain"])]
  expect tree.labels() == ["sail", "stay"]
}

test "so does one that's short of memory, and whose examples come in batches" {
  sites = List.filled_by(8, n => "s{n}")
  fields: List<Field> = [Field.categorical("site", sites), Field.numeric("x"), Field.numeric("z")]
  var tree = Tree(fields, ["even", "odd", "fault"])
  tree.set_max_tally_bytes(4 * tree.leaf_bytes)
  is_saved = each(true, false)
  for n in 0..400_000 {
    (site, x, z) = (n / 1000 % 8, 617 * n % 997, 419 * n % 1009)
    label = if x + z > 1370 { "fault" } else if site % 2 == 0 { "even" } else { "odd" }
    _ = tree.learn([:category(sites[site]), :number(F64(x)), :number(F64(z))], label)
    if is_saved and tree.examples % 777 == 0 { tree = Tree.restore(tree.save()) }
  }

  expect tree.correct == 361_282 and tree.node_count() == 79
  expect tree.save_light().size < 10_000
}

test "a save keeps the declarations, options, counts and rules" {
  options = Options {
    doubt: 0.1 + 0.2,
    tie_limit: 1.0 / 3.0,
    check_every: 70,
    bins: 9,
    max_nodes: 1 << 56,
    max_tally_bytes: 123_456,
  }

  var tree = sailing(options)
  sail_until(edit tree, 5000)
  restored = Tree.restore(either_save(tree, each(true, false)))
  expect restored.fields() == tree.fields() and restored.labels() == tree.labels()
  expect restored.options == options and restored.leaf_bytes == tree.leaf_bytes
  expect restored.examples == 5000 and restored.correct == tree.correct
  expect restored.rules() == tree.rules() and tree.rules().size > 2
}

test "a full tree has no active leaf after a light save, and goes on counting" {
  var tree = sailing(Options { max_nodes: 3 })
  sail_until(edit tree, 10_000)
  tree = Tree.restore(tree.save_light())
  expect tree.active_leaves() == 0
  sail_until(edit tree, 20_000)
  expect tree.node_count() == 3 and tree.correct == 15_048
}

fn learn_pairs(edit tree: Tree, pairs: Int, low: F64 = 0.0, high: F64 = 1.0) {
  for _ in 0..pairs {
    _ = tree.learn([:number(low)], tree.labels()[0])
    _ = tree.learn([:number(high)], tree.labels()[1])
  }
}

fn a_pair_short_of_a_split() -> Tree {
  var tree = Tree([Field.numeric("x")], ["a", "b"])
  learn_pairs(edit tree, 99)
  tree
}

test "a full save keeps the evidence for a split" {
  var tree = Tree.restore(a_pair_short_of_a_split().save())
  learn_pairs(edit tree, 1)
  expect tree.node_count() == 3
}

test "after a light save, a split's evidence starts from nothing" {
  var tree = Tree.restore(a_pair_short_of_a_split().save_light())
  expect tree.correct == 98 and tree.examples == 198 and tree.active_leaves() == 1
  expect tree.predict([:number(1.0)]) == Prediction { label: "a", votes: 99, examples: 198 }
  learn_pairs(edit tree, 99)
  expect tree.node_count() == 1
  learn_pairs(edit tree, 1)
  expect tree.node_count() == 3
  expect tree.predict([:number(1.0)]) == Prediction { label: "b", votes: 100, examples: 100 }
}

test "odd names and close numbers come back exactly" {
  var tree = Tree([Field.numeric("é \"x\"\n")], ["", "if"])
  is_full = each(true, false)
  empty = Tree.restore(either_save(tree, is_full))
  expect empty.predict([:number(0.3)]) is none and empty.accuracy() is none
  expect empty.rules().is_empty()

  learn_pairs(edit tree, 100, 0.3, 0.30000000000000004)
  restored = Tree.restore(either_save(tree, is_full))
  expect printed_rules(restored) == printed_rules(tree)
  expect restored.predict([:number(0.3)]) == Prediction { label: "", votes: 100, examples: 100 }
  expect restored.predict([:number(0.30000000000000004)])
    == Prediction { label: "if", votes: 100, examples: 100 }
}

test "a light save doesn't grow with the examples or the bins" {
  var early = sailing(), late = sailing(Options { bins: 500 })
  sail_until(edit early, 5000)
  sail_until(edit late, 100_000)
  expect early.node_count() == late.node_count()
  expect early.save_light().size == late.save_light().size
}

fn refusal(save: [u8]) -> BadSave? {
  _ = Tree.restore(save) catch BadSave(reason) { return reason }
  none
}

test "a save that's cut short, added to or changed in any byte is refused" {
  var tree = sailing()
  sail_until(edit tree, 20_000)
  save = either_save(tree, each(true, false))
  expect Tree.restore(save + [0]) fails :damaged
  for at in 0..save.size {
    reason: BadSave = if at < 8 { :not_a_tree } else { :damaged }
    expect refusal(save[..at]) == reason
    for flipped in [1, 0x80, 0xff] {
      var changed = copy save
      changed[at] ^= u8(flipped)
      expect refusal(changed) == reason
    }
  }
}

test "other bytes aren't a saved tree" {
  expect Tree.restore(each("", "hello, this is not a tree")) fails :not_a_tree
}
