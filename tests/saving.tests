// Saving and restoring, as a user sees them.

import hoeffding { Field, Options, Prediction, Tree }

import ./streams { printed_rules, sail_until, sailing }

test "a light save keeps the declarations, options, counts and rules" {
  options = Options {
    doubt: 0.1 + 0.2,
    tie_limit: 1.0 / 3.0,
    check_every: 70,
    bins: 9,
    max_nodes: 1 << 56,
    max_tally_bytes: 123_456,
  }

  var tree = sailing(options)
  sail_until(edit tree, 5000)
  restored = Tree.restore(tree.save_light())
  expect restored.fields() == tree.fields() and restored.labels() == tree.labels()
  expect restored.options == options and restored.leaf_bytes == tree.leaf_bytes
  expect restored.examples == 5000 and restored.correct == tree.correct
  expect restored.rules() == tree.rules() and tree.rules().size > 2
}

test "a full tree has no active leaf after a light save, and goes on counting" {
  var tree = sailing(Options { max_nodes: 3 })
  sail_until(edit tree, 10_000)
  tree = Tree.restore(tree.save_light())
  expect tree.active_leaves() == 0
  sail_until(edit tree, 20_000)
  expect tree.node_count() == 3 and tree.correct == 15_048
}

fn learn_pairs(edit tree: Tree, pairs: Int, low: F64 = 0.0, high: F64 = 1.0) {
  for _ in 0..pairs {
    _ = tree.learn([:number(low)], tree.labels()[0])
    _ = tree.learn([:number(high)], tree.labels()[1])
  }
}

fn a_pair_short_of_a_split() -> Tree {
  var tree = Tree([Field.numeric("x")], ["a", "b"])
  learn_pairs(edit tree, 99)
  tree
}

test "after a light save, a split's evidence starts from nothing" {
  var tree = Tree.restore(a_pair_short_of_a_split().save_light())
  expect tree.correct == 98 and tree.examples == 198 and tree.active_leaves() == 1
  expect tree.predict([:number(1.0)]) == Prediction { label: "a", votes: 99, examples: 198 }
  learn_pairs(edit tree, 99)
  expect tree.node_count() == 1
  learn_pairs(edit tree, 1)
  expect tree.node_count() == 3
  expect tree.predict([:number(1.0)]) == Prediction { label: "b", votes: 100, examples: 100 }
}

test "odd names and close numbers come back exactly" {
  var tree = Tree([Field.numeric("é \"x\"\n")], ["", "if"])
  empty = Tree.restore(tree.save_light())
  expect empty.predict([:number(0.3)]) is none and empty.accuracy() is none
  expect empty.rules().is_empty()

  learn_pairs(edit tree, 100, 0.3, 0.30000000000000004)
  restored = Tree.restore(tree.save_light())
  expect printed_rules(restored) == printed_rules(tree)
  expect restored.predict([:number(0.3)]) == Prediction { label: "", votes: 100, examples: 100 }
  expect restored.predict([:number(0.30000000000000004)])
    == Prediction { label: "if", votes: 100, examples: 100 }
}

test "a light save doesn't grow with the examples or the bins" {
  var early = sailing(), late = sailing(Options { bins: 500 })
  sail_until(edit early, 5000)
  sail_until(edit late, 100_000)
  expect early.node_count() == late.node_count()
  expect early.save_light().size == late.save_light().size
}
