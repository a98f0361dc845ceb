// Trees whose leaves have to compete for memory.

import hoeffding { Field, Options, Tree, activity }

import ./streams { day, sailing }

// It has split on the sky, and has room for one leaf. The clear one has it.
pub fn with_the_rainy_leaf_suspended(spare_bytes: Size = 0) -> Tree {
  var tree = sailing(Options { max_tally_bytes: sailing().leaf_bytes + spare_bytes })
  for _ in 0..100 {
    _ = tree.learn(day(5.0, "clear"), "sail")
    _ = tree.learn(day(5.0, "rain"), "stay")
  }

  tree
}

// Teaches the nth of some rainy days on which the wind decides the label.
pub fn learn_rainy_day(edit tree: Tree, n: Int) {
  _ = tree.learn(day(F64(n % 2), "rain"), if n % 2 == 0 { "sail" } else { "stay" })
}

// The right leaf of a tree has made 20 mistakes, and then the left one has made some. `room` is for
// one leaf or for two.
pub fn contested(room: Size, left_mistakes: Int) -> Tree {
  var tree = Tree([Field.categorical("side", ["left", "right"]), Field.numeric("x")], ["a", "b"])
  tree.set_max_tally_bytes(room * tree.leaf_bytes)
  for _ in 0..100 {
    _ = tree.learn([:category("left"), :number(0.0)], "a")
    _ = tree.learn([:category("right"), :number(0.0)], "b")
  }

  expect tree.node_count() == 3
  for x in 1..=20 { _ = tree.learn([:category("right"), :number(F64(x))], "a") }
  tree.set_max_tally_bytes(room * tree.leaf_bytes)
  expect activity(tree) == [room == 2, true]

  for x in 1..=left_mistakes { _ = tree.learn([:category("left"), :number(F64(x))], "b") }
  tree
}

// Goes on teaching a contested tree. Only if its right leaf is active can it split, and make five
// nodes.
pub fn nodes_at_the_end(take tree: Tree) -> Size {
  for _ in 0..100 {
    _ = tree.learn([:category("right"), :number(0.0)], "b")
    _ = tree.learn([:category("right"), :number(50.0)], "a")
  }

  tree.node_count()
}

const sites: List<Text> = List.filled_by(8, n => "s{n}")

// A tree for `learn_batches_until`, with room for this many leaves.
pub fn for_batches(room: Size) -> Tree {
  fields: List<Field> = [Field.categorical("site", sites), Field.numeric("x"), Field.numeric("z")]
  var tree = Tree(fields, ["even", "odd", "fault"])
  tree.set_max_tally_bytes(room * tree.leaf_bytes)
  tree
}

// Eight sites take turns to send a batch of examples each.
pub fn learn_batches_until(edit tree: Tree, end: Size, batch: Int) {
  for n in tree.examples..end {
    (site, x, z) = (n / batch % 8, 617 * n % 997, 419 * n % 1009)
    label = if x + z > 1370 { "fault" } else if site % 2 == 0 { "even" } else { "odd" }
    _ = tree.learn([:category(sites[site]), :number(F64(x)), :number(F64(z))], label)
  }
}
