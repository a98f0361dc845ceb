// Streams that are too long for an ordinary test.

import hoeffding { Field, Options, Tree }
import random

import ./helpers/checking { check }

fn check_restores(tree: Tree) {
  (full, light) = (tree.save(), tree.save_light())
  check(Tree.restore(full).save() == full, "a full save restores")
  check(Tree.restore(light).accuracy() == tree.accuracy(), "a light save restores")
  check(full.size - light.size <= tree.active_leaves() * tree.leaf_bytes, "the size of a full save")
}

// Pure noise, with every check a tie, grows a tree as fast as anything can.
fn noise_stays_in_budget() {
  options = Options { tie_limit: 1.0, check_every: 50, max_tally_bytes: 2 << 20 }
  var tree = Tree([Field.numeric("x"), Field.numeric("y")], ["a", "b"], options)
  var rng = random.new(1)
  for n in 0..3_000_000 {
    _ = tree.learn(
      [:number(rng.normal()), :number(rng.float())],
      if rng.chance(0.5) { "a" } else { "b" },
    )
    if n % 1000 == 0 {
      check(tree.active_leaves() * tree.leaf_bytes <= 2 << 20, "memory budget")
    }

    if n % 100_000 == 0 { check_restores(tree) }
  }

  check(tree.node_count() == 9999, "node budget")
  check(tree.accuracy() is some(accuracy) and 0.498 < accuracy < 0.502, "noise can't be predicted")
}

// A label that alternates as time goes by makes the tree one long chain.
fn a_chain_has_rules() {
  var tree =
    Tree([Field.numeric("time")], ["day", "night"], Options { check_every: 20, doubt: 0.5 })
  for time in 0..100_000 {
    _ = tree.learn([:number(F64(time))], if (time + 10) / 20 % 2 == 0 { "day" } else { "night" })
  }

  check(tree.node_count() == 9999, "the chain fills the budget")
  check(tree.rules().size == 5000, "the chain has rules")
  check_restores(tree)
  check(Tree.restore(tree.save_light()).rules() == tree.rules(), "the restored chain has its rules")
}

// Thousands of leaves share the default budget, until the shops leave room for only a few.
fn shops_keep_opening() {
  fields: List<Field> = [Field.numeric("x"), Field.categorical("shop", ["0"])]
  var tree = Tree(fields, ["a", "b"], Options { tie_limit: 1.0, check_every: 50 })
  var rng = random.new(1)
  while tree.leaf_count() < 4000 {
    _ = tree.learn([:number(rng.float()), :category("0")], if rng.chance(0.5) { "a" } else { "b" })
  }

  rules = tree.rules()
  for shop in 1..=5000 {
    tree.add_category("shop", "{shop}")
    check(tree.active_leaves() == min(4000, (32 << 20) / tree.leaf_bytes), "as many leaves as fit")
  }

  check(tree.active_leaves() < 400 and tree.rules() == rules, "the shops change no rule")
  check_restores(tree)
}

fn main() {
  noise_stays_in_budget()
  a_chain_has_rules()
  shops_keep_opening()
}
