// Compares the memory budget with the memory that a real process takes for its tallies.

import hoeffding { BinLimit, Field, Kind, Options, Tree }
import random
import runtime

import ./helpers/checking { check }
import ./helpers/examples { draw_values, names }

const leaves = 500

// The runtime's figure is a sample, which is up to about 10 ms old.
fn memory_in_use() -> Int {
  _ = Timer.sleep(100ms)
  runtime.read(:memory) else panic("a native program knows its memory")
}

// Grows a tree with one active leaf, and then sees what it costs to activate and fill the others.
fn measured_tree(kinds: [Kind], label_count: Size, bins: BinLimit) -> Tree {
  fields = List.filled_by(kinds.size, at => Field { name: "{at}", kind: kinds[at] })
  labels = names(label_count)
  var tree = Tree(fields, labels, Options { bins, check_every: 2, tie_limit: 100.0 })
  var rng = random.new(1)
  tree.set_max_tally_bytes(tree.leaf_bytes)
  while tree.leaf_count() <= leaves {
    _ = tree.learn(draw_values(edit rng, fields), labels[rng.below(label_count)])
  }

  before = memory_in_use()
  budget = leaves * tree.leaf_bytes
  tree.set_max_tally_bytes(budget + tree.leaf_bytes)

  // With one label, the leaves fill their bins and don't split.
  for _ in 0..100_000 { _ = tree.learn(draw_values(edit rng, fields), labels[0]) }

  taken = memory_in_use() - before
  what = "{label_count} labels and {bins} bins took {taken} bytes of a budget of {budget}"
  Console.print(what)

  // A count is charged 10 bytes, and these take 2.
  check(budget / 5 <= taken <= budget, what)
  tree
}

// Copies a tree of numeric fields whose bins are full, and goes on teaching the copy. What it takes
// includes its nodes, which the budget doesn't have to cover.
fn measured_copy(original: Tree) {
  before = memory_in_use()
  var tree = copy original, rng = random.new(2)
  for _ in 0..100_000 {
    _ = tree.learn(draw_values(edit rng, original.fields()), "0")
  }

  taken = memory_in_use() - before
  what = "a copy with {tree.active_leaves()} active leaves took {taken} bytes of a budget of {tree.options.max_tally_bytes}"
  Console.print(what)
  check(taken <= tree.options.max_tally_bytes, what)
}

// Restores a tree with a fifth of its budget. What it takes includes its nodes.
fn measured_restore(original: Tree) -> Tree {
  (save, budget) = (original.save(), Size(original.options.max_tally_bytes / 5))
  before = memory_in_use()
  tree = Tree.restore(save, budget)
  taken = memory_in_use() - before
  what = "restoring {save.size} bytes took {taken} bytes of a budget of {budget}"
  Console.print(what)
  check(taken <= budget + 256 * tree.node_count(), what)
  tree
}

fn main() {
  numbers = List.filled(8, Kind.numeric)

  // Each tree is kept to the end, or the next would reuse its memory and seem to take none.
  trees = [
    measured_tree(numbers, 3, 32),
    // Each list of bins takes just over 2 KiB, so the allocator rounds it up the most.
    measured_tree(numbers, 4, 64),
    measured_tree(numbers[..2], 50, 32),
    measured_tree(List.filled(40, Kind.numeric), 2, 2),
    measured_tree(List.filled(4, Kind.categorical(names(130))), 4, 32),
  ]

  restored = measured_restore(trees[2])
  measured_copy(trees[0])
  Console.print("a restored tree has {restored.active_leaves()} active leaves")
  Console.print("{trees.size} trees and a copy kept to their budgets")
}
