// Saving and restoring, as a user sees them.

import hoeffding { BadSave, BudgetTooSmall, Field, Options, Prediction, Tree }
import hoeffding { activity, are_equal_but_for_tallies }
import random
import sim

import ./helpers/extremes { Finite, draw_extreme_options, with_extremes }
import ./helpers/save_writer { resealed }
import ./helpers/short_of_memory {
  contested, for_batches, learn_batches_until, learn_rainy_day, nodes_at_the_end,
  with_the_rainy_leaf_suspended,
}
import ./helpers/streams { day, printed_rules, sail_until, sailing }

fn either_save(tree: Tree, is_full: Bool) -> List<u8> {
  if is_full { tree.save() } else { tree.save_light() }
}

test "a tree that's restored again and again ends as one that was never saved" {
  var tree = sailing(), unsaved = sailing()
  for examples in [0, 1, 199, 200, 777, 10_000] {
    sail_until(edit tree, examples)
    tree = Tree.restore(tree.save())
  }

  sail_until(edit tree, 20_000)
  sail_until(edit unsaved, 20_000)
  expect tree.correct == 18_492 and tree.node_count() == 5 and tree.active_leaves() == 3
  expect printed_rules(tree).last() == "if wind > 25.5 then stay (7,312 of 7,312)"
  expect tree.save() == unsaved.save()
  expect tree.fields() == [Field.numeric("wind"), Field.categorical("sky", ["clear", "rain"])]
  expect tree.labels() == ["sail", "stay"]
}

test "restoring again and again changes nothing when memory is short and examples come in batches" {
  var tree = for_batches(4)
  is_saved = each(true, false)
  for end in 777..400_000 by 777 {
    learn_batches_until(edit tree, end, 1000)
    if is_saved { tree = Tree.restore(tree.save()) }
  }

  learn_batches_until(edit tree, 400_000, 1000)
  expect tree.correct == 361_282 and tree.node_count() == 79
  expect tree.save_light().size < 10_000
}

test "a tree that's restored after every call answers as one that never is, at every edge" (
  drawn: List<Finite>,
  seed: u32,
) {
  var rng = random.new(seed)
  winds = with_extremes(drawn)
  check_every = [1, 2, 9, 1 << 56][rng.below(4)]
  var unsaved = sailing(draw_extreme_options(edit rng, check_every))
  var tree = copy unsaved
  for _ in 0..60 {
    values = day(winds[rng.below(winds.size)], if rng.chance(0.5) { "clear" } else { "rain" })
    label = if rng.chance(0.5) { "sail" } else { "stay" }
    expect Tree.restore(tree.save_light()).predict(values) == unsaved.predict(values)
    expect tree.learn(values, label) == unsaved.learn(values, label)
    if rng.chance(0.05) {
      budget = [tree.leaf_bytes, 2 * tree.leaf_bytes, 1 << 56][rng.below(3)]
      tree.set_max_tally_bytes(budget)
      unsaved.set_max_tally_bytes(budget)
    }

    tree = Tree.restore(tree.save())
    expect activity(tree) == activity(unsaved)
  }

  expect are_equal_but_for_tallies(tree, unsaved) and tree.save() == unsaved.save()
  expect tree.rules() == unsaved.rules()
}

test "a restored tree reviews its leaves at the same example" {
  var tree = with_the_rainy_leaf_suspended()
  for n in 0..1000 {
    tree = Tree.restore(tree.save())
    expect activity(tree) == [true, false]
    learn_rainy_day(edit tree, n)
  }

  expect activity(tree) == [false, true]
}

test "a save keeps the declarations, options, counts and rules" {
  options = Options {
    doubt: 0.1 + 0.2,
    tie_limit: 1.0 / 3.0,
    check_every: 70,
    bins: 9,
    max_nodes: 1 << 56,
    max_tally_bytes: 123_456,
  }

  var tree = sailing(options)
  sail_until(edit tree, 5000)
  restored = Tree.restore(either_save(tree, each(true, false)))
  expect restored.fields() == tree.fields() and restored.labels() == tree.labels()
  expect restored.options == options and restored.leaf_bytes == tree.leaf_bytes
  expect restored.examples == 5000 and restored.correct == tree.correct
  expect restored.rules() == tree.rules() and tree.rules().size > 2
}

test "a full tree has no active leaf after a light save, and goes on counting" {
  var tree = sailing(Options { max_nodes: 3 })
  sail_until(edit tree, 10_000)
  tree = Tree.restore(tree.save_light())
  expect tree.active_leaves() == 0
  sail_until(edit tree, 20_000)
  expect tree.node_count() == 3 and tree.correct == 15_048
}

fn learn_pairs(edit tree: Tree, pairs: Int, low: F64 = 0.0, high: F64 = 1.0) {
  for _ in 0..pairs {
    _ = tree.learn([:number(low)], tree.labels()[0])
    _ = tree.learn([:number(high)], tree.labels()[1])
  }
}

fn a_pair_short_of_a_split() -> Tree {
  var tree = Tree([Field.numeric("x")], ["a", "b"])
  learn_pairs(edit tree, 99)
  tree
}

test "a full save keeps the evidence for a split" {
  var tree = Tree.restore(a_pair_short_of_a_split().save())
  learn_pairs(edit tree, 1)
  expect tree.node_count() == 3
}

test "after a light save, a split's evidence starts from nothing" {
  var tree = Tree.restore(a_pair_short_of_a_split().save_light())
  expect tree.correct == 98 and tree.examples == 198 and tree.active_leaves() == 1
  expect tree.predict([:number(1.0)]) == Prediction { label: "a", votes: 99, examples: 198 }
  learn_pairs(edit tree, 99)
  expect tree.node_count() == 1
  learn_pairs(edit tree, 1)
  expect tree.node_count() == 3
  expect tree.predict([:number(1.0)]) == Prediction { label: "b", votes: 100, examples: 100 }
}

test "odd names and close numbers come back exactly" {
  var tree = Tree([Field.numeric("é \"x\"\n")], ["", "if"])
  is_full = each(true, false)
  empty = Tree.restore(either_save(tree, is_full))
  expect empty.predict([:number(0.3)]) is none and empty.accuracy() is none
  expect empty.rules().is_empty()

  learn_pairs(edit tree, 100, 0.3, 0.30000000000000004)
  restored = Tree.restore(either_save(tree, is_full))
  expect printed_rules(restored) == printed_rules(tree)
  expect restored.predict([:number(0.3)]) == Prediction { label: "", votes: 100, examples: 100 }
  expect restored.predict([:number(0.30000000000000004)])
    == Prediction { label: "if", votes: 100, examples: 100 }
}

test "a light save doesn't grow with the examples or the bins" {
  var early = sailing(), late = sailing(Options { bins: 500 })
  sail_until(edit early, 5000)
  sail_until(edit late, 100_000)
  expect early.node_count() == late.node_count()
  expect early.save_light().size == late.save_light().size
}

fn refusal(save: [u8]) -> BadSave? {
  _ = Tree.restore(save) catch BadSave(reason) { return reason }
  none
}

test "a save that's cut short, added to or changed in any byte is refused" {
  var tree = sailing()
  sail_until(edit tree, 20_000)
  save = either_save(tree, each(true, false))
  expect Tree.restore(save + [0]) fails :damaged
  for at in 0..save.size {
    reason: BadSave = if at < 8 { :not_a_tree } else { :damaged }
    expect refusal(save[..at]) == reason
    for flipped in [1, 0x80, 0xff] {
      var changed = copy save
      changed[at] ^= u8(flipped)
      expect refusal(changed) == reason
    }
  }
}

test "restoring bytes that never were a save says that they aren't a saved tree" {
  expect Tree.restore(each("", "hello, this is not a tree")) fails :not_a_tree
}

test "a refused save's message says whether it's foreign, damaged or newer" {
  save = sailing().save()
  var newer = copy save
  newer.store_le64(8, 2)
  for (bytes, message) in [
    (copy "hello".bytes, "this isn't a saved tree"),
    (copy save[..save.size - 1], "this saved tree is damaged"),
    (resealed(newer), "this tree was saved in format 2, and this version reads up to 1"),
  ] {
    expect refusal(bytes) is some(reason) and "{reason}" == message
  }
}

test "restoring prompts no review, unless a budget is given" {
  tree = contested(1, 41)
  expect nodes_at_the_end(Tree.restore(tree.save())) == 5
  expect nodes_at_the_end(Tree.restore(tree.save(), tree.leaf_bytes)) == 3
}

test "restoring with a budget favors the leaves that were active in a full save, but not a light one" {
  tree = contested(1, 40)
  expect nodes_at_the_end(Tree.restore(tree.save(), tree.leaf_bytes)) == 5
  expect nodes_at_the_end(Tree.restore(tree.save_light(), tree.leaf_bytes)) == 3
  expect nodes_at_the_end(Tree.restore(tree.save_light())) == 3
}

test "restoring with a smaller budget suspends the less promising of two active leaves" {
  (left_mistakes, nodes) = each((21, 3), (19, 5))
  tree = contested(2, left_mistakes)
  restored = Tree.restore(tree.save(), tree.leaf_bytes)
  expect restored.active_leaves() == 1 and nodes_at_the_end(restored) == nodes
}

test "restoring refuses a budget with no room for one leaf, and says how much is needed" {
  tree = contested(2, 21)
  expect Tree.restore(
    either_save(tree, each(true, false)),
    tree.leaf_bytes - 1,
  ) fails BudgetTooSmall { needed_bytes: tree.leaf_bytes }
}

// It has many leaves, of which some have equal promise.
fn noisy(seed: Int, room: Size, bins: Size) -> Tree {
  var rng = random.new(seed)
  var tree =
    sailing(Options { check_every: 10, tie_limit: 100.0, bins, max_nodes: rng.between(20, 120) })
  tree.set_max_tally_bytes(room * tree.leaf_bytes)
  for _ in 0..rng.between(300, 900) {
    sky = if rng.chance(0.5) { "clear" } else { "rain" }
    _ = tree.learn([:number(F64(rng.below(40))), :category(sky)], tree.labels()[rng.below(2)])
  }

  tree
}

test "restoring with a budget is the same as restoring and then changing it" {
  tree = noisy(each(0..20), each(1, 3, 10, 100), 4)
  for save in [tree.save(), tree.save_light()] {
    for room in [1, 2, 3, 5, 10, 20, 100] {
      var changed = Tree.restore(save)
      changed.set_max_tally_bytes(room * tree.leaf_bytes + 1)
      expect Tree.restore(save, room * tree.leaf_bytes + 1).save() == changed.save()
    }
  }
}

test "restoring never asks for the memory of more tallies than the budget holds" {
  tree = noisy(each(0..8), each(3, 100), 5000)
  (save, room) = (either_save(tree, each(true, false)), each(1, 3))

  // The nodes take much less than one leaf's tallies, and fit in the allowance for rounding.
  asked = sim.bytes_allocated(() => _ = Tree.restore(save, room * tree.leaf_bytes))
  expect asked <= room * tree.leaf_bytes
}

test "a full save adds no more than the active leaves are charged for" {
  tree = noisy(each(0..8), each(1, 3, 100), each(2, 32))
  expect tree.save().size - tree.save_light().size <= tree.active_leaves() * tree.leaf_bytes
}

test "counts of more than 16 bits are saved, restored and split exactly" {
  var tree = sailing(Options { check_every: 150_000 })
  for _ in 0..70_000 { _ = tree.learn([:number(5.0), :category("clear")], "sail") }
  save = tree.save()
  tree = Tree.restore(save)
  expect tree.save() == save

  tree.add_category("sky", "fog")
  for _ in 0..80_000 { _ = tree.learn([:number(5.0), :category("fog")], "stay") }
  expect printed_rules(tree) == [
    "if sky is clear then sail (70,000 of 70,000)",
    "if sky is not clear then stay (80,000 of 80,000)",
  ]
}
