// Adding a category, as a user sees it.

import hoeffding { BadCategory, BudgetTooSmall, Field, Options, Prediction, Tree, Value, activity }
import random

import ./helpers/short_of_memory { learn_rainy_day, with_the_rainy_leaf_suspended }
import ./helpers/streams { printed_rules, sail_in_fog_until, sail_until, sailing, sailing_with_fog }

const foggy_day: List<Value> = [:number(5.0), :category("fog")]

fn before_fog() -> Tree {
  var tree = sailing()
  sail_until(edit tree, 20_000)
  tree
}

fn declared_from_the_start() -> Tree {
  var tree = sailing_with_fog()
  sail_until(edit tree, 20_000)
  sail_in_fog_until(edit tree, 40_000)
  tree
}

test "a new category answers no to the questions that the tree already asks" {
  var tree = before_fog()
  rules = printed_rules(tree)
  expect tree.predict(foggy_day) fails :unknown_category("sky", "fog")

  tree.add_category("sky", "fog")
  expect tree.fields()[1] == Field.categorical("sky", ["clear", "rain", "fog"])
  expect tree.correct == 18_492 and tree.examples == 20_000
  expect tree.node_count() == 5 and tree.active_leaves() == 3
  expect tree.predict(foggy_day) == Prediction { label: "stay", votes: 3510, examples: 3510 }
  expect tree.predict([:number(5.0), :category("clear")])
    == Prediction { label: "sail", votes: 7020, examples: 7020 }
  expect printed_rules(tree)
    == [rules[0], "if wind <= 25.5 and sky is not clear then stay (3,510 of 3,510)", rules[2]]
}

test "a tree goes on as if an added category had been declared from the start" {
  var tree = before_fog()
  tree.add_category("sky", "fog")
  sail_in_fog_until(edit tree, 40_000)
  expect tree.correct == 38_374 and tree.node_count() == 9 and tree.rules().size == 5
  expect printed_rules(tree)[2] == "if sky is fog and wind <= 10.5 then sail (1,756 of 1,756)"
  expect tree.save() == declared_from_the_start().save()
}

test "a leaf's evidence for a split carries on after an addition" {
  var tree = Tree([Field.categorical("shop", ["north"])], ["a", "b"])
  for _ in 0..100 { _ = tree.learn([:category("north")], "a") }
  tree.add_category("shop", "east")
  for _ in 0..99 { _ = tree.learn([:category("east")], "b") }
  expect tree.node_count() == 1

  _ = tree.learn([:category("east")], "b")
  expect tree.node_count() == 3
  expect printed_rules(tree)
    == ["if shop is north then a (100 of 100)", "if shop is east then b (100 of 100)"]

  tree.add_category("shop", "west")
  expect tree.predict([:category("west")]) == Prediction { label: "b", votes: 100, examples: 100 }
  expect printed_rules(tree)[1] == "if shop is not north then b (100 of 100)"
}

test "a rule about the last category left names the others instead, once one is added" {
  var tree = Tree([Field.categorical("shop", ["p", "q", "r"])], ["a", "b", "c"])
  for _ in 0..3000 {
    for (shop, label) in [("p", "a"), ("q", "b"), ("r", "c")] {
      _ = tree.learn([:category(shop)], label)
    }
  }

  expect tree.correct == 8766
  expect printed_rules(tree).last() == "if shop is r then c (2,934 of 2,934)"

  tree.add_category("shop", "t")
  expect printed_rules(tree).last() == "if shop is neither p nor q then c (2,934 of 2,934)"
  expect tree.predict([:category("t")])?.label == "c"
}

test "shops can open one after another" {
  var tree = Tree([Field.categorical("shop", ["s0"])], ["a", "b"])
  for n in 0..60_000 {
    newest = n / 2000
    if n > 0 and n % 2000 == 0 { tree.add_category("shop", "s{newest}") }
    shop = n % (newest + 1)
    _ = tree.learn([:category("s{shop}")], if shop % 3 == 2 { "b" } else { "a" })
  }

  expect tree.correct == 59_861 and tree.node_count() == 21
  expect tree.predict([:category("s29")]) == Prediction { label: "b", votes: 67, examples: 67 }
}

test "a refused addition changes nothing, and names are compared exactly" {
  var tree = before_fog()
  tree.add_category("sky", "fog")
  save = tree.save()
  expect tree.add_category("tide", "fog") fails :unknown_field("tide")
  expect tree.add_category("wind", "fog") fails :numeric_field("wind")
  expect tree.add_category("sky", "fog") fails :repeated_category("sky", "fog")
  expect tree.add_category("sky", "rain") fails :repeated_category("sky", "rain")
  expect tree.save() == save

  for name in ["Fog", "wind", ""] { tree.add_category("sky", name) }
  expect tree.fields()[1] == Field.categorical("sky", ["clear", "rain", "fog", "Fog", "wind", ""])
}

test "a refused addition's message gives the name at fault" {
  expect "{BadCategory.unknown_field("tide")}" == "tide isn't a declared field"
  expect "{BadCategory.numeric_field("wind")}" == "wind is numeric, so it has no categories"
  expect "{BadCategory.repeated_category("sky", "fog")}" == "fog is already a category of sky"
}

test "a tree's copy doesn't get a category that's added to the original" {
  var tree = before_fog()
  copied = copy tree
  tree.add_category("sky", "fog")
  expect copied.predict(foggy_day) fails :unknown_category("sky", "fog")
}

test "a restored tree can be given a category, and both kinds of save know of it" {
  var full = Tree.restore(before_fog().save()), light = Tree.restore(before_fog().save_light())
  full.add_category("sky", "fog")
  full = Tree.restore(full.save())
  sail_in_fog_until(edit full, 40_000)
  expect full.save() == declared_from_the_start().save()

  light.add_category("sky", "fog")
  expect Tree.restore(light.save_light()).predict(foggy_day)
    == Prediction { label: "stay", votes: 3510, examples: 3510 }
}

test "a category can be added before any example" {
  var tree = sailing()
  tree.add_category("sky", "fog")
  expect tree.predict(foggy_day) is none and tree.rules().is_empty()
  expect tree.save() == sailing_with_fog().save()
}

// A tree with one node has no tallies, but it's held to the same budget as any other.
test "a category is refused for want of room just when declaring it would be" {
  (needed_bytes, max_nodes) = (sailing_with_fog().leaf_bytes, each(1, 100))
  var tree = sailing(Options { max_nodes, max_tally_bytes: needed_bytes - 1 })
  sail_until(edit tree, 5000)
  before = tree
  expect tree.add_category("sky", "fog") fails BudgetTooSmall { needed_bytes }
  expect tree.add_category("sky", "rain") fails :repeated_category("sky", "rain")
  expect tree.save() == before.save() and tree.leaf_bytes == before.leaf_bytes

  tree.set_max_tally_bytes(needed_bytes)
  tree.add_category("sky", "fog")
  expect tree.leaf_bytes == needed_bytes and tree.active_leaves() == before.active_leaves()
}

test "an addition suspends a leaf only if the larger tallies don't all fit the budget" {
  (short_by, active) = each((0, 3), (1, 2))
  var tree = before_fog()
  tree.set_max_tally_bytes(3 * sailing_with_fog().leaf_bytes - short_by)
  expect tree.active_leaves() == 3

  tree.add_category("sky", "fog")
  expect tree.active_leaves() == active and tree.correct == 18_492
  expect Tree.restore(tree.save()).save() == tree.save()
}

test "even a full tree refuses a category if it has no room for one larger leaf" {
  options = Options { max_nodes: 1, max_tally_bytes: 360 }
  var tree = Tree([Field.categorical("shop", ["north"])], ["a", "b"], options)
  save = tree.save()
  expect tree.add_category("shop", "east") fails BudgetTooSmall { needed_bytes: 380 }
  expect tree.save() == save
}

test "adding a category prompts no review, and doesn't put one off" {
  var tree = with_the_rainy_leaf_suspended(spare_bytes: 100)
  for n in 0..1000 {
    if n % 333 == 0 { tree.add_category("sky", "{n}") }
    expect activity(tree) == [true, false]
    learn_rainy_day(edit tree, n)
  }

  expect activity(tree) == [false, true]
}

fn two_sided(names: [Text], options: Options) -> Tree {
  fields: List<Field> = [
    Field.categorical("top", names),
    Field.numeric("x"),
    Field.categorical("side", names),
  ]
  Tree(fields, ["a", "b", "c"], options)
}

test "categories that are added to any field, under any names, might as well have been declared" (
  drawn: List<Text>,
  seed: u32,
) {
  var rng = random.new(seed)
  names = Set.of(["first", "top", "", "a", "not"] + drawn.first_items(8)).keys()
  options = Options { check_every: rng.between(1, 9), tie_limit: 100.0, bins: 3 }
  var late = two_sided(names[..1], options), early = two_sided(names, options), known = [1, 1]
  var accepted = List<List<Value>>()
  for (side, field) in names[1..].flat_map(_ => [(0, "top"), (1, "side")]) {
    for _ in 0..rng.below(12) {
      (top, other) = (names[rng.below(known[0])], names[rng.below(known[1])])
      values: List<Value> = [:category(top), :number(F64(rng.below(5))), :category(other)]
      label = ["a", "b", "c"][rng.below(3)]
      expect late.learn(values, label) == early.learn(values, label)
      accepted.push(values)
    }

    before = late
    late.add_category(field, names[known[side]])
    known[side] += 1
    expect accepted.all(values => late.predict(values) == before.predict(values))
  }

  expect late.save() == early.save() and late.rules() == early.rules()
}
