// Making a tree, teaching it, and when and how its leaves split.

import hoeffding { Field, Options, Positive, Prediction, Tree, Value }
import random

import ./helpers/streams { day, learn_days, printed_rules, sailing }

test "a new tree has no prediction and no accuracy" {
  tree = sailing()
  expect tree.predict(day(5.0, "clear")) is none and tree.accuracy() is none
}

test "a tree tells its fields, categories and labels, in order" {
  tree = sailing()
  expect tree.fields() == [Field.numeric("wind"), Field.categorical("sky", ["clear", "rain"])]
  expect tree.labels() == ["sail", "stay"]
}

test "the default options are those in the README" {
  expect sailing().options == Options {
    doubt: 1e-7,
    tie_limit: 0.05,
    check_every: 200,
    bins: 32,
    max_nodes: 10_000,
    max_tally_bytes: 32 * 1024 * 1024,
  }
}

test "an example is tested before it's learned" {
  var tree = sailing()
  expect tree.learn(day(5.0, "clear"), "stay") is none
  expect tree.learn(day(5.0, "clear"), "sail")
    == Prediction { label: "stay", votes: 1, examples: 1 }
  expect tree.accuracy() == 0.0

  // The labels are level now, so the one that was declared first wins.
  expect tree.learn(day(5.0, "clear"), "sail")?.label == "sail"
  expect tree.correct == 1 and tree.examples == 3 and tree.accuracy() == 1.0 / 3.0
  expect tree.predict(day(5.0, "clear"))?.confidence() == 2.0 / 3.0
}

test "a refused example changes nothing" {
  var tree = sailing()
  _ = tree.learn(day(5.0, "clear"), "sail")
  before = tree
  expect tree.learn(day(5.0, "clear"), "swim") fails :unknown_label("swim")
  expect tree.learn(day(5.0, "fog"), "sail") fails :unknown_category("sky", "fog")
  expect tree.learn(day(F64.nan(), "rain"), "sail") fails :not_finite("wind")
  expect tree.predict([]) fails :wrong_size(2, 0)
  expect tree == before
}

test "an example is refused for its size, then for each field in order, and then for its label" {
  cases: List<(List<Value>, Text)> = [
    ([:number(1.0)], "expected 2 values, not 1"),
    ([:category("rain"), :category("fog")], "wind needs a number"),
    ([:number(F64.nan()), :number(1.0)], "wind isn't a finite number"),
    ([:number(5.0), :number(1.0)], "sky needs a category"),
    (day(5.0, "fog"), "fog isn't a category of sky"),
    (day(5.0, "rain"), "swim isn't a declared label"),
  ]

  var tree = sailing()
  for (values, message) in cases {
    expect refusal_to_learn(edit tree, values, "swim") == message
  }

  expect tree.examples == 0
}

fn refusal_to_learn(edit tree: Tree, values: [Value], label: Str) -> Text? {
  _ = tree.learn(values, label) catch reason { return "{reason}" }
  none
}

test "bad declarations are refused as such, even with no memory budget" {
  (fields, labels) = (copy sailing().fields(), copy sailing().labels())
  expect refusal_with_no_budget([], []) == "a tree needs at least one field"
  expect refusal_with_no_budget(fields, []) == "a tree needs at least one label"
  expect refusal_with_no_budget([Field.categorical("sky", ["fog", "fog"])], ["a"])
    == "fog is declared twice"
  expect refusal_with_no_budget(fields, labels)
    == "max_tally_bytes has to be at least 2520, to hold one leaf's tallies"
}

fn refusal_with_no_budget(take fields: List<Field>, take labels: List<Text>) -> Text? {
  _ = Tree(fields, labels, Options { max_tally_bytes: 0 }) catch reason { return "{reason}" }
  none
}

test "a tree learns a rule about a number and a category, despite noise" {
  var tree = sailing()
  learn_days(edit tree, 30_000, noise: 0.1)
  expect tree.predict(day(each(6.0, 15.0, 24.0), "clear"))?.label == "sail"
  expect tree.predict(day(4.0, "clear"))?.label == "stay"
  expect tree.predict(day(26.0, "clear"))?.label == "stay"
  expect tree.predict(day(15.0, "rain"))?.label == "stay"
  expect tree.accuracy() is some(accuracy) and 0.87 < accuracy < 0.91
}

test "a leaf splits at its first check, and its children predict from its counts" {
  var tree = sailing()
  for n in 0..200 {
    expect tree.node_count() == 1
    _ = tree.learn(
      day(5.0, if n % 4 == 0 { "rain" } else { "clear" }),
      if n % 4 == 0 { "stay" } else { "sail" },
    )
  }

  expect tree.node_count() == 3
  expect tree.predict(day(5.0, "rain")) == Prediction { label: "stay", votes: 50, examples: 50 }
  expect tree.predict(day(5.0, "clear")) == Prediction { label: "sail", votes: 150, examples: 150 }
}

test "a leaf waits for its check, however far off that is" {
  check_every = each(201, 70_000)
  var tree = sailing(Options { check_every })
  for n in 0..check_every {
    expect tree.node_count() == 1
    _ = tree.learn(day(F64(n % 2), "rain"), if n % 2 == 0 { "sail" } else { "stay" })
  }

  expect tree.node_count() == 3
}

test "a tree of many fields and labels finds the one field that matters" {
  (telling, labels) = (each(0, 6, 11), List.filled_by(12, n => "{n}"))
  var tree = Tree(labels.map(name => Field.numeric(name)), labels), rng = random.new(1)
  for _ in 0..8000 {
    numbers = List.filled_by(12, _ => rng.below(12))
    _ = tree.learn(numbers.map(number => Value.number(F64(number))), labels[numbers[telling]])
  }

  expect tree.rules().map(rule => rule.prediction.label) == labels
  expect tree.rules().all(rule => rule.conditions.map(one => one.field) == [labels[telling]])
}

test "a tie at no gain splits too, so two fields that only matter together are learned" {
  var tree = sailing()
  for n in 0..4000 {
    is_windy = n % 2 == 0
    is_clear = n % 4 < 2
    values = day(if is_windy { 30.0 } else { 10.0 }, if is_clear { "clear" } else { "rain" })
    _ = tree.learn(values, if is_windy == is_clear { "sail" } else { "stay" })
  }

  expect tree.node_count() == 7
  expect tree.predict(day(30.0, "clear"))?.confidence() == 1.0
}

// Makes a tree that splits once, after this many examples, whatever they are.
fn splitting_after(examples: Positive, take fields: List<Field>) -> Tree {
  options = Options { doubt: 0.5, tie_limit: 100.0, check_every: examples, max_nodes: 3 }
  Tree(fields, ["a", "b"], options)
}

test "of two fields that gain nothing, the first is asked about" {
  var tree = splitting_after(125, [Field.numeric("x"), Field.numeric("z")])
  for x in [0.0, 0.0, 0.0, 0.0, 1.0] {
    for z in [0.0, 0.0, 1.0, 1.0, 1.0] {
      for label in ["a", "a", "a", "a", "b"] { _ = tree.learn([:number(x), :number(z)], label) }
    }
  }

  expect tree.predict([:number(0.0), :number(0.0)])
    == Prediction { label: "a", votes: 80, examples: 100 }
}

// Teaches one field's three values 25, 25 and 75 times, each with the label b one time in five.
// Returns the prediction for the first value.
fn first_of_three(take field: Field, values: [Value]) -> Prediction? {
  var tree = splitting_after(125, [field])
  for at, times in [25, 25, 75] {
    for n in 0..times {
      _ = tree.learn(values[at..=at], if n % 5 == 4 { "b" } else { "a" })
    }
  }

  tree.predict(values[..1])
}

test "of two cuts that gain nothing, the lower is asked about" {
  expect first_of_three(Field.numeric("x"), [:number(0.0), :number(1.0), :number(2.0)])
    == Prediction { label: "a", votes: 20, examples: 25 }
}

test "of three categories that gain nothing, the first that was declared is asked about" {
  field = Field.categorical("x", ["p", "q", "r"])
  expect first_of_three(field, [:category("p"), :category("q"), :category("r")])
    == Prediction { label: "a", votes: 20, examples: 25 }
}

test "a stream of one label never splits" {
  var tree = sailing(Options { check_every: 1, tie_limit: 100.0 })
  for n in 0..1000 { _ = tree.learn(day(F64(n), "rain"), "stay") }
  expect tree.node_count() == 1 and tree.correct == 999
}

test "a tree with only one label has one rule, before and after a save" {
  var tree = Tree([Field.numeric("x")], ["only"], Options { check_every: 1, tie_limit: 100.0 })
  for x in 0..1000 { _ = tree.learn([:number(F64(x))], "only") }
  expect tree.correct == 999 and tree.node_count() == 1 and tree.active_leaves() == 1
  for one in [tree, Tree.restore(tree.save()), Tree.restore(tree.save_light())] {
    expect printed_rules(one) == ["always only (1,000 of 1,000)"]
  }
}

test "a tree with room for one split finds the one shop in fifty that matters" {
  shops = List.filled_by(50, n => "s{n}")
  var tree = Tree([Field.categorical("shop", shops)], ["a", "b", "c"], Options { max_nodes: 3 })
  for n in 0..20_000 {
    label = if n % 50 == 42 { "c" } else if n / 50 % 2 == 0 { "a" } else { "b" }
    _ = tree.learn([:category(shops[n % 50])], label)
  }

  expect tree.correct == 10_175 and tree.active_leaves() == 0
  expect printed_rules(tree)
    == ["if shop is s42 then c (400 of 400)", "if shop is not s42 then a (9,800 of 19,600)"]
}

test "two bins that merge into a count above 65,535 still split exactly" {
  options = Options { bins: 3, check_every: 200_000 }
  var tree = Tree([Field.numeric("x")], ["a", "b", "c"], options)
  for (times, x, label) in [
    (40_000, 0.0, "a"),
    (40_000, 1.0, "a"),
    (50_000, 2.0, "b"),
    (50_000, 2.0, "c"),
    (20_000, 3.0, "b"),
  ] {
    for _ in 0..times { _ = tree.learn([:number(x)], label) }
  }

  expect printed_rules(tree)
    == ["if x <= 1.5 then a (80,000 of 80,000)", "if x > 1.5 then b (70,000 of 120,000)"]
}

test "the tree fills its node budget, and then goes on counting" {
  max_nodes = each(1..=8)
  var tree = sailing(Options { max_nodes, check_every: 10, tie_limit: 100.0 })
  learn_days(edit tree, 1000, noise: 0.3)
  expect tree.node_count() == if max_nodes % 2 == 1 { max_nodes } else { max_nodes - 1 }
  expect tree.examples == 1000 and tree.active_leaves() == 0
}
